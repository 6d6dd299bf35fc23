// What's shown over the table once it's set.
import ./game
import ./progress
import ./rules/menu { levels }
import ./rules/score { stars_for }
import ./tables { StarRow }

const petal_count = 28

pub view Applause() {
  win = game.judged else return
  yanks = win.yank.number

  <div class="petals" aria-hidden="true">
    for petal in 0..petal_count {
      <i style.left="{petal * 37 % 100}%" style.animation-delay="{petal * 53 % 900}ms"></i>
    }
  </div>
  <div class="applause">
    <StarRow stars={stars_for(yanks, win.hints)}/>
    <p>
      <b>"Voilà!"</b>
      " Set in {yanks.with_noun("yank")}."
      if progress.is_menu_done and game.number < levels.size {
        " Every table is set, with {progress.total} of {3 * levels.size} stars."
      }
    </p>
  </div>
}
