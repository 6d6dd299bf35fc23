// What the next yank is worth, and the head waiter's help, which lowers that.
import icons { Icon }
import ./double_press
import ./game
import ./rules/score { stars_for }
import ./tables { StarRow }
import ./words { bearing_text, pull_text, snips_text }

table hint_label(taken: Int, has_scissors: Bool) -> Str {
  0 | _     => "Hint: direction"
  _ | false => "Hint: speed"
  _ | true  => "Hint: speed and snips"
}

fn ask() {
  game.take_hint()

  // The button goes with the last hint, and the next thing to do is to yank.
  Window.focus("go")
}

pub view Hints() {
  <div class="hints">
    <p class="stake">
      "Playing for " <StarRow stars={stars_for(game.tally.yanks + 1, game.tally.hints)}/>
    </p>
    if game.tally.yanks > 0 and game.tally.hints < 2 {
      // The mouse doesn't give this the focus, or Enter would then buy the next hint.
      <button
        key={double_press.hint_key}
        class="small"
        disabled={game.phase == :pulling}
        data-tip="A hint costs a star"
        on.mousedown={event.prevent_default()}
        on.click={ask()}
      >
        <Icon name={icons.concierge_bell}/>
        {hint_label(game.tally.hints, game.level.has_scissors())}
      </button>
    }
    if game.tally.hints > 0 {
      solution = game.level.solution
      <p class="whisper">
        "The head waiter would pull "
        <b>
          if game.tally.hints == 1 {
            {bearing_text(solution.bearing)}
          } else {
            {pull_text(solution)}
          }
        </b>
        if not game.hinted_snips.is_empty() { ", with " <b>{snips_text(game.hinted_snips)}</b> }
        "."
      </p>
    }
  </div>
}
