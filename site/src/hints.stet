// What the next yank is worth, and the head waiter's help, which lowers that.
import icons { Icon }
import ./game
import ./rules/score { stars_for }
import ./tables { StarRow }
import ./words { bearing_text, pull_text }

fn ask(click: PointerEvent) {
  // The rest of a double click would buy the next hint too.
  if click.click_count <= 1 { game.take_hint() }

  // The button goes with the last hint, and the next thing to do is to yank.
  Window.focus("go")
}

pub view Hints() {
  <div class="hints">
    <p class="stake">"Playing for " <StarRow stars={stars_for(game.yanks + 1, game.hints)}/></p>
    if game.yanks > 0 and game.hints < 2 {
      <button
        class="small"
        disabled={game.phase == :pulling}
        data-tip="A hint costs a star"
        on.click={ask(event)}
      >
        <Icon name={icons.concierge_bell}/>
        if game.hints == 0 { "Hint: direction" } else { "Hint: speed" }
      </button>
    }
    if game.hints > 0 {
      solution = game.level.solution
      <p class="whisper">
        "The head waiter would pull "
        <b>
          if game.hints == 1 { {bearing_text(solution.bearing)} } else { {pull_text(solution)} }
        </b>
        "."
      </p>
    }
  </div>
}
