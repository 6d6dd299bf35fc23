// The sliders that set the pull, the button that makes it, and any scissors.
import browser
import icons { Icon }
import ./double_press
import ./game
import ./rules/pull { fastest, slowest }
import ./rules/sitting { Phase }
import ./scissors { Scissors, Snips }
import ./words { bearing_text, speed_text }

table go_label(phase: Phase, is_won: Bool) -> Str {
  :aiming  | _     => "Yank!"
  :pulling | _     => "Whoosh…"
  :judged  | false => "Lay it again"
  :judged  | true  => "Next table"
}

// Space then goes on from there. Scrolling to the button would take the table out of sight.
pub fn focus_main_button() { document.element("button#go").focus(prevent_scroll: true) }

fn go_on() {
  if game.phase == :judged {
    double_press.renew_main_button()
    Window.focus("go")
  }

  game.go_on()
}

pub view Controls() {
  <form
    class="controls"
    on.submit={go_on()}
    on.keydown.enter={if event.repeat { event.prevent_default() }}
  >
    <fieldset disabled={game.phase == :pulling}>
      <Dial
        name="Direction"
        reading={bearing_text(game.aim.bearing)}
        less="Turn counterclockwise"
        more="Turn clockwise"
        on.nudge={game.take_aim(game.aim.adjusted(turn: value))}
      >
        <input
          type="range"
          aria-label="Direction"
          aria-valuetext={bearing_text(game.aim.bearing)}
          min="0"
          max="359"
          value={game.aim.bearing}
          on.input={game.set_bearing(value)}
        />
      </Dial>
      <Dial
        name="Speed"
        reading={speed_text(game.aim.speed)}
        less="Slower"
        more="Faster"
        on.nudge={game.take_aim(game.aim.adjusted(faster: 2 * value))}
      >
        <input
          type="range"
          aria-label="Speed"
          aria-valuetext={speed_text(game.aim.speed)}
          min={slowest}
          max={fastest}
          value={game.aim.speed}
          on.input={game.set_speed(value)}
        />
      </Dial>
    </fieldset>
    <div class="buttons">
      if game.level.has_scissors() { <Scissors/> }
      // This is never disabled, since it would then lose the focus.
      <button
        id="go"
        key={double_press.main_button_key}
        class="primary"
        aria-disabled={game.phase == :pulling}
      >
        {go_label(game.phase, game.is_won)}
      </button>
    </div>
    if game.level.has_scissors() { <Snips/> }
  </form>
}

// A slider with its reading above it, and a button on each side that sends -1 or 1.
view Dial(name: Str, reading: Str, less: Str, more: Str, on.nudge: Int, children: view()) {
  <div class="dial">
    <p><span>{name}</span><b class="reading">{reading}</b></p>
    <button type="button" class="icon small" aria-label={less} on.click={on.nudge(-1)}>
      <Icon name={icons.minus}/>
    </button>
    // A slider keeps the arrow keys for itself while it has the focus.
    <span on.keydown={if event.key.starts_with("Arrow") { event.stop_propagation() }}>
      children()
    </span>
    <button type="button" class="icon small" aria-label={more} on.click={on.nudge(1)}>
      <Icon name={icons.plus}/>
    </button>
  </div>
}
