// The button that turns cutting on, and the list of snips.
import icons { Icon }
import widgets/shortcuts { Command }
import ./double_press
import ./game
import ./rules/snip { Snip }
import ./words { snip_text }

// How many centimeters each key moves a snip: to the right, and toward the player.
const moves: List<Command<(Int, Int)>> = [
  Command { id: (-1, 0), label: "1 cm left", keys: "left" },
  Command { id: (1, 0), label: "1 cm right", keys: "right" },
  Command { id: (0, -1), label: "1 cm away", keys: "up" },
  Command { id: (0, 1), label: "1 cm nearer", keys: "down" },
  Command { id: (-10, 0), label: "10 cm left", keys: "shift+left" },
  Command { id: (10, 0), label: "10 cm right", keys: "shift+right" },
  Command { id: (0, -10), label: "10 cm away", keys: "shift+up" },
  Command { id: (0, 10), label: "10 cm nearer", keys: "shift+down" },
]

var listener = shortcuts.Listener()

// A snip keeps the arrow keys for itself while it has the focus.
fn nudge(number: Int, event: KeyEvent) {
  (right, nearer) = @listener.press(event, moves) else return
  event.stop_propagation()
  game.move_snip(number, game.snips[number].moved(right, nearer))
}

fn cut_in_the_middle(click: PointerEvent) {
  game.cut(Snip { x: 0, y: 0 })

  // A key has a count of 0.
  if click.click_count > 0 { double_press.note_cut(click) }
  Window.focus("snip-{game.snips.size}")
}

fn mend(number: Int) {
  game.mend(number)
  Window.focus("scissors")
}

pub view Scissors() {
  <button
    id="scissors"
    type="button"
    aria-pressed={game.is_cutting}
    disabled={game.phase == :pulling}
    on.click={game.toggle_cutting()}
  >
    <Icon name={icons.scissors}/>
    <span><span>"Scissors"</span> " " <small>"{game.snips_left} left"</small></span>
  </button>
}

pub view Snips() {
  <fieldset class="snips" aria-label="Snips" disabled={game.phase == :pulling}>
    <div class="prompt">
      <p aria-live="polite" class.spent={game.snips_left == 0}>
        if game.is_cutting and game.snips_left == 0 {
          "No snip is left. Move or mend one."
        } else if game.is_cutting {
          "Click or tap the table to cut."
        }
      </p>
      if game.is_cutting and game.snips_left > 0 {
        <button
          key={double_press.snips_key}
          type="button"
          class="small"
          on.click={cut_in_the_middle(event)}
        >
          "Cut a snip"
        </button>
      }
    </div>
    <ul key={double_press.snips_key}>
      for number, snip in game.snips key number {
        <li>
          <button
            id="snip-{number + 1}"
            type="button"
            class="plain snip"
            data-tip="The arrow keys move it"
            on.click={Window.focus("snip-{number + 1}")}
            on.keydown={nudge(number, event)}
          >
            "Snip {number + 1} at " <b>{snip_text(snip)}</b>
          </button>
          <button
            type="button"
            class="small"
            aria-label="Mend snip {number + 1}"
            on.click={mend(number)}
          >
            "Mend"
          </button>
        </li>
      }
    </ul>
  </fieldset>
}
