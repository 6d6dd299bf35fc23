// Dragging the cloth to aim, and letting go to yank it.
import browser
import ./draw/camera { Point, unproject }
import ./game
import ./gesture { pull_for }
import ./rules/pull { Pull }

data Drag { pointer: Int, from: Point, earlier_aim: Pull, is_taut: Bool = false }

var drag: Drag? = none

// Where the cloth was grabbed, while letting go would yank it.
pub live grip = if @drag is some(drag) and drag.is_taut { some(drag.from) } else { none }

pub fn spot_of(event: PointerEvent) -> Point {
  unproject(event.x / event.width, event.y / event.height)
}

pub fn press(event: PointerEvent) {
  if event.button != 0 or game.phase == :pulling { return }

  // A second finger doesn't take over from the first.
  if @drag is some(drag) and drag.pointer != event.id { return }
  @drag = Drag { pointer: event.id, from: spot_of(event), earlier_aim: game.aim }
}

pub fn move(event: PointerEvent) {
  held = @drag else return
  if held.pointer != event.id { return }
  pull = pull_for(spot_of(event) - held.from)
  if pull is not none or held.is_taut { game.take_aim(pull else held.earlier_aim) }
  @drag = Drag { ..held, is_taut: pull is not none }
}

pub fn release(event: PointerEvent) {
  if @drag?.pointer != event.id { return }
  if @grip is not none { game.yank() }
  @drag = none
  focus_main_button()
}

// Space then goes on from there. Scrolling to the button would take the table out of sight.
pub fn focus_main_button() { document.element("button#go").focus(prevent_scroll: true) }

pub fn interrupt(event: PointerEvent) {
  if @drag?.pointer == event.id { cancel() }
}

pub fn cancel() {
  if @drag is some(drag) and drag.is_taut { game.take_aim(drag.earlier_aim) }
  @drag = none
}

// A drag is forgotten if the keyboard makes the yank first or takes up the scissors, or the table
// changes under it.
task forget {
  restart on game.level, game.phase == :pulling, game.is_cutting

  @drag = none
}

// A button that's let go in another window may never be reported.
task cancel_on_leaving {
  loop {
    await Window.wait_for(["blur"])
    cancel()
  }
}
