// Dragging the cloth to aim, and letting go to yank it.
import ./draw/camera { Point }
import ./game
import ./gesture { pull_for }
import ./rules/pull { Pull }
import ./spot { spot_of }

pub type Drag { from: Point, earlier_aim: Pull, is_taut: Bool = false }

pub fn Drag.new(start: PointerEvent) -> Drag {
  Drag { from: spot_of(start), earlier_aim: game.aim }
}

pub fn Drag.grip(self) -> Point? {
  if @is_taut { @from } else { none }
}

// Takes aim, and returns the drag as it now is.
pub fn Drag.follow(self, event: PointerEvent) -> Drag {
  pull = pull_for(spot_of(event) - @from)
  if pull is not none or @is_taut { game.take_aim(pull else @earlier_aim) }
  Drag { ..self, is_taut: pull is not none }
}

pub fn Drag.release(self) {
  if @is_taut { game.yank() }
}

pub fn Drag.undo(self) {
  if @is_taut { game.take_aim(@earlier_aim) }
}
