// A press on the picture, from when a button or a finger goes down until it comes up. What it does
// is in drag.stet, or in cutting.stet if the scissors are on.
import ./controls { focus_main_button }
import ./cutting { Cutting }
import ./drag { Drag }
import ./game

type Job = drag(Drag) | cutting(Cutting)
data Press { pointer: Int, job: Job }

var press: Press? = none

// Where the cloth was grabbed, while letting go would yank it.
pub live grip = if @press?.job is some(:drag(drag)) { drag.grip() } else { none }

// Whether the cloth or a snip is being dragged.
pub live is_holding = match @press?.job {
  some(:drag(drag)) => drag.grip() is not none
  some(:cutting(cutting)) => cutting.is_holding()
  none => false
}

pub fn begin(event: PointerEvent) {
  if event.button != 0 or game.phase == :pulling { return }

  // A second finger doesn't take over from the first.
  if @press is some(press) and press.pointer != event.id { return }
  job = if game.is_cutting { Job.cutting(Cutting(event)) } else { :drag(Drag(event)) }
  @press = Press { pointer: event.id, job }
}

// Any other pointer is ignored.
fn job_of(event: PointerEvent) -> Job? {
  if @press?.pointer == event.id { @press?.job } else { none }
}

pub fn move(event: PointerEvent) {
  earlier = job_of(event) else return
  job = match earlier {
    :drag(drag) => Job.drag(drag.follow(event))
    :cutting(cutting) => :cutting(cutting.follow(event))
  }

  @press = Press { pointer: event.id, job }
}

pub fn release(event: PointerEvent) {
  job = job_of(event) else return
  @press = none
  match job {
    :drag(drag) => drag.release()
    :cutting(cutting) => cutting.release()
  }

  focus_main_button()
}

pub fn interrupt(event: PointerEvent) {
  if job_of(event) is not none { cancel() }
}

// Ends the press, and puts back the aim or the snip that it had moved.
pub fn cancel() {
  Press { job, .. } = @press.take() else return
  match job {
    :drag(drag) => drag.undo()
    :cutting(cutting) => cutting.undo()
  }
}

// A button that's let go in another window may never be reported.
task cancel_on_leaving {
  loop {
    await Window.wait_for(["blur"])
    cancel()
  }
}

// A press is dropped, with nothing put back, if the keyboard or another finger changes the table,
// makes the yank first, or takes up or puts down the scissors.
task drop_when_overtaken {
  restart on game.level, game.phase == :pulling, game.is_cutting

  @press = none
}

// A press with the scissors is also dropped if the snips are changed under it.
task drop_when_recut {
  restart on game.snips.size, game.tally.hints

  if game.is_cutting { @press = none }
}
