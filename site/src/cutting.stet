// Clicking the table to cut a snip, and dragging a snip to move it.
import ./double_press
import ./draw/camera { Point, in_cm }
import ./game
import ./rules/snip { Snip, snip_at, snip_radius }
import ./spot { gap_to, spot_of }

data Held { number: Int, was: Snip }
pub type Cutting { start: PointerEvent, held: Held?, is_drag: Bool = false }

// No click is perfectly still, and a finger wanders further than a mouse.
fn has_strayed(event: PointerEvent, start: PointerEvent) -> Bool {
  (event.x - start.x).hypot(event.y - start.y) > if event.touch { 10.0 } else { 4.0 }
}

fn whole(centimeters: F64) -> Int { centimeters.round().to_int_clamped() }

// Of the snips that a spot is in, the one whose middle is nearest.
fn snip_under(spot: Point) -> Held? {
  gaps = game.snips.map(snip => gap_to(snip, spot))
  number = try gaps.find_where(gap => gap <= in_cm(snip_radius) and gaps.all(other => gap <= other))
  Held { number, was: game.snips[number] }
}

pub fn Cutting.new(start: PointerEvent) -> Cutting {
  Cutting { start, held: snip_under(spot_of(start)) }
}

pub fn Cutting.is_holding(self) -> Bool { @is_drag and @held is not none }

// Moves any snip that's held, and returns the press as it now is.
pub fn Cutting.follow(self, event: PointerEvent) -> Cutting {
  is_drag = @is_drag or has_strayed(event, @start)
  if is_drag and @held is some(held) {
    way = spot_of(event) - spot_of(@start)
    game.move_snip(held.number, held.was.moved(whole(way.x), whole(way.y)))
  }

  Cutting { ..self, is_drag }
}

pub fn Cutting.release(self) {
  if @is_drag or game.snips_left == 0 or double_press.is_on_a_fresh_snip(@start) { return }
  spot = spot_of(@start)
  game.cut(snip_at(whole(spot.x), whole(spot.y)) else return)
  double_press.note_cut(@start)
}

pub fn Cutting.undo(self) {
  if @is_drag and @held is some(held) { game.move_snip(held.number, held.was) }
}
