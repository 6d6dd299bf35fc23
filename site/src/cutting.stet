// Clicking the table to cut a snip, and dragging a snip to move it.
import ./draw/camera { Point, in_cm }
import ./game
import ./rules/snip { Snip, snip_at, snip_radius }
import ./spot { gap_to, spot_of }
import ./taps { double_press_time }

data Held { number: Int, was: Snip }
pub type Cutting { start: PointerEvent, held: Held?, is_drag: Bool = false }

// When a click or tap last cut each snip, by its number.
var cut_times = Map<Int, F64>()

// No click is perfectly still, and a finger wanders further than a mouse.
fn has_strayed(event: PointerEvent, start: PointerEvent) -> Bool {
  (event.x - start.x).hypot(event.y - start.y) > if event.touch { 10.0 } else { 4.0 }
}

fn whole(centimeters: F64) -> Int { centimeters.round().to_int_clamped() }

// Of the snips that a spot is in, the one whose middle is nearest.
fn snip_under(spot: Point) -> Held? {
  gaps = game.snips.map(snip => gap_to(snip, spot))
  number = try gaps.find_where(gap => gap <= in_cm(snip_radius) and gaps.all(other => gap <= other))
  Held { number, was: game.snips[number] }
}

pub fn Cutting.new(start: PointerEvent) -> Cutting {
  Cutting { start, held: snip_under(spot_of(start)) }
}

pub fn Cutting.is_holding(self) -> Bool { @is_drag and @held is not none }

// Moves any snip that's held, and returns the press as it now is.
pub fn Cutting.follow(self, event: PointerEvent) -> Cutting {
  is_drag = @is_drag or has_strayed(event, @start)
  if is_drag and @held is some(held) {
    way = spot_of(event) - spot_of(@start)
    game.move_snip(held.number, held.was.moved(whole(way.x), whole(way.y)))
  }

  Cutting { ..self, is_drag }
}

pub fn Cutting.release(self) {
  if not @is_drag and not is_second_half(@start) { cut_at(@start) }
}

pub fn Cutting.undo(self) {
  if @is_drag and @held is some(held) { game.move_snip(held.number, held.was) }
}

// A double click would otherwise hide one snip under another. This is measured on the table, since
// a finger shakes, and the first half can bring a scroll bar that moves the picture.
fn is_second_half(click: PointerEvent) -> Bool {
  @cut_times.any((number, time) => {
    snip = game.snips.get(number) else return false
    click.time_stamp - time <= double_press_time
      and gap_to(snip, spot_of(click)) <= in_cm(snip_radius)
  })
}

fn cut_at(click: PointerEvent) {
  spot = spot_of(click)
  cut_by_click(snip_at(whole(spot.x), whole(spot.y)) else return, click)
}

pub fn cut_by_click(snip: Snip, click: PointerEvent) {
  @cut_times[game.snips.size] = click.time_stamp
  game.cut(snip)
}
