// Clicking the table to cut a snip, and dragging a snip to move it.
import browser
import ./drag { focus_main_button, spot_of }
import ./draw/camera { Point, in_cm, point }
import ./game
import ./rules/snip { Snip, snip_at, snip_radius }
import ./taps { double_press_time }

data Held { number: Int, was: Snip }
data Press { start: PointerEvent, held: Held?, is_drag: Bool = false }

var press: Press? = none

// When a click or tap last cut each snip, by its number.
var cut_times = Map<Int, F64>()

pub live is_holding = @press is some(press) and press.is_drag and press.held is not none

// No click is perfectly still, and a finger wanders further than a mouse.
fn has_strayed(event: PointerEvent, start: PointerEvent) -> Bool {
  (event.x - start.x).hypot(event.y - start.y) > if event.touch { 10.0 } else { 4.0 }
}

fn whole(centimeters: F64) -> Int { centimeters.round().to_int_clamped() }

fn gap_to(snip: Snip, spot: Point) -> F64 { (point(snip.middle()) - spot).length() }

// Of the snips that a spot is in, the one whose middle is nearest.
fn snip_under(spot: Point) -> Held? {
  gaps = game.snips.map(snip => gap_to(snip, spot))
  number = try gaps.find_where(gap => gap <= in_cm(snip_radius) and gaps.all(other => gap <= other))
  Held { number, was: game.snips[number] }
}

pub fn begin(event: PointerEvent) {
  if event.button != 0 or game.phase == :pulling { return }

  // A second finger doesn't take over from the first.
  if @press is some(press) and press.start.id != event.id { return }
  @press = Press { start: event, held: snip_under(spot_of(event)) }
}

pub fn move(event: PointerEvent) {
  Press { start, held, is_drag } = @press else return
  if start.id != event.id or not (is_drag or has_strayed(event, start)) { return }
  @press = Press { start, held, is_drag: true }
  Held { number, was } = held else return
  way = spot_of(event) - spot_of(start)
  game.move_snip(number, was.moved(whole(way.x), whole(way.y)))
}

pub fn release(event: PointerEvent) {
  Press { start, is_drag, .. } = @press else return
  if start.id != event.id { return }
  @press = none
  if not is_drag and not is_second_half(start) { cut_at(start) }
  focus_main_button()
}

// A double click would otherwise hide one snip under another. This is measured on the table, since
// a finger shakes, and the first half can bring a scroll bar that moves the picture.
fn is_second_half(click: PointerEvent) -> Bool {
  @cut_times.any((number, time) => {
    snip = game.snips.get(number) else return false
    click.time_stamp - time <= double_press_time
      and gap_to(snip, spot_of(click)) <= in_cm(snip_radius)
  })
}

fn cut_at(click: PointerEvent) {
  spot = spot_of(click)
  cut_by_click(snip_at(whole(spot.x), whole(spot.y)) else return, click)
}

pub fn cut_by_click(snip: Snip, click: PointerEvent) {
  @cut_times[game.snips.size] = click.time_stamp
  game.cut(snip)
}

pub fn interrupt(event: PointerEvent) {
  if @press?.start.id == event.id { cancel() }
}

pub fn cancel() {
  if @is_holding and @press?.held is some(held) { game.move_snip(held.number, held.was) }
  @press = none
}

// A press is forgotten if the keyboard or another finger changes what it was about.
task forget {
  restart on game.is_cutting, game.phase == :pulling, game.snips.size, game.tally.hints

  @press = none
}

// A button that's let go in another window may never be reported.
task cancel_on_leaving {
  loop {
    await Window.wait_for(["blur"])
    cancel()
  }
}
