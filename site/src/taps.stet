// Keeps the second half of a double tap from pressing another of the panel's buttons, which are all
// the ones that spend or forget anything. Stet drops such a tap too, but only if the page gets
// round to it within half a second. A double click needs no help, since the browser counts its
// halves.
import browser

// The second half of a double click or tap comes within this many milliseconds.
pub const double_press_time = 500.0

// A double tap's halves land within this many pixels of each other.
const double_tap_reach = 32.0

// A busy page can't be seen to change, so the half second only runs out once it has answered.
data FirstHalf { x: F64, y: F64, button: Element?, answered_at: F64? = none }

var first_half: FirstHalf? = none

// The finger or pen that's on the panel, until its click comes.
var landed: PointerEvent? = none

pub fn note_landing(event: PointerEvent) {
  @landed = if event.touch or event.pen { event } else { none }
}

// A time stamp says when the finger landed, however long the page took to hear of it.
fn is_second_half(tap: PointerEvent, button: Element) -> Bool {
  first = @first_half else return false
  is_soon = first.answered_at.map(time => tap.time_stamp - time <= double_press_time) else true
  is_near = (tap.client_x - first.x).hypot(tap.client_y - first.y) <= double_tap_reach

  // Quick taps on one button all count.
  is_soon and is_near and not button.is_same_node(first.button)
}

fn screen_click(click: browser.PointerEvent) {
  // A key clicks a button too, but with a count of 0.
  if click.detail == 0 { return }
  button = click.target_element?.closest("aside button")
  if @landed.take() is some(tap) and button is some(pressed) and is_second_half(tap, pressed) {
    click.prevent_default()
    click.stop_propagation()
  } else {
    let_through(FirstHalf { x: click.client_x, y: click.client_y, button })
  }
}

action let_through(first: FirstHalf) {
  restart if running

  @first_half = first

  // This ends once the page has done whatever the click asks of it.
  await sleep(1ms)
  @first_half = FirstHalf { ..first, answered_at: window.performance.now() }
}

pub fn drop_second_halves() { window.on_click(click => screen_click(click), capture: true) }
