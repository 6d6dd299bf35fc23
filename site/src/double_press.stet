// The three guards that keep the second half of a double click or tap from doing anything.
//
// 1. Renewed buttons stop a second press on the same button.
// 2. The panel's filter stops a second tap on another button, however slow the page is.
// 3. Fresh snips stop a second cut on the table.
//
// A new button that spends, forgets, cuts or mends something belongs in the panel, where guard 2
// covers it with no more code. If it's still there after its press, it needs a key from guard 1
// too, and if it cuts, it calls `note_cut`. A button whose every press should count, such as
// "Faster", needs nothing.
import browser
import ./draw/camera { in_cm }
import ./game
import ./rules/snip { snip_radius }
import ./spot { gap_to, spot_of }

// The second half of a double click or tap comes within this many milliseconds.
const double_press_time = 500.0

// Guard 1: renewed buttons. Stet drops the second half by itself if the first has put another
// control in the same place, so each of these keys changes when its button is pressed. "Forget"
// needs none, since it goes with its row.

pub live hint_key = game.tally.hints

// This is for "Cut a snip" and "Mend".
pub live snips_key = game.snips.size

// The main button is only renewed by a press that lays a table, since the next would spend a yank.
pub var main_button_key = 0

pub fn renew_main_button() { @main_button_key += 1 }

// Guard 2: the panel's filter. Stet only drops a tap if the page gets round to it within half a
// second. A double click needs no such help, since the browser counts its halves.

// A double tap's halves land within this many pixels of each other.
const double_tap_reach = 32.0

// A busy page can't be seen to change, so the half second only runs out once it has answered.
data FirstHalf { x: F64, y: F64, button: Element?, answered_at: F64? = none }

var first_half: FirstHalf? = none

// The finger or pen that's on the panel, until its click comes.
var landed: PointerEvent? = none

pub fn note_landing(event: PointerEvent) {
  @landed = if event.touch or event.pen { event } else { none }
}

// A time stamp says when the finger landed, however long the page took to hear of it.
fn is_second_tap(tap: PointerEvent, button: Element) -> Bool {
  first = @first_half else return false
  is_soon = first.answered_at.map(time => tap.time_stamp - time <= double_press_time) else true
  is_near = (tap.client_x - first.x).hypot(tap.client_y - first.y) <= double_tap_reach

  // Quick taps on one button all count.
  is_soon and is_near and not button.is_same_node(first.button)
}

fn filter_click(click: browser.PointerEvent) {
  // A key clicks a button too, but with a count of 0.
  if click.detail == 0 { return }
  button = click.target_element?.closest("aside button")
  if @landed.take() is some(tap) and button is some(pressed) and is_second_tap(tap, pressed) {
    click.prevent_default()
    click.stop_propagation()
  } else {
    let_through(FirstHalf { x: click.client_x, y: click.client_y, button })
  }
}

action let_through(first: FirstHalf) {
  restart if running

  @first_half = first

  // This ends once the page has done whatever the click asks of it.
  await sleep(1ms)
  @first_half = FirstHalf { ..first, answered_at: window.performance.now() }
}

pub fn filter_the_panel() { window.on_click(click => filter_click(click), capture: true) }

// Guard 3: fresh snips. A double click would otherwise hide one snip under another.

// When a click or tap last cut each snip, by its number.
var cut_times = Map<Int, F64>()

// Call this once a click or tap has cut a snip.
pub fn note_cut(click: PointerEvent) { @cut_times[game.snips.size - 1] = click.time_stamp }

// This is measured on the table, since a finger shakes, and the first half can bring a scroll bar
// that moves the picture.
pub fn is_on_a_fresh_snip(click: PointerEvent) -> Bool {
  @cut_times.any((number, time) => {
    snip = game.snips.get(number) else return false
    click.time_stamp - time <= double_press_time
      and gap_to(snip, spot_of(click)) <= in_cm(snip_radius)
  })
}
