import json
import test_tabs { BrowserTab, css, wait }
import ./rules/pull { Pull }
import ./rules/score { Progress }
import ./rules/snip { Snip }
import ./helpers {
  color_on_table, cut_by_keys, double_tap, is_sky_blue, open_at, open_game, open_with_save,
  outwait_double_press, point_at, readings, save_key, snips, table_button, watch_to_the_end, yank,
}

with test_tabs

// Each row's number, pull, snips and dishes in place.
fn rows(tab: BrowserTab) -> List<Text> {
  tab.texts(css(".yanks tbody tr")).map(text => text.replace(" Forget", ""))
}

fn marked(tab: BrowserTab) -> List<Text> {
  tab.texts(css(".yanks tr:has([aria-current=true]) td:first-child"))
}

fn row(number: Int) -> Text { css(".yanks [aria-label^='Yank {number},']") }

fn press(tab: BrowserTab, target: Str) {
  outwait_double_press()
  tab.click(target)
}

// This works on a control that's disabled, too.
fn press_the_middle(tab: BrowserTab, target: Str) {
  (box, list) = (tab.bounding_box(target), tab.bounding_box(css(".yanks")))
  tab.point_at(css(".yanks"), box.x + box.width / 2.0 - list.x, box.y + box.height / 2.0 - list.y)
  tab.pointer_down()
  tab.pointer_up()
}

fn is_laid(tab: BrowserTab) -> Bool {
  tab.is_visible("Yank!") and not tab.is_visible(css("input[aria-label=Replay]"))
}

fn has_no_list(tab: BrowserTab) -> Bool { not tab.is_visible("Your yanks") and rows(tab) == [] }

test "pressing a row brings back its pull and its report" {
  tab = open_game()
  expect has_no_list(tab)
  yank(tab, 45, 300)
  yank(tab, 90, 330)
  listed: List<Text> = ["2 90° at 3.30 m/s 0 of 4", "1 45° at 3.00 m/s 0 of 4"]
  expect tab.is_visible("Your yanks") and rows(tab) == listed and marked(tab) == ["2"]

  saved = tab.stored(:local, save_key)
  press(tab, "Yank 1, 45° at 3.00 m/s")
  wait(5s)
  expect is_laid(tab) and readings(tab) == ["45°", "3.00 m/s"]
  expect tab.texts(css(".tally")) == ["Yank 1, 45° at 3.00 m/s: 0 of 4 in place"]
  expect tab.texts(css(".advice")) == ["Off the line. Try another direction."]
  expect rows(tab) == listed and marked(tab) == ["1"]

  // Any part of a row will do.
  press_the_middle(tab, css(".yanks td", text: "2"))
  expect tab.texts(css(".advice")) == ["Too brisk. A slower pull drags them further."]
  expect tab.texts(css(".remarks b")) == [14, 12, 7, 14].map(gap => "{gap} cm short")
  expect marked(tab) == ["2"] and tab.stored(:local, save_key) == saved
}

const first_row = "1 90° at 2.70 m/s (−76, 30) 3 of 4"
const second_row = "2 90° at 3.30 m/s no snip 0 of 4"

fn miss_twice_at_first_cut() -> BrowserTab {
  tab = open_at(13)
  cut_by_keys(tab, [(-76, 30)])
  yank(tab, 90, 270)
  tab.click("Mend snip 1")
  outwait_double_press()
  yank(tab, 90, 330)
  tab
}

// Which of those two yanks have a cross where they left the second plate.
fn crosses(tab: BrowserTab) -> List<Int> {
  [(1, 44.0), (2, 36.4)]
    .filter(((_, x)) => is_sky_blue(color_on_table(tab, x, 30.0)))
    .map(it => it.0)
}

test "pressing a row brings back its snips and its crosses" {
  tab = miss_twice_at_first_cut()
  expect rows(tab) == [second_row, first_row]
  cut_by_keys(tab, [(40, -20)])
  press(tab, "Yank 1, 90° at 2.70 m/s, with a snip at (−76, 30)")
  expect snips(tab) == ["(−76, 30)"] and readings(tab) == ["90°", "2.70 m/s"]
  expect tab.texts(css(".remarks li"))[1] == "plate 15 cm too far" and crosses(tab) == [1]

  press(tab, "Yank 2, 90° at 3.30 m/s, with no snip")
  expect snips(tab) == [] and tab.texts(css("#scissors")) == ["Scissors 1 left"]
  expect crosses(tab) == [2]
}

test "a yank that's been gone back to stays on show until the next is judged" {
  tab = miss_twice_at_first_cut()
  press(tab, row(1))
  for control in ["Faster", "Mend snip 1", "Hint: direction", "Yank!"] {
    press(tab, control)
    expect marked(tab) == ["1"] and tab.has_text(css(".tally"), "Yank 1,")
  }

  watch_to_the_end(tab)
  expect rows(tab) == ["3 90° at 2.72 m/s no snip 3 of 4", second_row, first_row]
  press(tab, "Lay it again")
  expect marked(tab) == ["3"] and tab.has_text(css(".tally"), "Yank 3,")
}

test "a player who leaves or reloads comes back to the list, at its newest yank" {
  tab = miss_twice_at_first_cut()
  for does_reload in [false, true] {
    press(tab, row(1))
    if does_reload { tab.reload() } else { tab.click(table_button(14)) }
    expect has_no_list(tab)
    tab.click(table_button(13))
    expect rows(tab) == [second_row, first_row] and marked(tab) == ["2"]
    expect snips(tab) == [] and readings(tab) == ["90°", "3.30 m/s"]
  }
}

test "the list holds the latest ten, fits a phone, and works by keyboard" {
  set_time_limit(2m)
  tab = open_game()
  tab.set_frame_rate(4)
  for speed in 350..=450 by 10 { yank(tab, 90, speed) }
  pulls = List.filled_by(10, i => "90° at {(4.5 - F64(i) / 10.0).to_fixed(2)} m/s")
  expect rows(tab) == List.filled_by(10, i => "{11 - i} {pulls[i]} 0 of 4")

  tab.resize(360, 640)
  expect not tab.overflows_horizontally(css("html"))
  tab.press_in("Hint: direction", "tab")
  expect tab.is_focused(css(".yanks .data-table"))
  for i, pull in pulls {
    tab.press("tab")
    tab.press(if i % 2 == 0 { "enter" } else { "space" })
    expect tab.texts(css(".tally")) == ["Yank {11 - i}, {pull}: 0 of 4 in place"]
    expect readings(tab).join(" at ") == pull and is_laid(tab)
    tab.press("tab")
    expect tab.is_focused("Forget yank {11 - i}")
  }
}

test "the list does nothing during a yank, and a win empties it" {
  tab = open_at(13)
  yank(tab, 90, 270)
  cut_by_keys(tab, [(-50, 30)])
  tab.click("Yank!")
  for control in [row(1), "Forget yank 1"] {
    press_the_middle(tab, control)
    expect tab.is_disabled(control)
  }

  expect tab.is_visible("Whoosh…") and snips(tab) == ["(−50, 30)"]
  expect rows(tab) == ["1 90° at 2.70 m/s no snip 3 of 4"]

  watch_to_the_end(tab)
  expect tab.texts(css(".applause p")) == ["Voilà! Set in 2 yanks."] and has_no_list(tab)
  expect tab.texts(css(".tally")) == ["Yank 2, 90° at 2.70 m/s: 4 of 4 in place"]
  tab.click(table_button(14))
  tab.click(table_button(13, stars: 3))
  expect has_no_list(tab)
}

test "a save from before the list begins it with the last yank" {
  tally = `{"yanks":2,"hints":0,"last_pull":{"bearing":261,"speed":300},"last_snips":[]}`
  tab = open_with_save(`{"best":{},"tallies":{"The Cannon":` + tally + "}}")
  tab.click(table_button(10))
  expect rows(tab) == ["2 261° at 3.00 m/s 1 of 5"] and marked(tab) == ["2"]
}

const save_after_forgetting = `{"best":{},"tallies":{"First Cut":{"yanks":2,"hints":1,"last_pull":{"bearing":90,"speed":330},"last_snips":[],"listed":[{"number":1,"pull":{"bearing":90,"speed":270},"snips":[{"x":-76,"y":30}]}]}}}`

test "the saved text still has the last yank once that's been forgotten" {
  tab = miss_twice_at_first_cut()
  press(tab, "Hint: direction")
  press(tab, "Forget yank 2")
  expect tab.stored(:local, save_key) == save_after_forgetting
}

test "a save opens at the newest yank in its list, and not at a last one that was forgotten" {
  tab = open_with_save(save_after_forgetting)
  tab.click(table_button(13))
  expect readings(tab) == ["90°", "2.70 m/s"] and snips(tab) == ["(−76, 30)"]
  expect rows(tab) == [first_row]
  expect tab.texts(css(".whisper")) == ["The head waiter would pull 90°."]
  expect tab.count(css(".stake .earned")) == 2
}

test "pressing a row calls off a drag of the cloth or a snip" {
  set_time_limit(2m)
  is_cutting = each(false, true)
  tab = miss_twice_at_first_cut()
  cut_by_keys(tab, [(0, 0)])
  if not is_cutting { tab.click(css("#scissors")) }
  point_at(tab, 0.0, 0.0)
  tab.pointer_down()
  point_at(tab, 20.0, 0.0)
  tab.press_in(row(1), "enter")
  point_at(tab, 30.0, 0.0)
  tab.pointer_up()
  expect is_laid(tab) and snips(tab) == ["(−76, 30)"] and readings(tab) == ["90°", "2.70 m/s"]
}

test "a double click on Forget forgets one yank for good, and shows the newest that's left" {
  tab = miss_twice_at_first_cut()
  tab.double_click("Forget yank 2")
  expect rows(tab) == [first_row] and marked(tab) == ["1"] and crosses(tab) == [1]
  expect tab.texts(css(".tally")) == ["Yank 1, 90° at 2.70 m/s: 3 of 4 in place"]
  expect is_laid(tab) and snips(tab) == [] and readings(tab) == ["90°", "3.30 m/s"]

  tab.reload()
  tab.click(table_button(13))
  expect rows(tab) == [first_row]
  expect snips(tab) == ["(−76, 30)"] and readings(tab) == ["90°", "2.70 m/s"]
}

test "forgetting a table's only yank leaves no report or cross, and no other table changed" {
  tab = open_game()
  yank(tab, 45, 300)
  tab.click(table_button(14))
  on_arrival = tab.texts(css(".report"))
  cut_by_keys(tab, [(50, 32), (66, 0)])
  tab.click(css("#scissors"))
  yank(tab, 270, 250)
  tab.click("Lay it again")
  expect is_sky_blue(color_on_table(tab, -41.3, 32.0))

  press(tab, "Forget yank 1")
  expect has_no_list(tab) and tab.texts(css(".report")) == on_arrival
  expect not is_sky_blue(color_on_table(tab, -41.3, 32.0))
  expect snips(tab) == ["(50, 32)", "(66, 0)"] and readings(tab) == ["270°", "2.50 m/s"]

  tab.click(table_button(1))
  expect rows(tab) == ["1 45° at 3.00 m/s 0 of 4"]
  tab.click(table_button(14))
  expect has_no_list(tab) and snips(tab) == [] and readings(tab) == ["45°", "3.00 m/s"]
}

test "the keyboard can forget every yank, which gives back neither a yank nor a hint" {
  tab = open_game()
  for speed in [400, 410, 420] { yank(tab, 90, speed) }
  tab.click("Hint: direction")
  press(tab, row(1))
  tab.press_in("Forget yank 2", "enter")
  expect marked(tab) == ["1"] and tab.is_focused(css(".yanks .data-table"))
  for _ in 0..2 {
    for key in ["tab", "tab", "space"] { tab.press(key) }
  }

  expect has_no_list(tab) and tab.is_focused("Yank!")
  tab.reload()
  expect tab.count(css(".stake .earned")) == 1 and tab.texts(css(".whisper b")) == ["90°"]
  yank(tab, 90, 430)
  expect rows(tab) == ["4 90° at 4.30 m/s 0 of 4"]
  yank(tab, 90, 260)
  expect tab.texts(css(".applause p")) == ["Voilà! Set in 5 yanks."]
  expect tab.is_visible("Table 1: Table for One, 1 star")
}

// The odd yanks have all three snips, so going from one row to the next moves the whole list.
fn open_with_misses(count: Int) -> BrowserTab {
  var progress = Progress()
  spots = [Snip { x: -76, y: -30 }, Snip { x: -50, y: -32 }, Snip { x: -66, y: -10 }]
  for number in 1..=count {
    pull = Pull { bearing: 200 + number, speed: 300 }
    progress.count_yank("The Tailor's Wedding", pull, spots[..3 * (number % 2)])
  }

  tab = open_game()
  tab.store(:local, save_key, json.encode(progress))
  tab.click(table_button(18))
  outwait_double_press()
  tab
}

fn numbers(tab: BrowserTab) -> List<Text> { tab.texts(css(".yanks td:first-child")) }

test "on a phone, a double tap in the list does just what a single one does" {
  set_time_limit(3m)
  (count, number) = each((1, 1), (2, 1), (10, 10), (10, 5), (10, 1))
  tab = open_with_misses(count)
  tab.resize(360, 640)
  listed = numbers(tab)
  tab.hover(row(number))
  double_tap(tab, row(number))
  expect marked(tab) == ["{number}"] and numbers(tab) == listed
  aim = (readings(tab), snips(tab))

  outwait_double_press()
  tab.hover("Forget yank {number}")
  double_tap(tab, "Forget yank {number}")
  expect numbers(tab) == listed.filter(other => other != "{number}")
  expect (readings(tab), snips(tab)) == aim and is_laid(tab) and tab.count(css(".whisper")) == 0
}

test "ten rows with three snips fit the panel, upright or sideways" {
  (width, height) = each((360, 640), (640, 360), (1366, 700))
  tab = open_with_misses(111)
  tab.resize(width, height)
  expect numbers(tab).size == 10
  expect not tab.overflows_horizontally(css("html, .yanks .data-table"))
}

test "a yank that's forgotten in one tab is gone from another that's showing it" {
  set_time_limit(2m)
  was_pressed = each(false, true)
  (one, other) = (miss_twice_at_first_cut(), open_at(13))
  if was_pressed { press(one, row(2)) }
  press(other, "Forget yank 2")
  wait(200ms)
  expect rows(one) == [first_row] and marked(one) == ["1"] and crosses(one) == [1]
  expect is_laid(one) and snips(one) == [] and readings(one) == ["90°", "3.30 m/s"]
}

test "one tab can forget a yank while another makes one, and neither is undone" {
  set_time_limit(2m)
  (one, other) = (miss_twice_at_first_cut(), open_at(13))
  press(one, row(1))
  press(one, "Yank!")
  other.click("Forget yank 1")
  watch_to_the_end(one)
  for tab in [one, other] { expect numbers(tab) == ["3", "2"] }

  // The replay is only taken away by forgetting the yank that it's of.
  press(other, "Forget yank 2")
  wait(200ms)
  expect numbers(one) == ["3"] and marked(one) == ["3"] and one.is_visible("Lay it again")
}

test "a win in one tab empties the other's list, and outlasts the other's next miss" {
  (one, other) = (open_game(), open_game())
  yank(one, 45, 300)
  yank(other, 90, 260)
  wait(200ms)
  expect has_no_list(one) and one.is_visible("Lay it again")
  for _ in 0..2 { yank(one, 45, 300) }
  wait(200ms)
  expect other.texts(css(".applause p")) == ["Voilà! Set in 2 yanks."] and marked(other) == []
}
