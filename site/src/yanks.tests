import test_tabs { BrowserTab, css, open_blank_tab, wait }
import ./helpers {
  color_on_table, cut_by_keys, is_sky_blue, on_screen, open_at, open_game, point_at, readings,
  snips, watch_to_the_end, yank,
}

with test_tabs

const first_cut = "Table 13: First Cut, 0 stars"
const stand_easy = "Table 14: Stand Easy, 0 stars"

// Each row's number, pull, snips and dishes in place.
fn rows(tab: BrowserTab) -> List<Text> { tab.texts(css(".yanks tbody tr")) }

fn marked(tab: BrowserTab) -> List<Text> {
  tab.texts(css(".yanks tr:has([aria-current=true]) td:first-child"))
}

fn row(number: Int) -> Text { css(".yanks [aria-label^='Yank {number},']") }

// A click that came any sooner could be the second half of the last one.
fn press(tab: BrowserTab, target: Str) {
  wait(600ms)
  tab.click(target)
}

// This works on a control that's disabled, too.
fn press_the_middle(tab: BrowserTab, target: Str) {
  (box, list) = (tab.bounding_box(target), tab.bounding_box(css(".yanks")))
  tab.point_at(css(".yanks"), box.x + box.width / 2.0 - list.x, box.y + box.height / 2.0 - list.y)
  tab.pointer_down()
  tab.pointer_up()
}

fn is_laid(tab: BrowserTab) -> Bool {
  tab.is_visible("Yank!") and not tab.is_visible(css("input[aria-label=Replay]"))
}

fn has_no_list(tab: BrowserTab) -> Bool { not tab.is_visible("Your yanks") and rows(tab) == [] }

test "pressing a row brings back its pull and its report" {
  tab = open_game()
  expect has_no_list(tab)
  yank(tab, 45, 300)
  yank(tab, 90, 330)
  listed: List<Text> = ["2 90° at 3.30 m/s 0 of 4", "1 45° at 3.00 m/s 0 of 4"]
  expect tab.is_visible("Your yanks") and rows(tab) == listed and marked(tab) == ["2"]

  saved = tab.stored(:local, "tablecloth-stars")
  press(tab, "Yank 1, 45° at 3.00 m/s")
  wait(5s)
  expect is_laid(tab) and readings(tab) == ["45°", "3.00 m/s"]
  expect tab.texts(css(".tally")) == ["Yank 1, 45° at 3.00 m/s: 0 of 4 in place"]
  expect tab.texts(css(".advice")) == ["Off the line. Try another direction."]
  expect rows(tab) == listed and marked(tab) == ["1"]

  // Any part of a row will do.
  press_the_middle(tab, css(".yanks td", text: "2"))
  expect tab.texts(css(".advice")) == ["Too brisk. A slower pull drags them further."]
  expect tab.texts(css(".remarks b")) == [14, 12, 7, 14].map(gap => "{gap} cm short")
  expect marked(tab) == ["2"] and tab.stored(:local, "tablecloth-stars") == saved
}

const first_row = "1 90° at 2.70 m/s (−76, 30) 3 of 4"
const second_row = "2 90° at 3.30 m/s no snip 0 of 4"

fn miss_twice_at_first_cut() -> BrowserTab {
  tab = open_at(13)
  cut_by_keys(tab, [(-76, 30)])
  yank(tab, 90, 270)
  tab.click("Mend snip 1")
  wait(600ms)
  yank(tab, 90, 330)
  tab
}

// Which of those two yanks have a cross where they left the second plate.
fn crosses(tab: BrowserTab) -> List<Int> {
  [(1, 44.0), (2, 36.4)]
    .filter(((_, x)) => is_sky_blue(color_on_table(tab, x, 30.0)))
    .map(it => it.0)
}

test "pressing a row brings back its snips and its crosses" {
  tab = miss_twice_at_first_cut()
  expect rows(tab) == [second_row, first_row]
  cut_by_keys(tab, [(40, -20)])
  press(tab, "Yank 1, 90° at 2.70 m/s, with a snip at (−76, 30)")
  expect snips(tab) == ["(−76, 30)"] and readings(tab) == ["90°", "2.70 m/s"]
  expect tab.texts(css(".remarks li"))[1] == "plate 15 cm too far" and crosses(tab) == [1]

  press(tab, "Yank 2, 90° at 3.30 m/s, with no snip")
  expect snips(tab) == [] and tab.texts(css("#scissors")) == ["Scissors 1 left"]
  expect crosses(tab) == [2]
}

test "a yank that's been gone back to stays on show until the next is judged" {
  tab = miss_twice_at_first_cut()
  press(tab, row(1))
  for control in ["Faster", "Mend snip 1", "Hint: direction", "Yank!"] {
    press(tab, control)
    expect marked(tab) == ["1"] and tab.has_text(css(".tally"), "Yank 1,")
  }

  watch_to_the_end(tab)
  expect rows(tab) == ["3 90° at 2.72 m/s no snip 3 of 4", second_row, first_row]
  press(tab, "Lay it again")
  expect marked(tab) == ["3"] and tab.has_text(css(".tally"), "Yank 3,")
}

test "a player who leaves or reloads comes back to the list, at its newest yank" {
  tab = miss_twice_at_first_cut()
  for does_reload in [false, true] {
    press(tab, row(1))
    if does_reload { tab.reload() } else { tab.click(stand_easy) }
    expect has_no_list(tab)
    tab.click(first_cut)
    expect rows(tab) == [second_row, first_row] and marked(tab) == ["2"]
    expect snips(tab) == [] and readings(tab) == ["90°", "3.30 m/s"]
  }
}

test "the list holds the latest ten, fits a phone, and works by keyboard" {
  set_time_limit(2m)
  tab = open_game()
  tab.set_frame_rate(4)
  for speed in 350..=450 by 10 { yank(tab, 90, speed) }
  pulls = List.filled_by(10, i => "90° at {(4.5 - F64(i) / 10.0).to_fixed(2)} m/s")
  expect rows(tab) == List.filled_by(10, i => "{11 - i} {pulls[i]} 0 of 4")

  tab.resize(360, 640)
  expect not tab.overflows_horizontally(css("html"))
  tab.press_in("Hint: direction", "tab")
  expect tab.is_focused(css(".yanks .data-table"))
  for i, pull in pulls {
    tab.press("tab")
    tab.press(if i % 2 == 0 { "enter" } else { "space" })
    expect tab.texts(css(".tally")) == ["Yank {11 - i}, {pull}: 0 of 4 in place"]
    expect readings(tab).join(" at ") == pull and is_laid(tab)
  }
}

test "the list does nothing during a yank, and a win empties it" {
  tab = open_at(13)
  yank(tab, 90, 270)
  cut_by_keys(tab, [(-50, 30)])
  tab.click("Yank!")
  press_the_middle(tab, row(1))
  expect tab.is_disabled(row(1)) and snips(tab) == ["(−50, 30)"]
  expect rows(tab) == ["1 90° at 2.70 m/s no snip 3 of 4"]

  watch_to_the_end(tab)
  expect tab.texts(css(".applause p")) == ["Voilà! Set in 2 yanks."] and has_no_list(tab)
  expect tab.texts(css(".tally")) == ["Yank 2, 90° at 2.70 m/s: 4 of 4 in place"]
  tab.click(stand_easy)
  tab.click("Table 13: First Cut, 3 stars")
  expect has_no_list(tab)
}

test "a save from before the list begins it with the last yank" {
  tab = open_blank_tab()
  tally = `{"yanks":2,"hints":0,"last_pull":{"bearing":261,"speed":300},"last_snips":[]}`
  tab.store(:local, "tablecloth-stars", `{"best":{},"tallies":{"The Cannon":` + tally + "}}")
  tab.visit("/")
  tab.click(css("nav [data-tip='The Cannon']"))
  expect rows(tab) == ["2 261° at 3.00 m/s 1 of 5"] and marked(tab) == ["2"]
}

test "pressing a row calls off a drag of the cloth or a snip" {
  is_cutting = each(false, true)
  tab = miss_twice_at_first_cut()
  cut_by_keys(tab, [(0, 0)])
  if not is_cutting { tab.click(css("#scissors")) }
  point_at(tab, 0.0, 0.0)
  tab.pointer_down()
  point_at(tab, 20.0, 0.0)
  tab.press_in(row(1), "enter")
  point_at(tab, 30.0, 0.0)
  tab.pointer_up()
  expect is_laid(tab) and snips(tab) == ["(−76, 30)"] and readings(tab) == ["90°", "2.70 m/s"]
}
