import test_tabs { BrowserTab, css, wait }
import ./helpers {
  cut_by_keys, open_at, open_game, readings, save_key, set_pull, snips, table_button,
  watch_to_the_end, yank,
}

with test_tabs

const scissors = css("#scissors")

fn is_cutting(tab: BrowserTab) -> Bool { tab.attribute(scissors, "aria-pressed") == "true" }

test "only the tables with snips have scissors, which are off on arrival" {
  tab = open_at(13)
  expect tab.texts(scissors) == ["Scissors 1 left"] and not is_cutting(tab)
  tab.click(scissors)
  expect is_cutting(tab)
  tab.click(table_button(14))
  expect tab.texts(scissors) == ["Scissors 2 left"] and not is_cutting(tab)
  for other in [table_button(12), "Chef's Surprise"] {
    tab.click(other)
    expect tab.count(css("#scissors, .snips")) == 0
  }
}

test "the keyboard alone can cut, move and mend" {
  tab = open_at(14)
  tab.focus("Yank!")
  for key in ["shift+tab", "space", "tab", "tab", "enter"] { tab.press(key) }
  expect snips(tab) == ["(0, 0)"] and tab.is_focused("Snip 1 at (0, 0)")
  for key in ["shift+left", "left", "left", "right", "shift+down", "shift+down", "up"] {
    tab.press(key)
  }

  for key in ["shift+tab", "enter", "shift+up", "shift+right", "down"] { tab.press(key) }
  expect snips(tab) == ["(−11, 19)", "(10, −9)"] and tab.texts(scissors) == ["Scissors 0 left"]
  expect readings(tab) == ["45°", "3.00 m/s"]

  for key in ["shift+tab", "enter"] { tab.press(key) }
  expect snips(tab) == ["(10, −9)"] and tab.is_focused(scissors)
  expect tab.texts(scissors) == ["Scissors 1 left"] and tab.is_visible("Yank!")
}

test "a double click on Cut a snip cuts one" {
  tab = open_at(16)
  tab.click(scissors)
  tab.double_click("Cut a snip")
  expect snips(tab) == ["(0, 0)"]
}

test "a double click on Mend mends one snip" {
  tab = open_at(14)
  cut_by_keys(tab, [(10, 0), (20, 0)])
  tab.double_click("Mend snip 1")
  expect snips(tab) == ["(20, 0)"]
}

test "nothing can be cut, moved or mended during a yank" {
  tab = open_at(14)
  cut_by_keys(tab, [(50, 0)])
  set_pull(tab, 270, 250)
  tab.press_in("Snip 1 at (50, 0)", "y")
  tab.press("shift+up")
  for control in [scissors, "Cut a snip", "Snip 1 at (50, 0)", "Mend snip 1"] {
    expect tab.is_disabled(control)
  }

  watch_to_the_end(tab)
  expect snips(tab) == ["(50, 0)"] and tab.has_text(css(".tally"), "3 of 4 in place")
}

type Change = cut | move | mend | take_up

test "after a yank, the scissors lay the table again, and cost nothing" {
  change = each(Change.all)
  tab = open_at(14)
  cut_by_keys(tab, [(50, 0)])
  if change == :take_up { tab.click(scissors) }
  yank(tab, 270, 250)
  (report, saved) = (tab.texts(css(".report")), tab.stored(:local, save_key))
  match change {
    :cut => tab.click("Cut a snip")
    :move => tab.press_in("Snip 1 at (50, 0)", "shift+up")
    :mend => tab.click("Mend snip 1")
    :take_up => tab.click(scissors)
  }

  expect tab.is_visible("Yank!") and readings(tab) == ["270°", "2.50 m/s"]
  expect tab.texts(css(".report")) == report and tab.stored(:local, save_key) == saved
}

test "putting the scissors down after a win leaves the applause" {
  tab = open_at(13)
  cut_by_keys(tab, [(-50, 30)])
  yank(tab, 90, 270)
  tab.click(scissors)
  expect not is_cutting(tab) and tab.texts(css(".applause p")) == ["Voilà! Set in 1 yank."]
}

test "a player who leaves comes back to their last yank's snips" {
  tab = open_at(13)
  cut_by_keys(tab, [(-50, -30)])
  yank(tab, 90, 270)
  tab.click("Mend snip 1")
  tab.click(table_button(14))
  expect snips(tab) == [] and tab.texts(scissors) == ["Scissors 2 left"]
  for does_reload in [false, true] {
    if does_reload { tab.reload() }
    tab.click(table_button(13))
    expect snips(tab) == ["(−50, −30)"] and not is_cutting(tab)
    expect tab.texts(css(".tally")) == ["Yank 1, 90° at 2.70 m/s: 2 of 4 in place"]
  }
}

test "two tabs each yank their own snips, and a report is about the yank that it names" {
  (one, other) = (open_at(13), open_at(13))
  cut_by_keys(other, [(-50, 30)])
  cut_by_keys(one, [(-50, -30)])
  yank(one, 90, 270)
  wait(100ms)
  expect snips(other) == ["(−50, 30)"]
  expect other.texts(css(".tally")) == ["Yank 1, 90° at 2.70 m/s: 2 of 4 in place"]
  yank(other, 90, 270)
  expect other.texts(css(".applause p")) == ["Voilà! Set in 2 yanks."]
  expect snips(one) == ["(−50, −30)"] and one.count(css(".applause")) == 0
}

test "saved snips that a table doesn't allow are never played" {
  tab = open_game()
  tally = `{"yanks":1,"last_pull":{"bearing":90,"speed":270},"last_snips":[{"x":60,"y":30},{"x":-50,"y":30}]}`
  tab.store(:local, save_key, `{"tallies":{"First Cut":` + tally + "}}")
  tab.click(table_button(13))
  expect snips(tab) == ["(60, 30)"] and tab.has_text(css(".tally"), "3 of 4 in place")
}
