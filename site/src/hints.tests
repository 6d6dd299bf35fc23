import test_tabs { BrowserTab, css }
import ./helpers {
  color_on_table, cut, open_at, open_game, outwait_double_press, readings, snips, table_button,
  take_both_hints, watch_to_the_end, yank,
}

with test_tabs

test "after a miss, hints give the direction and then the speed, for a star each" {
  tab = open_game()
  expect tab.count(css(".hints button")) == 0
  yank(tab, 10, 400)
  expect tab.count(css(".stake .earned")) == 3

  tab.click("Hint: direction")
  expect tab.texts(css(".whisper")) == ["The head waiter would pull 90°."]
  expect readings(tab) == ["90°", "4.00 m/s"] and tab.count(css(".stake .earned")) == 2

  tab.click("Hint: speed")
  expect tab.texts(css(".whisper")) == ["The head waiter would pull 90° at 2.60 m/s."]
  expect tab.count(css(".hints button")) == 0 and tab.is_focused("Yank!")
  tab.press("enter")
  watch_to_the_end(tab)
  expect tab.is_visible("Table 1: Table for One, 1 star")

  tab.click("Next table")
  expect tab.count(css(".whisper")) == 0 and tab.count(css(".stake .earned")) == 3
}

test "a double click buys one hint" {
  tab = open_game()
  yank(tab, 10, 400)
  tab.double_click("Hint: direction")
  expect tab.texts(css(".whisper")) == ["The head waiter would pull 90°."]
  expect tab.count(css(".stake .earned")) == 2 and tab.is_focused("Yank!")
}

test "the advice agrees with the hinted direction, even when a knock sends dishes astray" {
  tab = open_at(10)
  yank(tab, 45, 300)
  tab.click("Hint: direction")
  tab.click("Yank!")
  watch_to_the_end(tab)
  expect tab.texts(css(".whisper")) == ["The head waiter would pull 261°."]
  expect tab.texts(css(".tally")) == ["Yank 2, 261° at 3.00 m/s: 1 of 5 in place"]
  expect tab.texts(css(".remarks li"))[0] == "plate 10 cm astray"
  expect tab.texts(css(".advice")) == ["Too brisk. A slower pull drags them further."]
}

test "the stake drops before the yank that would earn less" {
  set_time_limit(120s)
  tab = open_game()
  for stake in [3, 3, 3, 2, 2, 2, 1] {
    expect tab.count(css(".stake .earned")) == stake
    yank(tab, 90, 450)
  }
}

// This is a dot of the gold mark round (-50, 30), and off every gold strip.
fn is_marked(tab: BrowserTab) -> Bool {
  color = color_on_table(tab, -50.0, 42.0)
  color.r > 240 and 190 < color.g < 220 and color.b < 110
}

const first_cut_answer = "The head waiter would pull 90° at 2.70 m/s, with a snip at (−50, 30)."

test "the second hint puts his snips in place of mine, and a win clears them away" {
  tab = open_at(13)
  cut(tab, [(60, 30)])
  yank(tab, 45, 300)
  tab.click("Hint: direction")
  expect snips(tab) == ["(60, 30)"] and not is_marked(tab)
  expect tab.texts(css(".whisper")) == ["The head waiter would pull 90°."]

  outwait_double_press()
  tab.click("Hint: speed and snips")
  expect snips(tab) == ["(−50, 30)"] and is_marked(tab)
  expect tab.texts(css(".whisper")) == [first_cut_answer]
  expect tab.texts(css(".had")) == ["It had a snip at (60, 30)."]

  tab.click("Yank!")
  watch_to_the_end(tab)
  expect tab.texts(css(".applause p")) == ["Voilà! Set in 2 yanks."] and not is_marked(tab)
  tab.click("Next table")
  tab.click(table_button(13, stars: 1))
  expect snips(tab) == [] and tab.count(css(".whisper, .tally")) == 0 and not is_marked(tab)
}

test "his snips stay named and marked through a mend, a miss and a reload" {
  tab = open_at(13)
  yank(tab, 45, 300)
  take_both_hints(tab)
  tab.click("Mend snip 1")
  expect is_marked(tab)
  yank(tab, 90, 270)
  expect is_marked(tab) and tab.texts(css(".had")) == ["It had no snip."]
  tab.reload()
  tab.click(table_button(13))
  expect snips(tab) == [] and is_marked(tab) and tab.texts(css(".whisper")) == [first_cut_answer]
}

test "the second hint gives all of his snips" {
  tab = open_at(14)
  yank(tab, 45, 300)
  take_both_hints(tab)
  expect snips(tab) == ["(50, 0)", "(50, 32)"]
    and tab.texts(css(".whisper"))
      == ["The head waiter would pull 270° at 2.50 m/s, with snips at (50, 0) and (50, 32)."]
}
