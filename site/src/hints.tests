import test_tabs { css }
import ./helpers { open_game, readings, watch_to_the_end, yank }

with test_tabs

test "after a miss, hints give the direction and then the speed, for a star each" {
  tab = open_game()
  expect tab.count(css(".hints button")) == 0
  yank(tab, 10, 400)
  expect tab.count(css(".stake .earned")) == 3

  tab.click("Hint: direction")
  expect tab.texts(css(".whisper")) == ["The head waiter would pull 90°."]
  expect readings(tab) == ["90°", "4.00 m/s"] and tab.count(css(".stake .earned")) == 2

  tab.click("Hint: speed")
  expect tab.texts(css(".whisper")) == ["The head waiter would pull 90° at 2.60 m/s."]
  expect tab.count(css(".hints button")) == 0 and tab.is_focused("Yank!")
  tab.press("enter")
  watch_to_the_end(tab)
  expect tab.is_visible("Table 1: Table for One, 1 star")

  tab.click("Next table")
  expect tab.count(css(".whisper")) == 0 and tab.count(css(".stake .earned")) == 3
}

test "a double click buys one hint" {
  tab = open_game()
  yank(tab, 10, 400)
  tab.double_click("Hint: direction")
  expect tab.texts(css(".whisper")) == ["The head waiter would pull 90°."]
  expect tab.count(css(".stake .earned")) == 2 and tab.is_focused("Yank!")
}

test "the advice agrees with the hinted direction, even when a knock sends dishes astray" {
  tab = open_game()
  tab.click("Table 10: The Cannon, 0 stars")
  yank(tab, 45, 300)
  tab.click("Hint: direction")
  tab.click("Yank!")
  watch_to_the_end(tab)
  expect tab.texts(css(".whisper")) == ["The head waiter would pull 261°."]
  expect tab.texts(css(".tally")) == ["Yank 2, 261° at 3.00 m/s: 1 of 5 in place"]
  expect tab.texts(css(".remarks li"))[0] == "plate 10 cm astray"
  expect tab.texts(css(".advice")) == ["Too brisk. A slower pull drags them further."]
}

test "the stake drops before the yank that would earn less" {
  set_time_limit(120s)
  tab = open_game()
  for stake in [3, 3, 3, 2, 2, 2, 1] {
    expect tab.count(css(".stake .earned")) == stake
    yank(tab, 90, 450)
  }
}
