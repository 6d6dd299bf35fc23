import test_tabs { css }
import ./helpers { open_game, open_on_laptop, readings, watch_to_the_end, yank }

with test_tabs

test "a table can be set with keys alone" {
  tab = open_game()
  for _ in 0..5 { tab.press("shift+right") }
  for key in ["left", "left", "left", "right", "shift+down", "shift+down", "down", "up", "up"] {
    tab.press(key)
  }

  expect readings(tab) == ["93°", "2.62 m/s"]
  tab.press("y")
  tab.press("shift+left")
  watch_to_the_end(tab)
  expect tab.texts(css(".tally")) == ["Yank 1, 93° at 2.62 m/s: 4 of 4 in place"]
  tab.press("y")
  expect tab.texts(css("h2")) == ["Tea for Two"]
}

test "an arrow key moves just the slider that has the focus" {
  tab = open_game()
  tab.press_in(css("input[aria-label=Speed]"), "right")
  expect readings(tab) == ["45°", "3.01 m/s"]
}

test "the arrow keys move just the replay while it has the focus" {
  tab = open_on_laptop()
  yank(tab, 90, 320)
  replay = css("input[aria-label=Replay]")
  tab.type(replay, "100")
  expect tab.texts(css(".moment")) == ["0.20 s"]
  for _ in 0..5 { tab.press_in(replay, "right") }
  expect tab.texts(css(".moment")) == ["0.21 s"] and readings(tab) == ["90°", "3.20 m/s"]
  expect tab.texts(css("#go")) == ["Lay it again"]
}

test "holding a key down makes one yank" {
  tab = open_game()
  name = each("y", "enter")
  tab.focus("Yank!")
  tab.key_down(name)
  watch_to_the_end(tab)
  tab.key_repeat(name)
  expect tab.is_visible("Lay it again")
}
