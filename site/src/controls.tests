import test_tabs { css, wait }
import ./helpers {
  double_tap, open_game, open_on_phone, outwait_double_press, readings, table_button,
  watch_to_the_end, yank,
}

with test_tabs

test "a double click on Next table, or on Lay it again, doesn't spend a yank" {
  (speed, button, table_name) =
    each((260, "Next table", "Tea for Two"), (400, "Lay it again", "Table for One"))
  tab = open_game()
  yank(tab, 90, speed)
  tab.double_click(button)
  expect tab.texts(css("#go")) == ["Yank!"] and tab.texts(css("h2")) == [table_name]
}

test "the main button keeps the focus, so one key goes from yank to yank" {
  key = each("enter", "space")
  tab = open_game()
  yank(tab, 90, 400)
  tab.press(key)
  expect tab.is_focused("Yank!")
  tab.press(key)
  watch_to_the_end(tab)
  expect tab.is_focused("Lay it again") and tab.has_text(css(".tally"), "Yank 2,")
}

test "after a double tap, a key yanks at once, and so does a tap that comes later" {
  is_key = each(false, true)
  tab = open_game()
  yank(tab, 90, 400)
  double_tap(tab, "Lay it again")
  expect tab.is_focused("Yank!")
  if is_key {
    tab.press("enter")
  } else {
    outwait_double_press()
    tab.tap("Yank!")
  }

  expect tab.is_visible("Whoosh…")
}

test "quick taps all count if they're on one button, or on two that are far apart" {
  tab = open_on_phone(390, 844)
  for _ in 0..5 {
    tab.tap("Faster")
    wait(120ms)
  }

  expect readings(tab) == ["45°", "3.10 m/s"]

  tab.tap(table_button(13))
  wait(1s)
  tab.tap(css("#scissors"))
  wait(120ms)
  tab.tap("Yank!")
  watch_to_the_end(tab)
  expect tab.attribute(css("#scissors"), "aria-pressed") == "true"
  expect tab.texts(css(".tally")) == ["Yank 1, 45° at 3.00 m/s: 0 of 4 in place"]
}
