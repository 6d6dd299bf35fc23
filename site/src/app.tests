import test_tabs { css, role, wait }
import ./helpers { open_game, readings, set_pull, watch_to_the_end, yank }

with test_tabs

test "the right pull sets the table, and a wrong one doesn't" {
  tab = open_game()
  yank(tab, 90, 400)
  expect tab.texts(role(:status)) == ["Not quite."]
  yank(tab, 90, 260)
  expect tab.texts(role(:status)) == ["The table is set."]
}

test "the sliders and their buttons set the pull" {
  tab = open_game()
  set_pull(tab, 359, 205)
  expect readings(tab) == ["359°", "2.05 m/s"]
  tab.click("Turn clockwise")
  tab.click("Slower")
  expect readings(tab) == ["0°", "2.03 m/s"]
  tab.click("Turn counterclockwise")
  tab.click("Faster")
  expect readings(tab) == ["359°", "2.05 m/s"]
}

test "a pull can't be changed or made again once it has begun" {
  tab = open_game()
  set_pull(tab, 90, 260)
  tab.click("Yank!")
  wait(300ms)
  expect tab.is_disabled("Faster")
  tab.press("enter")
  watch_to_the_end(tab)
  expect tab.texts(role(:status)) == ["The table is set."]
}
