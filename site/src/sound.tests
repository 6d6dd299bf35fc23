import test_tabs { css }
import ./helpers { open_game, yank }

with test_tabs

test "the game can be muted, and stays muted after a reload" {
  tab = open_game()
  expect tab.attribute("Mute", "aria-pressed") == "false"
  tab.click("Mute")
  tab.reload()
  expect tab.attribute("Mute", "aria-pressed") == "true"
}

test "a pull that makes every kind of noise plays to its end" {
  tab = open_game()
  yank(tab, 90, 150)
  expect tab.texts(css(".remarks li"))[0] == "plate on the floor"
}
