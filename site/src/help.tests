import test_tabs { css, role }
import ./helpers { open_game, readings }

with test_tabs

test "the help gives each dish's measurements, and says which can topple" {
  tab = open_game()
  tab.click("How to play")
  expect tab.texts(css("tbody tr")) == [
    "plate 25 120 26 steady",
    "soup bowl 70 80 19 steady",
    "teacup 70 80 31 steady",
    "teapot 150 100 42 steady",
    "wine glass 190 65 36 can topple",
    "candlestick 280 72 30 can topple",
    "fruit stand 300 90 34 can topple",
  ]
}

test "the help explains the scissors" {
  tab = open_game()
  tab.click("How to play")
  expect tab.is_visible("The scissors")
  expect tab.has_text(role(:dialog), "A snip is a round hole, 20 cm across.")
}

test "the help explains the list of yanks" {
  tab = open_game()
  tab.click("How to play")
  expect tab.is_visible("Your yanks")
  expect tab.has_text(role(:dialog), "Your latest 10 yanks at a table are listed under the report")
  expect tab.has_text(role(:dialog), "It still counts toward your stars.")
}

test "keys don't reach the game while the help is open" {
  tab = open_game()
  tab.click("How to play")
  expect tab.is_visible(role(:dialog))
  for key in ["right", "y", "escape"] { tab.press(key) }
  expect not tab.is_visible(role(:dialog))
  expect readings(tab) == ["45°", "3.00 m/s"] and tab.is_visible("Yank!")
}
