import test_tabs { css }
import ./helpers { open_game, yank }

with test_tabs

test "a double click on Next table, or on Lay it again, doesn't spend a yank" {
  (speed, button, table_name) =
    each((260, "Next table", "Tea for Two"), (400, "Lay it again", "Table for One"))
  tab = open_game()
  yank(tab, 90, speed)
  tab.double_click(button)
  expect tab.texts(css("#go")) == ["Yank!"] and tab.texts(css("h2")) == [table_name]
}
