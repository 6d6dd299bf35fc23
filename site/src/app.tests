import test_tabs { css, open_tab }

with test_tabs

test "the page names the game" {
  expect open_tab("/").texts(css("h1")) == ["The Tablecloth Trick"]
}
