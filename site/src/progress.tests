import test_tabs { BrowserTab, css, wait }
import ./helpers { open_game, readings, set_pull, yank }

with test_tabs

fn stake(tab: BrowserTab) -> Int { tab.count(css(".stake .earned")) }

fn expect_a_fresh_table(tab: BrowserTab) {
  expect tab.count(css(".whisper, .tally, .remarks, .hints button")) == 0 and stake(tab) == 3
}

fn miss_and_take_both_hints(tab: BrowserTab) {
  yank(tab, 45, 300)
  tab.click("Hint: direction")

  // A click that came any sooner would be the second half of that one.
  wait(600ms)
  tab.click("Hint: speed")
}

test "a table keeps its yanks and hints when it's left, and when the page is reloaded" {
  tab = open_game()
  miss_and_take_both_hints(tab)
  report = tab.texts(css(".report"))
  tab.click("Table 2: Tea for Two, 0 stars")
  expect_a_fresh_table(tab)

  tab.click("Table 1: Table for One, 0 stars")
  for does_reload in [false, true] {
    if does_reload { tab.reload() }
    expect tab.texts(css(".whisper")) == ["The head waiter would pull 90° at 2.60 m/s."]
    expect tab.texts(css(".tally")) == ["Yank 1, 45° at 3.00 m/s: 0 of 4 in place"]
    expect tab.texts(css(".report")) == report
    expect stake(tab) == 1 and readings(tab) == ["45°", "3.00 m/s"]
    expect tab.is_visible("Yank!") and not tab.is_visible(css("input[aria-label=Replay]"))
  }

  yank(tab, 90, 260)
  expect tab.texts(css(".applause p")) == ["Voilà! Set in 2 yanks."]
  expect tab.count(css(".applause .earned")) == 1
    and tab.is_visible("Table 1: Table for One, 1 star")
}

type Return = slider | same_table | other_table | reload

test "setting a table ends its count, so a later go can earn three stars" {
  set_time_limit(2m)
  tab = open_game()
  miss_and_take_both_hints(tab)
  yank(tab, 90, 260)
  way = each(Return.all)
  if way == :other_table { tab.click("Next table") }
  if way == :reload { tab.reload() }
  if way == :slider { set_pull(tab, 91, 260) } else { tab.click("Table 1: Table for One, 1 star") }
  expect_a_fresh_table(tab)

  yank(tab, 90, 260)
  expect tab.texts(css(".applause p")) == ["Voilà! Set in 1 yank."]
  expect tab.is_visible("Table 1: Table for One, 3 stars")
}

test "a yank that's still being shown at a reload is counted" {
  tab = open_game()
  for _ in 0..2 { yank(tab, 45, 300) }
  tab.click("Lay it again")
  wait(600ms)
  tab.click("Yank!")
  wait(500ms)
  expect tab.is_visible("Whoosh…")
  tab.reload()
  expect tab.texts(css(".tally")) == ["Yank 3, 45° at 3.00 m/s: 0 of 4 in place"]
  expect stake(tab) == 2 and tab.is_visible("Hint: direction")

  yank(tab, 90, 260)
  expect tab.texts(css(".applause p")) == ["Voilà! Set in 4 yanks."]
  expect tab.is_visible("Table 1: Table for One, 2 stars")
}
