import test_tabs { BrowserTab, css, wait }
import ./rules/surprise { surprise }
import ./helpers {
  cut, cut_by_keys, open_game, open_with_save, set_pull, table_button, take_both_hints,
  watch_to_the_end, yank,
}

with test_tabs

fn table_name(tab: BrowserTab) -> Text { tab.texts(css("h2")).join("") }

fn miss(tab: BrowserTab, times: Int) {
  for _ in 0..times { yank(tab, 90, 450) }
}

test "setting a table earns stars, which outlast a reload, and leads to the next" {
  tab = open_game()
  expect tab.is_visible("Table 1: Table for One, 0 stars")
  miss(tab, 2)
  expect tab.count(css(".applause")) == 0
  yank(tab, 90, 260)
  expect tab.texts(css(".applause p")) == ["Voilà! Set in 3 yanks."]
  expect tab.count(css(".applause .earned")) == 3
  tab.click("Next table")
  expect table_name(tab) == "Tea for Two" and tab.count(css(".tally")) == 0
  tab.reload()
  expect table_name(tab) == "Tea for Two" and tab.is_visible("Table 1: Table for One, 3 stars")
}

test "a fourth yank earns two stars, and a worse round doesn't replace a better one" {
  tab = open_game()
  yank(tab, 90, 260)
  miss(tab, 3)
  yank(tab, 90, 260)
  expect tab.count(css(".applause .earned")) == 2
  expect tab.is_visible("Table 1: Table for One, 3 stars")
}

test "choosing the table that's being played doesn't wipe its count of yanks" {
  tab = open_game()
  miss(tab, 1)
  tab.click(table_button(1))
  expect tab.has_text(css(".tally"), "Yank 1,")
}

test "leaving in the middle of a winning yank keeps its stars, and doesn't touch the next table" {
  tab = open_game()
  set_pull(tab, 90, 260)
  tab.click("Yank!")
  wait(500ms)
  tab.click(table_button(5))
  wait(5s)
  expect table_name(tab) == "Moths!" and tab.is_visible("Yank!") and tab.count(css(".tally")) == 0
  expect tab.is_visible("Table 1: Table for One, 3 stars")
    and tab.is_visible("Table 5: Moths!, 0 stars")
}

test "a reload just before the applause keeps a winning yank's stars" {
  tab = open_game()
  set_pull(tab, 90, 260)
  tab.click("Yank!")

  // By now every dish is in its ring.
  wait(2500ms)
  expect tab.is_visible("Whoosh…")
  tab.reload()
  expect tab.is_visible("Table 1: Table for One, 3 stars")
}

type Exit = other_table | surprise | reload | other_address | close | hide

test "however a player leaves during a yank, it earns what it would if they had stayed" {
  set_time_limit(3m)
  exit = each(Exit.all)
  (speed, delay, stars) = each((260, 0ms, 3), (276, 1s, 0))
  tab = open_game()
  set_pull(tab, 90, speed)
  tab.click("Yank!")
  wait(delay)
  expect tab.is_visible("Whoosh…")
  match exit {
    :other_table => tab.click(table_button(5))
    :surprise => tab.click("Chef's Surprise")
    :reload => tab.reload()
    :other_address => tab.visit("/?again")
    :close => tab.close()
    // A phone may discard a hidden tab without a word, so the stars have to be saved by then.
    :hide => tab.hide()
  }

  later = open_game()
  expect later.is_visible("Table 1: Table for One, {stars} stars")
  expect later.count(css("nav .earned")) == stars

  // A miss is counted, and a win has ended the count.
  later.click(table_button(1, stars: stars))
  expect later.texts(css(".tally")).join("")
    == if stars == 0 { "Yank 1, 90° at 2.76 m/s: 3 of 4 in place" } else { "" }
}

test "a player who comes back to a hidden tab finds the yank over, and counted once" {
  tab = open_game()
  set_pull(tab, 90, 320)
  tab.click("Yank!")
  tab.hide()
  tab.show()
  wait(5s)
  expect tab.texts(css(".tally")) == ["Yank 1, 90° at 3.20 m/s: 0 of 4 in place"]
  replay = css("input[aria-label=Replay]")
  expect tab.attribute(replay, "max") == tab.value(replay)
}

test "a yank that misses earns nothing, even if three of the four dishes are in place" {
  tab = open_game()
  yank(tab, 90, 276)
  expect tab.has_text(css(".tally"), "3 of 4 in place") and tab.count(css(".applause")) == 0
  tab.reload()
  expect tab.is_visible("Table 1: Table for One, 0 stars")
}

test "leaving in the middle of a yank that misses earns nothing, even for the table that it would set" {
  tab = open_game()
  set_pull(tab, 257, 298)
  tab.click("Yank!")
  wait(500ms)
  tab.click(table_button(2))
  wait(5s)
  expect tab.is_visible("Table 1: Table for One, 0 stars")
    and tab.is_visible("Table 2: Tea for Two, 0 stars")
  expect tab.count(css(".tally")) == 0
}

test "two tabs that play at once keep each other's stars" {
  (one, other) = (open_game(), open_game())
  other.click(table_button(2))
  set_pull(one, 90, 260)
  one.click("Yank!")
  yank(other, 257, 298)
  wait(5s)
  for tab in [one, other] {
    expect tab.is_visible("Table 1: Table for One, 3 stars")
    expect tab.is_visible("Table 2: Tea for Two, 3 stars")
  }
}

test "saved stars that make no sense are ignored" {
  tab = open_with_save(`{"best": {"Table for One": 99}}`)
  expect tab.is_visible("Table 1: Table for One, 0 stars")
}

test "every table can be set in the browser, one after another" {
  set_time_limit(6m)
  tab = open_game()
  tab.set_frame_rate(4)
  for level in levels {
    expect table_name(tab) == level.name
    cut_by_keys(tab, level.his_snips.map(snip => (snip.x, snip.y)))
    yank(tab, level.solution.bearing, level.solution.speed)
    expect tab.count(css(".remarks li.served")) == level.places.size
    if level != levels.last() { tab.click("Next table") }
  }

  expect tab.has_text(css(".applause"), "Every table is set, with 54 of 54 stars.")
}

test "the chef's surprises follow one another, and the browser makes the same ones as the rules" {
  set_time_limit(120s)
  tab = open_game()
  tab.click("Chef's Surprise")
  for number in 1..=2 {
    expect table_name(tab) == "Chef's Surprise No. {number}"
    solution = surprise(number).solution
    yank(tab, solution.bearing, solution.speed)
    tab.click("Next table")
  }

  tab.reload()
  expect table_name(tab) == "Table for One"
  tab.click("Chef's Surprise")
  expect table_name(tab) == "Chef's Surprise No. 3"
}

test "a surprise can be played again while I stay at it, but not once I've set it and left" {
  set_time_limit(120s)
  tab = open_game()
  tab.click("Chef's Surprise")
  yank(tab, 45, 300)
  take_both_hints(tab)
  tab.click("Yank!")
  watch_to_the_end(tab)
  expect tab.count(css(".applause .earned")) == 1

  set_pull(tab, 146, 221)
  yank(tab, 146, 219)
  expect tab.texts(css(".applause p")) == ["Voilà! Set in 1 yank."]
  expect tab.count(css(".applause .earned")) == 3
  tab.click("Chef's Surprise")
  expect table_name(tab) == "Chef's Surprise No. 2"
}

test "a save from before the scissors opens at First Cut, and keeps its stars and counts" {
  set_time_limit(3m)
  best = levels[..12].map(level => "\"{level.name}\":3").join(",") + `,"Chef's Surprise No. 1":2`
  tally = `"Chef's Surprise No. 2":{"yanks":2,"hints":0,"last_pull":{"bearing":200,"speed":410}}`
  tab = open_with_save(`{"best":{` + best + `},"tallies":{` + tally + "}}")
  tab.set_frame_rate(4)
  expect table_name(tab) == "First Cut" and tab.count(css("nav .earned")) == 36

  tab.click("Chef's Surprise")
  expect table_name(tab) == "Chef's Surprise No. 2" and tab.count(css("#scissors")) == 0
  expect tab.has_text(css(".tally"), "Yank 2, 200° at 4.10 m/s")

  tab.click(table_button(13))
  for level in levels[12..] {
    expect table_name(tab) == level.name
    cut(tab, level.his_snips.map(snip => (snip.x, snip.y)))
    yank(tab, level.solution.bearing, level.solution.speed)
    expect tab.has_text(css(".applause"), "Every table is set, with 54 of 54 stars.")
      == (level == levels[17])
    tab.click("Next table")
  }

  expect table_name(tab) == "Chef's Surprise No. 2"
}
