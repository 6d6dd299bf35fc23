import random { Rng }
import test_tabs { BrowserTab, css, wait }
import ./rules/menu { table_at }
import ./rules/pull { Pull }
import ./words { bearing_text, pull_text, speed_text }
import ./helpers {
  open_game, open_with_save, outwait_double_press, readings, set_pull, table_button,
  take_both_hints, watch_to_the_end, yank,
}

with test_tabs

fn stake(tab: BrowserTab) -> Int { tab.count(css(".stake .earned")) }

fn expect_a_fresh_table(tab: BrowserTab) {
  expect tab.count(css(".whisper, .tally, .remarks, .hints button")) == 0 and stake(tab) == 3
}

fn miss_and_take_both_hints(tab: BrowserTab) {
  yank(tab, 45, 300)
  take_both_hints(tab)
}

test "a table keeps its yanks and hints when it's left, and when the page is reloaded" {
  tab = open_game()
  miss_and_take_both_hints(tab)
  report = tab.texts(css(".report"))
  tab.click(table_button(2))
  expect_a_fresh_table(tab)

  tab.click(table_button(1))
  for does_reload in [false, true] {
    if does_reload { tab.reload() }
    expect tab.texts(css(".whisper")) == ["The head waiter would pull 90° at 2.60 m/s."]
    expect tab.texts(css(".tally")) == ["Yank 1, 45° at 3.00 m/s: 0 of 4 in place"]
    expect tab.texts(css(".report")) == report
    expect stake(tab) == 1 and readings(tab) == ["45°", "3.00 m/s"]
    expect tab.is_visible("Yank!") and not tab.is_visible(css("input[aria-label=Replay]"))
  }

  yank(tab, 90, 260)
  expect tab.texts(css(".applause p")) == ["Voilà! Set in 2 yanks."]
  expect tab.count(css(".applause .earned")) == 1
    and tab.is_visible("Table 1: Table for One, 1 star")
}

test "a Chef's Surprise keeps its yanks and hints too, and brings the sliders back to its last yank" {
  tab = open_game()
  tab.click("Chef's Surprise")
  yank(tab, 200, 410)
  tab.click("Hint: direction")
  (hint, report) = (tab.texts(css(".whisper")), tab.texts(css(".report")))
  tab.reload()
  expect tab.texts(css("h2")) == ["Table for One"]
  expect_a_fresh_table(tab)

  tab.click("Chef's Surprise")
  expect tab.texts(css(".whisper")) == hint and tab.texts(css(".report")) == report
  expect stake(tab) == 2 and readings(tab) == ["200°", "4.10 m/s"]
}

type Return = slider | same_table | other_table | reload

test "setting a table ends its count, so a later go can earn three stars" {
  set_time_limit(2m)
  tab = open_game()
  miss_and_take_both_hints(tab)
  yank(tab, 90, 260)
  way = each(Return.all)
  if way == :other_table { tab.click("Next table") }
  if way == :reload { tab.reload() }
  if way == :slider { set_pull(tab, 91, 260) } else { tab.click(table_button(1, stars: 1)) }
  expect_a_fresh_table(tab)

  yank(tab, 90, 260)
  expect tab.texts(css(".applause p")) == ["Voilà! Set in 1 yank."]
  expect tab.is_visible("Table 1: Table for One, 3 stars")
}

test "a yank that's still being shown at a reload is counted" {
  tab = open_game()
  for _ in 0..2 { yank(tab, 45, 300) }
  tab.click("Lay it again")
  outwait_double_press()
  tab.click("Yank!")
  wait(500ms)
  expect tab.is_visible("Whoosh…")
  tab.reload()
  expect tab.texts(css(".tally")) == ["Yank 3, 45° at 3.00 m/s: 0 of 4 in place"]
  expect stake(tab) == 2 and tab.is_visible("Hint: direction")

  yank(tab, 90, 260)
  expect tab.texts(css(".applause p")) == ["Voilà! Set in 4 yanks."]
  expect tab.is_visible("Table 1: Table for One, 2 stars")
}

// What a player has done at one table: the misses and hints since it was last set, and its stars.
data Ledger { misses: List<Pull> = [], hints: Int = 0, stars: Int = 0 }

fn Ledger.stake(self) -> Int { max(3 - @misses.size / 3 - @hints, 1) }

// The page has to be at this table, with it laid.
fn expect_ledger(tab: BrowserTab, number: Int, ledger: Ledger) {
  level = table_at(number)
  expect tab.texts(css("h2")) == [level.name] and tab.is_visible("Yank!")
  expect stake(tab) == ledger.stake()

  hints = [bearing_text(level.solution.bearing), pull_text(level.solution)]
  expect tab.texts(css(".whisper b")) == hints[max(ledger.hints - 1, 0)..ledger.hints]
  expect tab.texts(css(".tally")).first().map(tally => Text(tally.cut(':').0))
    == ledger.misses.last().map(pull => "Yank {ledger.misses.size}, {pull_text(pull)}")
}

// The first table from `start` on that has no stars.
fn first_without_stars(ledgers: [Ledger], start: Int) -> Int {
  start + (ledgers[start..].find_where(ledger => ledger.stars == 0) else panic("too many wins"))
}

// Takes a hint or starts a yank, and notes what that should come to.
fn play(tab: BrowserTab, his: Pull, edit ledger: Ledger, edit dice: Rng) {
  if not ledger.misses.is_empty() and ledger.hints < 2 and dice.below(3) == 0 {
    tab.click(css(".hints button"))
    ledger.hints += 1
    return
  }

  does_win = dice.below(5) == 0
  pull = if does_win { his } else { his.adjusted(turn: dice.between(90, 270), faster: 150) }
  set_pull(tab, pull.bearing, pull.speed)
  tab.click("Yank!")
  if does_win {
    ledger = Ledger { stars: max(ledger.stars, ledger.stake()) }
  } else {
    ledger.misses.push(pull)
  }
}

// Goes to another table or reloads, and returns the number of the table that should then be laid.
fn leave(tab: BrowserTab, number: Int, ledgers: [Ledger], edit dice: Rng) -> Int {
  if dice.below(3) == 0 {
    tab.reload()
    return first_without_stars(ledgers, 0)
  }

  if number < levels.size and dice.below(2) == 0 {
    tab.click("Chef's Surprise")
    return first_without_stars(ledgers, levels.size)
  }

  next = if number == 0 { 1 } else { 0 }
  tab.click(table_button(next + 1, stars: ledgers[next].stars))
  next
}

test "in any order of play, in two tabs, each table keeps its own count until it's set" {
  set_time_limit(3m)
  var dice = random.new(each(1..=3))
  var ledgers = List.filled(50, Ledger {})
  var tab = open_game(), number = 0
  var other_tab = open_game(), other_number = 0
  for _ in 0..16 {
    outwait_double_press()
    play(tab, table_at(number).solution, edit ledgers[number], edit dice)

    does_leave = dice.below(2) == 0
    does_watch = not does_leave or dice.below(2) == 0
    if does_watch and tab.is_visible("Whoosh…") { watch_to_the_end(tab) }
    if does_leave {
      number = leave(tab, number, ledgers, edit dice)
      aim = ledgers[number].misses.last() else Pull { bearing: 45, speed: 300 }
      expect readings(tab) == [bearing_text(aim.bearing), speed_text(aim.speed)]
    } else {
      tab.click("Faster")
    }

    wait(100ms)
    expect_ledger(tab, number, ledgers[number])
    expect_ledger(other_tab, other_number, ledgers[other_number])
    expect tab.count(css("nav .earned")) == ledgers[..levels.size].sum(ledger => ledger.stars)
    if dice.below(3) == 0 {
      (tab, number, other_tab, other_number) = (other_tab, other_number, tab, number)
    }
  }
}

test "two tabs that yank at one table at once have both yanks counted" {
  (one, other) = (open_game(), open_game())
  one.click("Yank!")
  other.click("Yank!")
  wait(10s)
  yank(one, 90, 260)
  expect one.texts(css(".applause p")) == ["Voilà! Set in 3 yanks."]
}

test "yanks and hints are still counted, until a reload, if the browser can't save them" {
  tab = open_game()
  tab.set_storage_full(true)
  miss_and_take_both_hints(tab)
  tab.click(table_button(2))
  tab.click(table_button(1))
  yank(tab, 90, 260)
  expect tab.texts(css(".applause p")) == ["Voilà! Set in 2 yanks."]
  expect tab.is_visible("Table 1: Table for One, 1 star")
}

test "stars that were saved before yanks and hints were are kept" {
  tab = open_with_save(`{"best":{"Table for One":2,"Moths!":3}}`)
  expect_a_fresh_table(tab)
  yank(tab, 45, 300)
  tab.reload()
  expect tab.texts(css("h2")) == ["Tea for Two"] and tab.has_text(css(".tally"), "Yank 1,")
  expect tab.is_visible("Table 1: Table for One, 2 stars")
    and tab.is_visible("Table 5: Moths!, 3 stars")
}
