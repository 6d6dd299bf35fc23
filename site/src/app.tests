import test_tabs { BrowserTab, css, wait }
import ./helpers {
  double_tap, open_at, open_game, outwait_double_press, readings, save_key, set_pull, table_button,
  watch_to_the_end, yank,
}

with test_tabs

test "the right pull sets the table, and a wrong one doesn't" {
  tab = open_game()
  yank(tab, 90, 400)
  expect tab.texts(css(".advice")) == ["Too brisk. A slower pull drags them further."]
  yank(tab, 90, 260)
  expect tab.texts(css(".advice")) == ["The table is set. Dinner is served!"]
}

test "the sliders and their buttons set the pull" {
  tab = open_game()
  set_pull(tab, 359, 205)
  expect readings(tab) == ["359°", "2.05 m/s"]
  tab.click("Turn clockwise")
  tab.click("Slower")
  expect readings(tab) == ["0°", "2.03 m/s"]
  tab.click("Turn counterclockwise")
  tab.click("Faster")
  expect readings(tab) == ["359°", "2.05 m/s"]
}

test "a pull can't be changed or made again once it has begun" {
  tab = open_game()
  set_pull(tab, 90, 260)
  tab.click("Yank!")
  wait(300ms)
  expect tab.is_disabled("Faster")
  tab.press("enter")
  watch_to_the_end(tab)
  expect tab.texts(css(".advice")) == ["The table is set. Dinner is served!"]
}

test "the report gives each dish's miss, and counts the yanks" {
  tab = open_game()
  expect tab.count(css(".remarks")) == 0
  yank(tab, 90, 320)

  // By school mechanics the plate goes 15.5 of its 28 cm, the glass 13.4 of 24, the candlestick 7.2
  // of 13 and the bowl 16.6 of 29. A miss is rounded up.
  expect tab.texts(css(".tally")) == ["Yank 1, 90° at 3.20 m/s: 0 of 4 in place"]
  expect tab.texts(css(".remarks li")) == [
    "plate 13 cm short",
    "wine glass 11 cm short",
    "candlestick 6 cm short",
    "soup bowl 13 cm short",
  ]

  // Now the candlestick goes 9.1 cm, which is near enough.
  yank(tab, 90, 290)
  expect tab.texts(css(".tally")) == ["Yank 2, 90° at 2.90 m/s: 1 of 4 in place"]
  expect tab.texts(css(".remarks li.served")) == ["candlestick in place"]
}

test "a miss to one side is told from a miss along the pull" {
  tab = open_game()
  yank(tab, 270, 450)
  expect tab.texts(css(".remarks li"))[0] == "plate went the wrong way"

  // The plate has 66 cm of cloth behind it, so it goes 7.2 cm at right angles to the 28 that it
  // needs.
  yank(tab, 180, 450)
  expect tab.texts(css(".remarks li"))[0] == "plate 29 cm astray"
  expect tab.texts(css(".advice")) == ["Off the line. Try another direction."]
}

test "the report doesn't mix up dishes of a kind" {
  tab = open_at(8)
  yank(tab, 121, 450)
  expect tab.texts(css(".remarks b")) == [14, 30, 31, 11, 10, 11].map(gap => "{gap} cm short")
  expect tab.texts(css(".advice")) == ["Too brisk. A slower pull drags them further."]
}

test "the report names a dish that has come to the wrong ring" {
  tab = open_game()
  yank(tab, 290, 190)
  expect tab.texts(css(".remarks li"))[2] == "candlestick got a soup bowl"
}

test "a pull that's exactly backward is told to turn, even when it sweeps dishes to the floor" {
  tab = open_at(3)
  yank(tab, 279, 300)
  expect tab.texts(css(".advice")) == ["Off the line. Try another direction."]
}

type Situation = fresh | missed | hinted | won

fn start_over(tab: BrowserTab, situation: Situation) {
  tab.click(table_button(2))
  tab.store(:local, save_key, none)
  tab.click(table_button(1))
  if situation != :fresh {
    yank(tab, 90, if situation == :won { 260 } else { 450 })
  }

  if situation == :hinted { tab.click("Hint: direction") }
  outwait_double_press()
}

// The buttons on the dials are left out, since each of their clicks is meant to count.
test "a double click or tap on any button beside the table does just what a single one does" {
  set_time_limit(3m)
  is_touch = each(false, true)
  tab = open_game()
  for situation in Situation.all {
    start_over(tab, situation)
    for label in tab.texts(css("aside button:not(.dial button)")) {
      button = css("aside button", text: label)
      tab.click(button)
      after_one = tab.texts(css("aside"))
      start_over(tab, situation)
      if is_touch { double_tap(tab, button) } else { tab.double_click(button) }
      expect (label, tab.texts(css("aside"))) == (label, after_one)
      start_over(tab, situation)
    }
  }
}

test "random use breaks nothing" {
  set_time_limit(120s)
  open_game().run_random_steps(40)
}
