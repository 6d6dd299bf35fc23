import random
import test_tabs { BrowserTab, css, wait }
import ./helpers {
  click_at, cut, expect_no_yank, leave_the_window, on_screen, open_at, open_on_laptop,
  open_on_phone, outwait_double_press, point_at, snips, table_button, watch_to_the_end, yank,
}

with test_tabs

const stage = css("#stage")
const scissors = css("#scissors")

fn start_drag(tab: BrowserTab, from: (F64, F64), to: (F64, F64)) {
  point_at(tab, from.0, from.1)
  tab.pointer_down()
  point_at(tab, to.0, to.1)
}

test "a snip is cut after a miss, for nothing, and the same pull then sets the table" {
  tab = open_at(13)
  yank(tab, 90, 270)
  expect tab.texts(css(".tally")) == ["Yank 1, 90° at 2.70 m/s: 3 of 4 in place"]
  expect tab.texts(css(".remarks li"))[1] == "plate 27 cm too far"
  expect tab.texts(css(".advice")) == ["A good pull. Look to your scissors."]
  report = tab.texts(css(".report"))

  cut(tab, [(-30, 28)])
  expect tab.is_visible("Yank!") and tab.texts(css(".report")) == report
  expect tab.count(css(".stake .earned")) == 3
  click_at(tab, 40.0, -20.0)
  expect snips(tab) == ["(−30, 28)"] and tab.has_text(css(".prompt"), "No snip is left.")

  yank(tab, 90, 270)
  expect tab.texts(css(".applause p")) == ["Voilà! Set in 2 yanks."]
  expect tab.is_visible("Table 13: First Cut, 3 stars") and snips(tab) == ["(−30, 28)"]
}

test "a click cuts anywhere on the table, even on a snip, but only with the scissors on" {
  tab = open_at(14)
  click_at(tab, 20.0, 20.0)
  tab.click(scissors)
  for (x, y) in [(82.0, 0.0), (0.0, -52.0), (79.8, -49.8)] { click_at(tab, x, y) }
  outwait_double_press()
  click_at(tab, 75.3, -46.4)
  expect snips(tab) == ["(80, −50)", "(75, −46)"]
  expect_no_yank(tab)
}

test "a tap cuts one snip, even if it's unsteady or doubled" {
  tab = open_at(14)
  tab.click(scissors)
  (across, down) = on_screen(tab, 50.0, 32.0)
  for _ in 0..2 {
    tab.finger_down(stage, across, down)
    tab.finger_move(stage, across + 6.0, down - 5.0)
    tab.finger_up()
  }

  expect snips(tab) == ["(50, 32)"]
  outwait_double_press()
  click_at(tab, 50.0, 32.0)
  expect snips(tab) == ["(50, 32)", "(50, 32)"]
}

fn tap_at(tab: BrowserTab, x: F64, y: F64) {
  (across, down) = on_screen(tab, x, y)
  tab.finger_down(stage, across, down)
  tab.finger_up()
}

test "a shaky double tap cuts one snip, but taps that are slow or far apart cut two" {
  set_time_limit(2m)
  (x, y, delay, expected) = each(
    (56.0, 0.0, 120ms, "(50, 0)"),
    (56.0, 0.0, 1s, "(50, 0) (56, 0)"),
    (50.0, 32.0, 120ms, "(50, 0) (50, 32)"),
  )
  tab = open_on_phone(390, 844)
  tab.tap(table_button(14))
  tab.tap(scissors)
  tap_at(tab, 50.0, 0.0)
  wait(delay)
  tap_at(tab, x, y)
  expect snips(tab).join(" ") == expected
}

test "the half second also follows a click on Cut a snip, and a snip that's moved" {
  tab = open_at(18)
  tab.click(scissors)
  tab.click("Cut a snip")
  click_at(tab, 9.6, 0.0)
  expect snips(tab) == ["(0, 0)"]
  start_drag(tab, (0.0, 0.0), (30.0, 0.0))
  tab.pointer_up()
  for x in [39.6, 40.4] { click_at(tab, x, 0.0) }
  expect snips(tab) == ["(30, 0)", "(40, 0)"]
}

data TimedCut { x: Int, y: Int, ms: Int }

// The spots are 3 cm apart and the times 120 ms, so none is on the very edge of the rule.
test "a click or tap cuts, unless it's within half a second and 10 cm of one that did" {
  set_time_limit(3m)
  (width, height) = each((390, 844), (1366, 768))
  tab = open_on_phone(width, height)
  var dice = random.new(width)
  for _ in 0..12 {
    for target in [table_button(17), table_button(18), scissors] { tab.click(target) }

    var cuts = List<TimedCut>(), ms = 0
    while cuts.size < 3 {
      (x, y, delay) = (3 * dice.below(7), 3 * dice.below(4), 120 * dice.below(4))
      wait(Duration.from_ms(delay))
      ms += delay
      if dice.below(2) == 0 { click_at(tab, F64(x), F64(y)) } else { tap_at(tab, F64(x), F64(y)) }
      if cuts.all(made => ms - made.ms > 500 or (x - made.x).pow(2) + (y - made.y).pow(2) > 100) {
        cuts.push(TimedCut { x, y, ms })
      }

      expect snips(tab) == cuts.map(made => "({made.x}, {made.y})")
    }
  }
}

test "a snip is dragged as far as the table's edge, and the same drag yanks with the scissors off" {
  tab = open_at(13)
  cut(tab, [(-50, 30)])
  start_drag(tab, (-50.0, 30.0), (-90.0, 30.0))
  tab.pointer_up()
  expect snips(tab) == ["(−80, 30)"]
  expect_no_yank(tab)

  tab.click(scissors)
  x = each(-78.0, 0.0)
  start_drag(tab, (x, 30.0), (x + 30.0, 30.0))
  tab.pointer_up()
  watch_to_the_end(tab)
  expect snips(tab) == ["(−80, 30)"] and tab.has_text(css(".tally"), "Yank 1, 90° at 2.70 m/s")
}

test "a drag moves the nearer snip by as much as the pointer, and elsewhere does nothing" {
  tab = open_at(14)
  cut(tab, [(0, 0)])
  start_drag(tab, (11.0, 0.0), (50.0, 0.0))
  tab.pointer_up()
  cut(tab, [(12, 0)])
  start_drag(tab, (8.0, 3.0), (10.0, 23.0))
  expect snips(tab) == ["(0, 0)", "(14, 20)"]
  tab.pointer_up()
  expect_no_yank(tab)
}

test "Escape puts a snip back where its drag began" {
  tab = open_at(14)
  cut(tab, [(50, 0)])
  start_drag(tab, (50.0, 0.0), (20.0, 10.0))
  expect snips(tab) == ["(20, 10)"]
  tab.press("escape")
  point_at(tab, 0.0, 0.0)
  tab.pointer_up()
  expect snips(tab) == ["(50, 0)"]
}

test "a snip goes back where its drag began when the window loses the focus" {
  tab = open_on_laptop()
  tab.click(table_button(14))
  cut(tab, [(50, 0)])
  start_drag(tab, (50.0, 0.0), (20.0, 10.0))
  expect snips(tab) == ["(20, 10)"]
  leave_the_window(tab)
  tab.pointer_up()
  expect snips(tab) == ["(50, 0)"]
  expect_no_yank(tab)
}

test "a second finger cuts and moves nothing, and an interrupted touch puts its snip back" {
  tab = open_at(14)
  cut(tab, [(50, 0)])
  (from, to) = (on_screen(tab, 50.0, 0.0), on_screen(tab, 20.0, 10.0))
  tab.finger_down(stage, from.0, from.1)
  tab.finger_move(stage, to.0, to.1)
  tab.finger_down(stage, 300.0, 300.0, finger: 2)
  tab.finger_up(finger: 2)
  expect snips(tab) == ["(20, 10)"]
  tab.cancel_touch()
  expect snips(tab) == ["(50, 0)"]
}

type Interruption = yank | mend | scissors_off | hint | other_table

test "a drag lets go of its snip when the keyboard changes things under it" {
  set_time_limit(2m)
  tab = open_at(14)
  yank(tab, 45, 300)
  tab.click("Hint: direction")
  cut(tab, [(-50, 0), (0, 0)])
  start_drag(tab, (0.0, 0.0), (20.0, 10.0))
  (control, left) = match each(Interruption.all) {
    :yank => ("Yank!", "(−50, 0) (20, 10)")
    :mend => ("Mend snip 1", "(20, 10)")
    :scissors_off => (scissors, "(−50, 0) (20, 10)")
    :hint => (css(".hints button"), "(50, 0) (50, 32)")
    :other_table => (table_button(13), "")
  }

  tab.press_in(control, "enter")
  if control == "Yank!" { watch_to_the_end(tab) }
  point_at(tab, 60.0, -30.0)
  tab.pointer_up()
  expect snips(tab).join(" ") == left and not tab.is_visible("Whoosh…")
}

test "a drag of the cloth doesn't yank if the scissors come on before it ends" {
  tab = open_at(13)
  start_drag(tab, (0.0, 0.0), (30.0, 0.0))
  tab.press_in(scissors, "enter")
  tab.pointer_up()
  expect tab.is_visible("Yank!") and snips(tab) == []
}

test "a click or a drag during a yank leaves the snips alone" {
  tab = open_at(14)
  cut(tab, [(50, 0)])
  tab.click("Yank!")
  click_at(tab, 0.0, 30.0)
  start_drag(tab, (50.0, 0.0), (20.0, 10.0))
  watch_to_the_end(tab)
  point_at(tab, 0.0, 0.0)
  tab.pointer_up()
  expect snips(tab) == ["(50, 0)"] and tab.is_visible("Lay it again")
}

test "random use of a table with scissors breaks nothing" {
  set_time_limit(120s)
  tab = open_at(14)
  cut(tab, [(50, 0)])
  tab.run_random_steps(40)
}
