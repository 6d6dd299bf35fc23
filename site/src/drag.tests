import test_tabs { BrowserTab, css, role, wait }
import ./helpers {
  cut_by_keys, expect_no_yank, leave_the_window, open_at, open_game, open_on_laptop, point_at,
  readings, table_button, watch_to_the_end, yank,
}

with test_tabs

const stage = css("#stage")
const first_aim: List<Text> = ["45°", "3.00 m/s"]

// A drag of 28 cm is 22 past the slack, which makes 1.50 + 22 × 0.05 m/s.
fn start_winning_drag(tab: BrowserTab) {
  point_at(tab, -10.0, 10.0)
  tab.pointer_down()
  point_at(tab, 18.0, 10.0)
  expect readings(tab) == ["90°", "2.60 m/s"]
}

test "dragging aims, and letting go yanks" {
  tab = open_game()
  start_winning_drag(tab)
  tab.pointer_up()
  watch_to_the_end(tab)
  expect tab.has_text(role(:status), "The table is set")
}

test "a slanting drag is measured on the table, and not on the screen" {
  tab = open_game()
  point_at(tab, 0.0, 0.0)
  tab.pointer_down()
  point_at(tab, -30.0, 40.0)
  expect readings(tab) == ["217°", "3.70 m/s"]
}

test "a click does nothing" {
  tab = open_game()
  tab.click(stage)
  expect readings(tab) == first_aim and tab.is_visible("Yank!")
}

test "coming back to the start calls a drag off" {
  tab = open_game()
  start_winning_drag(tab)
  point_at(tab, -8.0, 10.0)
  tab.pointer_up()
  expect readings(tab) == first_aim and tab.is_visible("Yank!")
}

test "Escape calls a drag off" {
  tab = open_game()
  start_winning_drag(tab)
  tab.press("escape")
  point_at(tab, 30.0, 10.0)
  tab.pointer_up()
  expect readings(tab) == first_aim and tab.is_visible("Yank!")
}

test "a drag is called off when the window loses the focus" {
  tab = open_on_laptop()
  start_winning_drag(tab)
  leave_the_window(tab)
  expect readings(tab) == first_aim
  tab.pointer_up()
  expect_no_yank(tab)
}

test "a drag is dropped when the keyboard lays another table" {
  tab = open_on_laptop()
  start_winning_drag(tab)
  tab.press_in(table_button(2), "enter")
  point_at(tab, 30.0, 10.0)
  tab.pointer_up()
  expect tab.texts(css("h2")) == ["Tea for Two"]
  expect_no_yank(tab)
}

test "a drag of the cloth outlasts a mend or a hint from the keyboard" {
  tab = open_at(13)
  cut_by_keys(tab, [(0, 0)])
  tab.click(css("#scissors"))
  yank(tab, 45, 300)
  start_winning_drag(tab)
  tab.press_in(each("Mend snip 1", "Hint: direction"), "enter")
  tab.pointer_up()
  expect tab.is_visible("Whoosh…") and readings(tab) == ["90°", "2.60 m/s"]
}

test "a second finger is ignored, and an interrupted touch doesn't yank" {
  tab = open_game()
  tab.finger_down(stage, 300.0, 300.0)
  tab.finger_move(stage, 300.0, 500.0)
  aimed = readings(tab)
  expect aimed[0] == "180°"
  tab.finger_down(stage, 600.0, 300.0, finger: 2)
  tab.finger_move(stage, 800.0, 300.0, finger: 2)
  tab.finger_up(finger: 2)
  expect readings(tab) == aimed and tab.is_visible("Yank!")
  tab.cancel_touch()
  expect readings(tab) == first_aim and tab.is_visible("Yank!")
}

test "a stray touch that's interrupted doesn't call off another pointer's drag" {
  tab = open_game()
  start_winning_drag(tab)
  tab.finger_down(stage, 600.0, 300.0)
  tab.cancel_touch()
  expect readings(tab) == ["90°", "2.60 m/s"]
}

type Ending = lifted | interrupted | still_down

test "whatever another pointer does, a drag makes the yank that it aimed" {
  set_time_limit(120s)
  (does_move, ending) = (each(false, true), each(Ending.all))
  tab = open_game()
  start_winning_drag(tab)
  tab.finger_down(stage, 600.0, 300.0)
  if does_move { tab.finger_move(stage, 600.0, 500.0) }
  match ending {
    :lifted => tab.finger_up()
    :interrupted => tab.cancel_touch()
    :still_down => wait(100ms)
  }

  expect tab.is_visible("Yank!")
  tab.pointer_up()
  expect tab.is_visible("Whoosh…") and readings(tab) == ["90°", "2.60 m/s"]
}

test "a drag that's still held after a yank from the keyboard doesn't yank again" {
  tab = open_game()
  start_winning_drag(tab)
  tab.press_in("Yank!", "enter")
  watch_to_the_end(tab)
  point_at(tab, 40.0, 10.0)
  tab.pointer_up()
  wait(200ms)
  expect tab.has_text(role(:status), "The table is set")
}
