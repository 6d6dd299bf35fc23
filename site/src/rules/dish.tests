import ./cloth { Cloth, box }
import ./pull { Pull, Speed }
import ./vector { centimeter, cm }

// There's 50 cm of this cloth behind a dish at (-20, 0), when it's pulled to the right.
const runner = Cloth { outline: box(-70, -20, 0, 20) }

fn after_pull(kind: Kind, start: Vector, cloth: Cloth, speed: Speed) -> Dish {
  yank = Yank(cloth, Pull { bearing: 90, speed })
  var dish = Dish(kind, start)
  for tick in 0..3 * ticks_per_second { dish = dish.advanced(yank, tick) }
  dish
}

fn centimeters_moved(kind: Kind, cloth: Cloth, speed: Speed) -> F64 {
  F64(after_pull(kind, cm(-20, 0), cloth, speed).position.x) / F64(centimeter) + 20.0
}

// The same distance by school mechanics, in meters until the end.
fn textbook_centimeters(grip: F64, wood_grip: F64, speed: F64) -> F64 {
  pickup = grip * 9.81
  seconds = (speed - (speed * speed - 2.0 * pickup * 0.5).sqrt()) / pickup
  top_speed = pickup * seconds
  100.0 * (top_speed * seconds / 2.0 + top_speed * top_speed / (2.0 * wood_grip * 9.81))
}

test "a dish is dragged and then skids as far as the textbook says" {
  for speed in 200..=450 by 25 {
    meters = F64(speed) / 100.0
    expect centimeters_moved(:plate, runner, speed)
      .is_near(textbook_centimeters(0.26, 0.19, meters), 0.6)
    expect centimeters_moved(:cup, runner, speed)
      .is_near(textbook_centimeters(0.31, 0.23, meters), 0.9)
  }
}

test "a hole behind a dish shortens its trip, and one in front or to the side doesn't" {
  whole = centimeters_moved(:plate, runner, 200)
  behind = Cloth { ..runner, holes: [box(-60, -5, -35, 5)] }
  elsewhere = Cloth { ..runner, holes: [box(-15, -5, -5, 5), box(-60, 5, -35, 15)] }
  expect centimeters_moved(:plate, behind, 200) < whole / 2.0
  expect centimeters_moved(:plate, elsewhere, 200) == whole
}

test "a dish that the cloth never passes under stays where it is" (kind: Kind, speed: Speed) {
  expect after_pull(kind, cm(-20, 30), runner, speed) == Dish(kind, cm(-20, 30))
}

test "a dish in a hole waits until cloth reaches it" {
  yank = Yank(Cloth { ..runner, holes: [box(-40, -5, -10, 5)] }, Pull { bearing: 90, speed: 200 })
  var dish = Dish(:cup, cm(-20, 0))
  for tick in 0..=50 { dish = dish.advanced(yank, tick) }
  expect dish.position == cm(-20, 0)
  expect dish.advanced(yank, 51).velocity.x > 0
}

test "a slow pull carries a dish off the table" {
  dish = after_pull(:teapot, cm(-20, 0), runner, 150)
  expect dish.fell_at is not none and not dish.is_upright() and dish.is_still()
}

test "a slow pull topples a fruit stand, and a quick one only rocks it" {
  expect after_pull(:stand, cm(-20, 0), runner, 180).toppled_at is not none

  spared = after_pull(:stand, cm(-20, 0), runner, 300)
  expect spared.is_upright() and spared.is_still()
}

// This meets the conditions of a_long_drag_topples, on a cloth that's too long to run out.
test "half a second of dragging topples the three tall dishes, and a quarter topples none" {
  kind = each(Kind.all)
  yank = Yank(Cloth { outline: box(-400, -20, 0, 20) }, Pull { bearing: 90, speed: 450 })
  var dish = Dish(kind, cm(-70, 0))
  for tick in 0..250 {
    expect yank.covers(dish.position, tick) and dish.velocity != yank.velocity
    if tick == 125 { expect dish.is_upright() }
    dish = dish.advanced(yank, tick)
  }

  expect dish.fell_at is none
  expect (dish.toppled_at is not none) == (kind is :glass | :candlestick | :stand)
}
