import ./physics { ticks_per_second }
import ./scene { film }

test "each of the first surprises has a fair number of dishes, and a pull that sets it" {
  set_time_limit(120s)
  for number in 1..=40 {
    level = surprise(number)
    expect 4 <= level.dishes.size <= 6 and level.is_mislaid()
    expect Set.of(level.dishes.map(dish => dish.kind)).size * 2 >= level.dishes.size
    expect level.is_set_by(level.solution, [])
      and level.is_set_by(level.solution.adjusted(turn: 1, faster: 3), [])
  }
}

test "a surprise depends on its number alone" {
  expect surprise(7) == surprise(7) and surprise(7).dishes != surprise(8).dishes
}

test "at a surprise, pulls from all round come to rest with seconds to spare" {
  level = surprise(each(1..=5))
  for bearing in 0..360 by 15 {
    for speed in [150, 220, 450] {
      scenes = film(level.dishes, Yank(level.cloth, Pull { bearing, speed }))
      expect scenes.size < 4 * ticks_per_second
    }
  }
}
