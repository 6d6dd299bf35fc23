import ./cloth { Cloth, box }
import ./crockery { Kind }
import ./pull { Pull }
import ./vector { cm }

const runner = Cloth { outline: box(-70, -5, 0, 5) }
const to_the_right = Yank(runner, Pull { bearing: 90, speed: 180 })

test "a dish on bare wood is knocked aside by one on the cloth, which glances the other way" {
  after = outcome([Dish(:plate, cm(-20, 0)), Dish(:plate, cm(15, 12))], to_the_right)
  expect after[1].position.x > 20 * centimeter and after[1].position.y > 15 * centimeter
  expect after[0].position.y < 0
}

test "dishes that pass each other don't affect each other" {
  (mover, bystander) = (Dish(:plate, cm(-20, 0)), Dish(:plate, cm(15, 22)))
  expect outcome([mover, bystander], to_the_right) == outcome([mover], to_the_right) + [bystander]
}

test "a knock is equal and opposite, and dishes that are parting feel none" {
  dish = Dish(:cup, zero).knocked(cm(100, 0))
  ahead = Dish(:cup, cm(12, 0))
  expect knocks_on(dish, [ahead]) == cm(-85, 0) and knocks_on(ahead, [dish]) == cm(85, 0)
  expect knocks_on(dish, [Dish(:cup, cm(-12, 0))]) == zero
}

test "a glancing knock acts along the line between the middles, and two knocks add up" {
  // Each striker closes at 3/5 of 1 m/s, and 85% of that is 51 cm/s along a 3-4-5 slope.
  dish = Dish(:cup, zero)
  (near, far) = (Dish(:cup, cm(-6, 8)), Dish(:cup, cm(-6, -8)))
  expect knocks_on(dish, [near.knocked(cm(100, 0))]) == Vector { x: 306_000, y: -408_000 }
  expect knocks_on(dish, [near.knocked(cm(100, 0)), far.knocked(cm(100, 0))])
    == Vector { x: 612_000 }
}

test "a dish on bare wood isn't moved by one that it touches, while the cloth takes that away" {
  (dragged, bystander) = (Dish(:plate, cm(-20, 0)), Dish(:plate, cm(-32, 16)))
  expect dragged.touches(bystander)
  expect outcome([dragged, bystander], to_the_right)
    == outcome([dragged], to_the_right) + [bystander]
}

// Six dishes in two rows, on a cloth that covers the table.
fn crowd(kinds: [Kind; 6]) -> List<Dish> {
  List.filled_by(6, i => Dish(kinds[i], cm(i % 3 * 22 - 22, i / 3 * 22 - 11)))
}

const full_cloth = Cloth { outline: box(-80, -50, 80, 50) }

fn overlap(dish: Dish, other: Dish) -> Int {
  if not dish.touches(other) { return 0 }
  dish.kind.radius() + other.kind.radius() - dish.position.minus(other.position).length()
}

test "dishes never sink into each other, and come to rest in time" (kinds: [Kind; 6], pull: Pull) {
  scenes = film(crowd(kinds), Yank(full_cloth, pull))
  expect scenes.size < tick_limit and scenes[scenes.size - 1].dishes.all(dish => dish.is_still())
  for scene in scenes {
    expect scene.dishes.all(dish => scene.dishes.all(other => overlap(dish, other) < centimeter))
  }
}

test "the order in which the dishes are listed makes no difference" (kinds: [Kind; 6], pull: Pull) {
  yank = Yank(full_cloth, pull)
  expect outcome(crowd(kinds).reversed(), yank) == outcome(crowd(kinds), yank).reversed()
}

test "a pull goes on until a dish that drops off the table has had time to land" {
  scenes = film([Dish(:teapot, cm(-5, 0))], to_the_right)
  fell_at = scenes[scenes.size - 1].dishes[0].fell_at else panic("the teapot should fall")
  expect scenes.size > fell_at + ticks_per_second / 2
}

test "with no dishes, a pull ends at the first tick that the cloth is over two meters away" {
  // At 2 m/s it has gone just two meters at tick 500.
  expect film([], Yank(runner, Pull { bearing: 90, speed: 200 })).size == 502
}

test "a pull ends after six seconds, even if the cloth never leaves" {
  expect film([Dish(:plate, cm(-20, 0))], Yank { cloth: runner, velocity: zero }).size == 3001
}
