// A whole table of dishes, from the start of a pull until everything has stopped.
import ./cloth { a_shape_that_fits_stays_on_the_table }
import ./dish { Dish, are_touching, squared_gap }
import ./physics { is_over_table, ticks_per_second }
import ./pull { Yank }
import ./vector { Vector, centimeter, zero }

part proofs/scene

// This is longer than the table's diagonal, so a cloth that has gone this far is clear of it.
pub const cloth_travel = 200 * centimeter

// Nothing is expected to move for this long. The limit is there so that a pull always ends.
const tick_limit = 6 * ticks_per_second

// Two dishes that collide each change speed by this percentage of the speed at which they closed.
const knock_percent = 85

pub data Scene { dishes: List<Dish>, tick: Int = 0 }

// The scene one tick later.
pub fn Scene.advanced(self, yank: Yank) -> Scene {
  // Nothing acts on a dish but what's under it, and any dish that it touches.
  spec alone = @dishes.map(dish => dish.advanced(yank, @tick))
  claim result.dishes.size == @dishes.size and result.tick == @tick + 1
  claim every i, dish in alone {
    if not alone.any(other => dish.touches(other)) { result.dishes[i] == dish }
  }

  // Even then, a knock changes only its velocity.
  claim every i, dish in alone {
    result.dishes[i].kind == dish.kind
      and result.dishes[i].position == dish.position
      and result.dishes[i].tilt == dish.tilt
      and result.dishes[i].is_upright() == dish.is_upright()
      and result.dishes[i].heading == dish.heading
      and result.dishes[i].toppled_at == dish.toppled_at
      and result.dishes[i].fell_at == dish.fell_at
  }

  // That change is the knocks that it takes, and nothing else.
  claim every i, dish in alone {
    result.dishes[i].velocity.x == dish.velocity.x + alone.sum(other => shove(dish, other).x)
      and result.dishes[i].velocity.y == dish.velocity.y + alone.sum(other => shove(dish, other).y)
  }

  // So a dish that's at rest off the cloth stays at rest, until another one runs into it.
  claim every i, dish in @dishes {
    if not dish.stands_on(yank, @tick)
        and dish.velocity == zero
        and not alone.any(other => is_run_into(alone[i], other)) {
      result.dishes[i].position == dish.position and result.dishes[i].velocity == zero
    }
  }

  moved = @dishes.map(dish => dish.advanced(yank, @tick))
  Scene { dishes: moved.map(dish => dish.knocked(knocks_on(dish, moved))), tick: @tick + 1 }
}

// The change in a dish's velocity from all that run into it. They count as equally heavy.
pub fn knocks_on(dish: Dish, dishes: [Dish]) -> Vector {
  claim if not dishes.any(other => dish.touches(other)) { result == zero }
  claim if not dishes.any(other => is_run_into(dish, other)) { result == zero }
  claim result.x == dishes.sum(other => shove(dish, other).x)
  claim result.y == dishes.sum(other => shove(dish, other).y)

  var total = zero
  for at, other in dishes {
    invariant total.x == dishes[..at].sum(earlier => shove(dish, earlier).x)
    invariant total.y == dishes[..at].sum(earlier => shove(dish, earlier).y)

    if dish.touches(other) { total = total.plus(knock(dish, other)) }
  }

  total
}

fn knock(dish: Dish, other: Dish) -> Vector {
  proved require are_touching(dish, other)
  claim result.x == shove(dish, other).x and result.y == shove(dish, other).y

  away = dish.position.minus(other.position)
  distance = away.length()
  closing_speed = other.velocity.minus(dish.velocity).dot(away) / distance
  if closing_speed > 0 { away.scaled(closing_speed * knock_percent / 100, distance) } else { zero }
}

// The rule for a knock is spelled out again, so that it doesn't rest on the code's own helpers.
spec data Shove { x: Int, y: Int }

// A dish is sent straight away from one that runs into it, at 85% of the speed at which they
// closed.
spec fn shove(dish: Dish, other: Dish) -> Shove {
  if not is_run_into(dish, other) { return Shove { x: 0, y: 0 } }
  distance = squared_gap(dish, other).isqrt()
  speed = closing(dish, other) / distance * 85 / 100
  Shove {
    x: (dish.position.x - other.position.x) * speed / distance,
    y: (dish.position.y - other.position.y) * speed / distance,
  }
}

// Dishes that are at rest, parting or keeping pace don't run into each other, even if they touch.
spec fn is_run_into(dish: Dish, other: Dish) -> Bool {
  are_touching(dish, other) and closing(dish, other) > 0
}

// The speed at which two dishes are closing, times the distance between them.
spec fn closing(dish: Dish, other: Dish) -> Int {
  (other.velocity.x - dish.velocity.x) * (dish.position.x - other.position.x)
    + (other.velocity.y - dish.velocity.y) * (dish.position.y - other.position.y)
}

// A knock only passes on motion that the two dishes already have.
pub proof fn a_knock_adds_nothing(dish: Dish, other: Dish) {
  require is_run_into(dish, other)

  spec push = shove(dish, other)

  // What one dish gains, the other loses.
  claim push.x == -shove(other, dish).x and push.y == -shove(other, dish).y

  // A dish is never drawn toward the other, nor sent along or across the table faster than they
  // closed.
  claim push.x * (dish.position.x - other.position.x) >= 0
  claim push.y * (dish.position.y - other.position.y) >= 0
  claim max(push.x.abs(), push.y.abs()) * squared_gap(dish, other).isqrt() <= closing(dish, other)

  prove closing(dish, other) == closing(other, dish)
  prove squared_gap(dish, other) == squared_gap(other, dish)
  distance = squared_gap(dish, other).isqrt()
  is_no_faster(dish.position.x - other.position.x, distance, closing(dish, other))
  is_no_faster(dish.position.y - other.position.y, distance, closing(dish, other))
}

// Whether every dish has stopped, and any that has toppled or fallen has had time to land.
pub fn Scene.is_calm(self) -> Bool {
  landed_by = @tick - ticks_per_second / 2
  @dishes.all(
    dish => dish.is_still()
      and (dish.is_upright() or max(dish.toppled_at else 0, dish.fell_at else 0) < landed_by)
  )
}

fn Scene.is_over(self, yank: Yank) -> Bool {
  claim result == (@tick >= 3000 or has_settled(self, yank))

  is_cloth_gone = not yank.offset(@tick).is_within(cloth_travel, zero)
  @tick >= tick_limit or (is_cloth_gone and @is_calm())
}

// The end of a pull is spelled out again too: the cloth has gone, and every dish is at rest.
pub spec fn has_settled(scene: Scene, yank: Yank) -> Bool {
  has_gone(yank, scene.tick)
    and every dish in scene.dishes { is_at_rest(dish) and has_landed(dish, scene.tick) }
}

// Whether the cloth has gone more than two meters.
spec fn has_gone(yank: Yank, tick: Int) -> Bool {
  (across, down) = (yank.velocity.x * tick / 500, yank.velocity.y * tick / 500)
  across * across + down * down > 2_000_000 * 2_000_000
}

// A dish that's on the floor is at rest, and one that has toppled may still be tilted.
spec fn is_at_rest(dish: Dish) -> Bool {
  is_untilted = dish.tilt.angle == 0 and dish.tilt.spin == 0
  dish.fell_at is not none
    or (dish.velocity == zero and (is_untilted or dish.toppled_at is not none))
}

// Landing takes half a second.
spec fn has_landed(dish: Dish, tick: Int) -> Bool {
  (dish.toppled_at is none and dish.fell_at is none)
    or ((dish.toppled_at else 0) + 250 < tick and (dish.fell_at else 0) + 250 < tick)
}

// Every scene of a pull, in order. A scene's place in the list is its tick.
pub fn film(dishes: [Dish], yank: Yank) -> List<Scene> {
  claim terminates
  claim result.size >= 1 and result[0] == Scene { dishes }
  claim every tick in 1..result.size { result[tick] == result[tick - 1].advanced(yank) }
  claim every tick, scene in result { scene.tick == tick and scene.dishes.size == dishes.size }
  claim every scene in result {
    every i, dish in scene.dishes { dish.kind == dishes[i].kind }
  }

  // It ends as soon as the cloth has gone and the dishes are at rest, or else after six seconds.
  claim result.size <= 3001
  claim result.size == 3001 or has_settled(result[result.size - 1], yank)
  claim every tick in 0..result.size - 1 { not has_settled(result[tick], yank) }

  claim every tick in 1..result.size { result[tick].dishes.all(is_on_table_or_floor) }

  var scenes: List<Scene> = [Scene { dishes }]
  loop {
    decreases tick_limit + 1 - scenes.size

    latest = scenes[scenes.size - 1]
    if latest.is_over(yank) { return scenes }
    scenes.push(latest.advanced(yank))
  }
}

// The dishes as a pull leaves them.
pub fn outcome(dishes: [Dish], yank: Yank) -> List<Dish> {
  // They're the ones in the last scene of the film that the player sees.
  spec shown = film(dishes, yank)
  claim result == shown[shown.size - 1].dishes

  // No dish is added, lost or swapped for another kind, and none is judged while it's moving.
  claim result.size == dishes.size
  claim every i, dish in result { dish.kind == dishes[i].kind }
  claim shown.size == 3001 or every dish in result { is_at_rest(dish) }

  scenes = film(dishes, yank)
  scenes[scenes.size - 1].dishes
}

spec fn is_on_table_or_floor(dish: Dish) -> Bool {
  dish.fell_at is not none or is_over_table(dish.position)
}

// A pull isn't cut short. If a cloth began within the table, then once the scene has settled, the
// next one has the same dishes and is settled too, and so on for ever.
pub proof fn nothing_moves_afterward(scene: Scene, yank: Yank) {
  require yank.cloth.outline.fits_the_table() and scene.tick >= 0
  require has_settled(scene, yank) and scene.dishes.all(is_on_table_or_floor)
  claim if scene.advanced(yank) returns next {
    next.dishes == scene.dishes and has_settled(next, yank)
  }

  stays_gone(yank, scene.tick)
  if scene.advanced(yank) returns next {
    prove every dish in scene.dishes { dish.advanced(yank, scene.tick) == dish } by {
      stays_at_rest(dish, yank, scene.tick)
    }

    prove every i, dish in scene.dishes { next.dishes[i] == dish }
  }
}
