// A whole table of dishes, from the start of a pull until everything has stopped.
import ./dish { Dish }
import ./physics { ticks_per_second }
import ./pull { Yank }
import ./vector { Vector, centimeter, zero }

// This is longer than the table's diagonal, so a cloth that has gone this far is clear of it.
pub const cloth_travel = 200 * centimeter

// Nothing is expected to move for this long. The limit is there so that a pull always ends.
const last_tick = 6 * ticks_per_second

// Two dishes that collide each change speed by this percentage of the speed at which they closed.
const knock_percent = 85

pub data Scene { dishes: List<Dish>, tick: Int = 0 }

// The scene one tick later.
pub fn Scene.advanced(self, yank: Yank) -> Scene {
  // Nothing acts on a dish but what's under it, and any dish that it touches.
  spec alone = @dishes.map(dish => dish.advanced(yank, @tick))
  claim result.dishes.size == @dishes.size and result.tick == @tick + 1
  claim every i, dish in alone {
    if not alone.any(other => dish.touches(other)) { result.dishes[i] == dish }
  }

  // Even then, a knock changes only its velocity.
  claim every i, dish in alone {
    result.dishes[i].kind == dish.kind
      and result.dishes[i].position == dish.position
      and result.dishes[i].tilt == dish.tilt
      and result.dishes[i].is_upright() == dish.is_upright()
  }

  moved = @dishes.map(dish => dish.advanced(yank, @tick))
  Scene { dishes: moved.map(dish => dish.knocked(knocks_on(dish, moved))), tick: @tick + 1 }
}

// The change in a dish's velocity from all that run into it. They count as equally heavy.
pub fn knocks_on(dish: Dish, dishes: [Dish]) -> Vector {
  claim if not dishes.any(other => dish.touches(other)) { result == zero }

  var total = zero
  for other in dishes {
    if dish.touches(other) { total = total.plus(knock(dish, other)) }
  }

  total
}

fn knock(dish: Dish, other: Dish) -> Vector {
  away = dish.position.minus(other.position)
  distance = away.length()
  closing_speed = other.velocity.minus(dish.velocity).dot(away) / distance
  if closing_speed > 0 { away.scaled(closing_speed * knock_percent / 100, distance) } else { zero }
}

// Whether every dish has stopped, and any that has toppled or fallen has had time to land.
pub fn Scene.is_calm(self) -> Bool {
  landed_by = @tick - ticks_per_second / 2
  @dishes.all(
    dish => dish.is_still()
      and (dish.is_upright() or max(dish.toppled_at else 0, dish.fell_at else 0) < landed_by)
  )
}

fn Scene.is_over(self, yank: Yank) -> Bool {
  is_cloth_gone = not yank.offset(@tick).is_within(cloth_travel, zero)
  @tick >= last_tick or (is_cloth_gone and @is_calm())
}

// Every scene of a pull, in order. A scene's place in the list is its tick.
pub fn film(dishes: [Dish], yank: Yank) -> List<Scene> {
  claim result.size >= 1 and result[0] == Scene { dishes }
  claim every tick in 1..result.size { result[tick] == result[tick - 1].advanced(yank) }

  var scenes: List<Scene> = [Scene { dishes }]
  loop {
    latest = scenes[scenes.size - 1]
    if latest.is_over(yank) { return scenes }
    scenes.push(latest.advanced(yank))
  }
}

// The dishes as a pull leaves them.
pub fn outcome(dishes: [Dish], yank: Yank) -> List<Dish> {
  scenes = film(dishes, yank)
  scenes[scenes.size - 1].dishes
}
