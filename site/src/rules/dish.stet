// One dish on its way across the table.
import ./crockery { Kind }
import ./physics { is_between, is_on_table, rubbed, ticks_per_second }
import ./pull { Yank }
import ./tilt { Tilt, level }
import ./vector { Vector, zero }

pub type Dish {
  pub readonly kind: Kind,
  pub readonly position: Vector,
  pub readonly velocity: Vector = zero,
  // The way that it last moved while upright, which is the line that it leans along.
  pub readonly heading: Vector = zero,
  pub readonly tilt: Tilt = level,
  // The ticks at which it came to grief, if it has.
  pub readonly toppled_at: Int? = none,
  pub readonly fell_at: Int? = none,
}
  // A dish has toppled exactly when it has leaned too far for its height and base.
  claim (@toppled_at is not none) == (@tilt.angle.abs() * @kind.height >= @kind.base * 1_000_000)
  // Nothing can so much as rock a dish whose base is wide enough for its height and grip.
  claim if @kind.grip * @kind.height <= 100 * @kind.base { @tilt == level and @toppled_at is none }

pub fn Dish.new(kind: Kind, position: Vector) -> Dish { Dish { kind, position } }

pub fn Dish.is_upright(self) -> Bool { @toppled_at is none and @fell_at is none }

pub fn Dish.is_still(self) -> Bool {
  @fell_at is not none or (@velocity == zero and (@tilt == level or @toppled_at is not none))
}

pub fn Dish.stands_on(self, yank: Yank, tick: Int) -> Bool {
  claim result == (@toppled_at is none and @fell_at is none and yank.covers(@position, tick))

  @is_upright() and yank.covers(@position, tick)
}

// The dish one tick later.
pub fn Dish.advanced(self, yank: Yank, tick: Int) -> Dish {
  // Off the cloth, it does just what it would if there were no cloth and no pull.
  claim if not @stands_on(yank, tick) { result == @skidded(tick) }

  // So it gains no speed there, and if it has stopped then it stays put.
  claim if not @stands_on(yank, tick) { is_closer(result.velocity, @velocity, zero) }
  claim if not @stands_on(yank, tick) and @velocity == zero { result.position == @position }

  // On the cloth, it's dragged toward the cloth's velocity until it has caught up.
  claim if @stands_on(yank, tick) {
    is_closer(result.velocity, @velocity, yank.velocity)
      and (result.velocity != @velocity or @velocity == yank.velocity)
  }

  // Its tilt follows from its height and base, and from friction that's no more than its grip.
  claim if @is_upright() {
    any braking in -@kind.grip..=@kind.grip { result.tilt == @tilt.rocked(@kind.build(), braking) }
  }

  // So a dish that's left standing quietly on the wood never falls over.
  claim if not @stands_on(yank, tick) and @velocity == zero and @tilt == level {
    result.tilt == level
  }

  // It stays the same kind of dish, and never gets back up.
  claim result.kind == @kind and (@is_upright() or not result.is_upright())

  if @stands_on(yank, tick) { @slid(yank.velocity, @kind.grip, tick) } else { @skidded(tick) }
}

spec fn is_closer(velocity: Vector, before: Vector, surface: Vector) -> Bool {
  is_between(velocity.x, before.x, surface.x) and is_between(velocity.y, before.y, surface.y)
}

// Polished wood has three quarters of the cloth's grip.
fn Dish.skidded(self, tick: Int) -> Dish {
  if @fell_at is none { @slid(zero, @kind.grip * 3 / 4, tick) } else { self }
}

fn Dish.slid(self, surface: Vector, friction: Int, tick: Int) -> Dish {
  proved require 1 <= friction <= @kind.grip

  velocity = rubbed(@velocity, surface, friction)
  position = @position.plus(velocity.scaled(1, ticks_per_second))
  fell_at = if is_on_table(position) { @fell_at } else { some(tick) }
  if @toppled_at is not none { return Dish { ..self, position, velocity, fell_at } }

  heading = if velocity == zero { @heading } else { velocity }
  braking = @velocity.minus(velocity).dot(heading).sign() * friction
  tilt = @tilt.rocked(@kind.build(), braking)
  toppled_at = if tilt.is_past_saving(@kind.build()) { some(tick) } else { none }
  Dish { kind: @kind, position, velocity, heading, tilt, toppled_at, fell_at }
}

pub fn Dish.touches(self, other: Dish) -> Bool {
  @fell_at is none
    and other.fell_at is none
    and @position != other.position
    and @position.is_within(@kind.radius() + other.kind.radius(), other.position)
}

// A knock changes where a dish is going, but can't topple it.
pub fn Dish.knocked(self, change: Vector) -> Dish {
  Dish { ..self, velocity: @velocity.plus(change) }
}
