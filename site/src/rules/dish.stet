// One dish on its way across the table.
import ./crockery { Build, Kind }
import ./physics { is_between, is_on_table, is_over_table, rubbed, ticks_per_second }
import ./pull { Yank }
import ./tilt { Tilt, after_drag, untilted }
import ./vector { Vector, zero }

part proofs/dish

pub type Dish {
  pub readonly kind: Kind,
  pub readonly position: Vector,
  pub readonly velocity: Vector = zero,
  // The way that it last moved while upright, which is the line that it leans along.
  pub readonly heading: Vector = zero,
  pub readonly tilt: Tilt = untilted,
  // The ticks at which it came to grief, if it has.
  pub readonly toppled_at: Int? = none,
  pub readonly fell_at: Int? = none,
}
  // A dish has toppled exactly when it has leaned too far for its height and base.
  claim (@toppled_at is not none) == (@tilt.angle.abs() * @kind.height >= @kind.base * 1_000_000)
  // Nothing can so much as rock a dish whose base is wide enough for its height and grip.
  claim if @kind.grip * @kind.height <= 100 * @kind.base {
    @tilt == untilted and @toppled_at is none
  }

pub fn Dish.new(kind: Kind, position: Vector) -> Dish { Dish { kind, position } }

pub fn Dish.is_upright(self) -> Bool { @toppled_at is none and @fell_at is none }

pub fn Dish.is_still(self) -> Bool {
  @fell_at is not none or (@velocity == zero and (@tilt == untilted or @toppled_at is not none))
}

pub fn Dish.stands_on(self, yank: Yank, tick: Int) -> Bool {
  claim result == (@toppled_at is none and @fell_at is none and yank.covers(@position, tick))

  @is_upright() and yank.covers(@position, tick)
}

// The dish one tick later.
pub fn Dish.advanced(self, yank: Yank, tick: Int) -> Dish {
  // Off the cloth, it does just what it would if there were no cloth and no pull.
  claim if not @stands_on(yank, tick) { result == @skidded(tick) }

  // So it gains no speed there, and if it has stopped then it stays put.
  claim if not @stands_on(yank, tick) { is_closer(result.velocity, @velocity, zero) }
  claim if not @stands_on(yank, tick) and @velocity == zero { result.position == @position }

  // On the cloth, it's dragged toward the cloth's velocity until it has caught up.
  claim if @stands_on(yank, tick) {
    is_closer(result.velocity, @velocity, yank.velocity)
      and (result.velocity != @velocity or @velocity == yank.velocity)
  }

  // It rubs on cloth with all of its grip, and on wood with three quarters.
  spec friction = if @stands_on(yank, tick) { @kind.grip } else { @kind.grip * 3 / 4 }
  spec surface = if @stands_on(yank, tick) { yank.velocity } else { zero }
  claim if @fell_at is none { result.velocity == rubbed(@velocity, surface, friction) }

  // It goes only where that velocity takes it, and falls just when its middle leaves the table.
  claim if @fell_at is none {
    result.position.x == @position.x + result.velocity.x / 500
      and result.position.y == @position.y + result.velocity.y / 500
      and (result.fell_at is none) == is_over_table(result.position)
  } else {
    result == self
  }

  // Its tilt follows from its height and base, and from all of that friction.
  spec build = Build { height: @kind.height, base: @kind.base, grip: @kind.grip }
  claim if @is_upright() {
    result.tilt == @tilt.rocked(build, braking_between(self, result, friction))
  } else {
    result.tilt == @tilt
  }

  // It leans along the way that it's moving, or last moved.
  claim if @is_upright() {
    result.heading == if result.velocity == zero { @heading } else { result.velocity }
  }

  // The cloth throws it backward with its whole grip, for as long as it's being picked up.
  claim if @stands_on(yank, tick) and is_catching_up(self, yank) {
    result.tilt == @tilt.rocked(build, -@kind.grip)
  }

  // Only the cloth can start it rocking, however fast it skids on the wood.
  claim if not @stands_on(yank, tick) and @tilt == untilted { result.tilt == untilted }

  // It stays the same kind of dish, and never gets back up.
  claim result.kind == @kind and (@is_upright() or not result.is_upright())

  if @stands_on(yank, tick) { @slid(yank.velocity, @kind.grip, tick) } else { @skidded(tick) }
}

spec fn is_closer(velocity: Vector, before: Vector, surface: Vector) -> Bool {
  is_between(velocity.x, before.x, surface.x) and is_between(velocity.y, before.y, surface.y)
}

// Friction brakes a dish if it slows it along the way that it's heading, and otherwise drives it.
spec fn braking_between(before: Dish, after: Dish, friction: Int) -> Int {
  way = if after.velocity == zero { before.heading } else { after.velocity }
  (lost_x, lost_y) = (before.velocity.x - after.velocity.x, before.velocity.y - after.velocity.y)
  slowing = lost_x * way.x + lost_y * way.y
  if slowing > 0 { friction } else if slowing < 0 { -friction } else { 0 }
}

// Whether it's somewhere between a standstill and the cloth's velocity, and not there yet.
spec fn is_catching_up(dish: Dish, yank: Yank) -> Bool {
  is_closer(dish.velocity, zero, yank.velocity) and dish.velocity != yank.velocity
}

// A dish whose grip is more than its base can bear is down within half a second, if it starts from
// rest and cloth slides under it for that long. `path` has the dish at each tick from `start` on.
pub proof fn a_long_drag_topples(path: [Dish], yank: Yank, start: Size) {
  require path.size == 251 and path[0].is_upright() and path[0].is_still()
  require path[0].kind.grip * path[0].kind.height > 100 * path[0].kind.base
  require is_dragged(path, yank, start, 250)
  claim not path[250].is_upright()

  leans_back(path, yank, start, 250)
  prove path[0].kind is :glass | :candlestick | :stand
  prove after_drag(Kind.glass.build(), 250).is_past_saving(Kind.glass.build())
  prove after_drag(Kind.candlestick.build(), 250).is_past_saving(Kind.candlestick.build())
  prove after_drag(Kind.stand.build(), 250).is_past_saving(Kind.stand.build())
}

spec fn is_dragged(path: [Dish], yank: Yank, start: Size, ticks: Size) -> Bool {
  require ticks < path.size

  every i in 0..ticks {
    path[i].advanced(yank, start + i) returns _
      and path[i + 1] == path[i].advanced(yank, start + i)
      and (not path[i].is_upright() or yank.covers(path[i].position, start + i))
      and path[i].velocity != yank.velocity
  }
}

// Polished wood has three quarters of the cloth's grip.
fn Dish.skidded(self, tick: Int) -> Dish {
  if @fell_at is none { @slid(zero, @kind.grip * 3 / 4, tick) } else { self }
}

fn Dish.slid(self, surface: Vector, friction: Int, tick: Int) -> Dish {
  proved require 1 <= friction <= @kind.grip

  velocity = rubbed(@velocity, surface, friction)
  position = @position.plus(velocity.scaled(1, ticks_per_second))
  fell_at = if is_on_table(position) { @fell_at } else { some(tick) }
  if @toppled_at is not none { return Dish { ..self, position, velocity, fell_at } }

  heading = if velocity == zero { @heading } else { velocity }
  braking = @velocity.minus(velocity).dot(heading).sign() * friction
  tilt = @tilt.rocked(@kind.build(), braking)
  toppled_at = if tilt.is_past_saving(@kind.build()) { some(tick) } else { none }
  Dish { kind: @kind, position, velocity, heading, tilt, toppled_at, fell_at }
}

// The square of the distance between two dishes' middles.
pub spec fn squared_gap(one: Dish, other: Dish) -> Int {
  (across, down) = (one.position.x - other.position.x, one.position.y - other.position.y)
  across * across + down * down
}

// Two dishes on the table touch when their middles are no further apart than half their widths.
pub spec fn are_touching(one: Dish, other: Dish) -> Bool {
  claim if result { 1 <= squared_gap(one, other) <= 500_000 * 500_000 }

  reach = (one.kind.width + other.kind.width) * 1000 / 2
  one.fell_at is none and other.fell_at is none and 0 < squared_gap(one, other) <= reach * reach
}

pub fn Dish.touches(self, other: Dish) -> Bool {
  claim result == are_touching(self, other)

  @fell_at is none
    and other.fell_at is none
    and @position != other.position
    and @position.is_within(@kind.radius() + other.kind.radius(), other.position)
}

// A knock changes where a dish is going, but can't topple it.
pub fn Dish.knocked(self, change: Vector) -> Dish {
  Dish { ..self, velocity: @velocity.plus(change) }
}
