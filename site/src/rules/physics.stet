// What the moving parts of the rules have in common.
import ./vector { Vector, cm }

part proofs/physics

pub const ticks_per_second = 500

// In millimeters a second, each second.
pub const gravity = 9810

// The table's top reaches this far from its middle.
pub const table_corner = cm(80, 50)

pub spec fn is_over_table(point: Vector) -> Bool {
  -800_000 <= point.x <= 800_000 and -500_000 <= point.y <= 500_000
}

pub fn is_on_table(point: Vector) -> Bool {
  claim result == is_over_table(point)

  point.x.abs() <= table_corner.x and point.y.abs() <= table_corner.y
}

// A velocity after one tick of rubbing on a surface, where `friction` is a percentage of the
// weight.
pub fn rubbed(velocity: Vector, surface: Vector, friction: Int) -> Vector {
  proved require friction >= 1

  // Friction brings a thing closer to the surface's velocity, and never past it.
  claim is_between(result.x, velocity.x, surface.x) and is_between(result.y, velocity.y, surface.y)
  claim if velocity != surface { result != velocity }

  // Each 1% of the weight is worth 196 micrometers a second in a tick. The change is at least that
  // until the slipping stops, and no more than that along either side of the table.
  spec across = result.x - velocity.x
  spec down = result.y - velocity.y
  claim across.abs() <= 196 * friction and down.abs() <= 196 * friction
  claim result == surface or across * across + down * down >= 196 * friction * 196 * friction

  slip = velocity.minus(surface)
  slip_speed = slip.length()
  slowing = friction * (gravity * 10 / ticks_per_second)
  if slip_speed <= slowing { return surface }
  proof loses_its_share(slip.x, slip_speed, slowing)
  proof loses_its_share(slip.y, slip_speed, slowing)
  spec left = slip.scaled(slip_speed - slowing, slip_speed)
  proof shares_add_up(slip.x, slip.y, slip.x - left.x, slip.y - left.y, slip_speed, slowing)
  surface.plus(slip.scaled(slip_speed - slowing, slip_speed))
}

pub spec fn is_between(number: Int, one: Int, other: Int) -> Bool {
  one <= number <= other or other <= number <= one
}
