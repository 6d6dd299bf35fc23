// The rules count in whole micrometers, so that a pull ends the same way in every browser.

pub const centimeter = 10_000

// A position, measured from the middle of the table, or a velocity. y points toward the player.
pub data Vector { x: Int = 0, y: Int = 0 }

pub const zero = Vector {}

pub fn cm(x: Int, y: Int) -> Vector { Vector { x: x * centimeter, y: y * centimeter } }

pub fn Vector.plus(self, other: Vector) -> Vector { Vector { x: @x + other.x, y: @y + other.y } }
pub fn Vector.minus(self, other: Vector) -> Vector { Vector { x: @x - other.x, y: @y - other.y } }
pub fn Vector.dot(self, other: Vector) -> Int { @x * other.x + @y * other.y }
pub fn Vector.length(self) -> Int { @dot(self).isqrt() }

// Multiplies by a fraction, and rounds toward zero.
pub fn Vector.scaled(self, numerator: Int, denominator: Int) -> Vector {
  require denominator > 0

  Vector { x: @x * numerator / denominator, y: @y * numerator / denominator }
}

pub fn Vector.is_within(self, distance: Int, other: Vector) -> Bool {
  gap = @minus(other)
  gap.dot(gap) <= distance * distance
}

expect cm(3, -4).length() == 5 * centimeter
expect cm(3, 4).is_within(5 * centimeter, zero) and not cm(3, 4).is_within(49_999, zero)
expect Vector { x: 7, y: -7 }.scaled(1, 2) == Vector { x: 3, y: -3 }
