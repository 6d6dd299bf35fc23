// How a drag across the table stands for a pull.
import ./draw/camera { Point }
import ./draw/guides { heading }
import ./rules/pull { Pull, fastest, slowest }

// A drag of fewer centimeters than this is no pull at all, so coming back to the start calls it
// off.
const slack = 6.0

// Each further centimeter adds this much speed.
const speed_per_cm = 5.0

pub fn pull_for(stretch: Point) -> Pull? {
  if stretch.length() < slack { return none }
  degrees = stretch.x.atan2(-stretch.y).to_degrees().round().to_int_clamped(-180, 180)
  speed = F64(slowest) + (stretch.length() - slack) * speed_per_cm
  Pull { bearing: degrees.floor_mod(360), speed: speed.round().to_int_clamped(slowest, fastest) }
}

pub fn stretch_for(pull: Pull) -> Point {
  heading(pull) * (slack + F64(pull.speed - slowest) / speed_per_cm)
}

expect pull_for(Point { x: 3.0, y: 4.0 }) is none
expect pull_for(Point { x: -26.0 }) == Pull { bearing: 270, speed: 250 }
expect pull_for(Point { x: -0.1, y: -500.0 }) == Pull { bearing: 0, speed: 450 }

test "the arrow for a pull is the drag that makes it" (pull: Pull) {
  // The slowest pull is on the very edge of the slack, so this goes a hair further.
  expect pull_for(stretch_for(pull) * 1.0005) == pull
}
