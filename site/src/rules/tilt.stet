// How a dish rocks and topples. It's Housner's rocking block, for small angles, and it knows
// nothing of a dish but its height, its base and the friction on it.
import ./crockery { Build }
import ./physics { gravity, ticks_per_second }

// Angles are in millionths of a radian.
pub const radian = 1_000_000

// A dish keeps this percentage of its spin when its foot slaps back down.
const bounce = 30

// Below this spin, it stays down.
const least_spin = radian / 20

// A positive angle leans the way that the dish is moving. `spin` is the angle's change in a second.
pub data Tilt { angle: Int = 0, spin: Int = 0 }

pub const untilted = Tilt {}

// A dish is lost once the middle of its height has passed over the edge of its base.
pub fn Tilt.is_past_saving(self, build: Build) -> Bool {
  @angle.abs() * build.height >= build.base * radian
}

// The tilt one tick later. `braking` is the friction on the dish, as a percentage of its weight.
// It's positive when it slows the foot, which throws the top forward.
pub fn Tilt.rocked(self, build: Build, braking: Int) -> Tilt {
  claim if self == untilted and braking.abs() <= build.grip and not build.can_rock() {
    result == untilted
  }

  claim if self == untilted and braking == 0 { result == untilted }

  // Any other dish that's thrown backward by all of its grip goes over faster and faster.
  spec is_top_heavy = build.grip * build.height > 100 * build.base
  claim if is_top_heavy and braking == -build.grip and @angle <= 0 and @spin <= 0 {
    result.spin < @spin and result.angle <= @angle
  }

  if self == untilted and braking.abs() * build.height <= 100 * build.base { return untilted }

  // The dish pivots on one edge of its base, and its weight pulls it back from that side.
  side = if @angle != 0 {
    @angle.sign()
  } else if @spin != 0 {
    @spin.sign()
  } else {
    braking.sign()
  }

  torque = braking * radian / 100 + @angle - side * build.base * radian / build.height
  spin = @spin + torque * 3 * gravity / (2 * build.height * ticks_per_second)
  angle = @angle + spin / ticks_per_second
  if angle * side >= 0 { Tilt { angle, spin } } else { landed(spin) }
}

fn landed(spin: Int) -> Tilt {
  if spin.abs() < least_spin { untilted } else { Tilt { spin: spin * bounce / 100 } }
}

// The tilt of a dish that starts out untilted, and is thrown backward by all of its grip at each
// tick.
pub spec fn after_drag(build: Build, ticks: Int) -> Tilt {
  if ticks <= 0 { untilted } else { after_drag(build, ticks - 1).rocked(build, -build.grip) }
}
