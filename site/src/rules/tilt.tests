const stand = Build { height: 300, base: 90, grip: 34 }

// How many ticks of dragging it takes to topple a dish, or none if five seconds won't.
fn ticks_to_topple(build: Build) -> Int? {
  var tilt = untilted
  for tick in 1..=5 * ticks_per_second {
    tilt = tilt.rocked(build, -build.grip)
    if tilt.is_past_saving(build) { return tick }
  }

  none
}

test "a long drag topples just the dishes that grip more than their base can bear" (build: Build) {
  expect (ticks_to_topple(build) is not none) == (build.grip * build.height > 100 * build.base)
}

test "a dish that's exactly on the limit doesn't topple" {
  expect ticks_to_topple(Build { ..stand, grip: 30 }) is none
  expect ticks_to_topple(Build { ..stand, grip: 31 }) is not none
}

test "a fruit stand topples when the textbook says" {
  // The angle is (0.34 - 0.3) × (cosh 7.0t - 1), which reaches 0.3 after 0.404 seconds.
  expect ticks_to_topple(stand) is some(200..=204)
}

test "a narrower base, or more grip, topples it sooner, and a lower one doesn't topple" {
  expect ticks_to_topple(Build { ..stand, base: 70 }) is some(100..=150)
  expect ticks_to_topple(Build { ..stand, grip: 50 }) is some(100..=150)
  expect ticks_to_topple(Build { ..stand, height: 250 }) is none
}

test "after a short drag it leans back, rocks both ways and settles" {
  var tilt = untilted
  for _ in 0..100 { tilt = tilt.rocked(stand, -stand.grip) }
  expect tilt.angle < 0

  var has_leaned_forward = false
  for _ in 0..2 * ticks_per_second {
    tilt = tilt.rocked(stand, 0)
    expect not tilt.is_past_saving(stand)
    if tilt.angle > 0 { has_leaned_forward = true }
  }

  expect has_leaned_forward and tilt == untilted
}

test "a dish goes over forward just as it does backward" (build: Build, shoves: List<(i8, u8)>) {
  var tilt = untilted, mirrored = untilted
  for (braking, ticks) in shoves {
    for _ in 0..ticks {
      if tilt.is_past_saving(build) { return }
      tilt = tilt.rocked(build, braking)
      mirrored = mirrored.rocked(build, -Int(braking))
      expect mirrored == Tilt { angle: -tilt.angle, spin: -tilt.spin }
      expect mirrored.is_past_saving(build) == tilt.is_past_saving(build)
    }
  }
}
