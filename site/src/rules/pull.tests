import ./cloth { box, disc }
import ./vector { cm }

test "bearings go clockwise from the far side of the table" {
  ways = [0, 90, 180, 270].map(bearing => Pull { bearing, speed: 200 }.along(centimeter))
  expect ways == [cm(0, -1), cm(1, 0), cm(0, 1), cm(-1, 0)]
}

test "turning wraps around, and speed stops at its limits" {
  pull = Pull { bearing: 358, speed: 440 }
  expect pull.adjusted(turn: 5, faster: 20) == Pull { bearing: 3, speed: 450 }
  expect pull.adjusted(turn: -360, faster: -999) == Pull { bearing: 358, speed: 150 }
}

test "a cloth takes its holes with it" {
  cloth = Cloth { outline: box(-50, -20, 50, 20), holes: [disc(0, 0, 5)] }
  yank = Yank(cloth, Pull { bearing: 90, speed: 200 })

  // After a tenth of a second, it's 20 cm to the right.
  expect yank.covers(cm(0, 0), 50) and not yank.covers(cm(20, 0), 50)
  expect yank.covers(cm(69, 0), 50) and not yank.covers(cm(-31, 0), 50)
}

test "at every bearing, the cloth goes that way at the pull's speed" {
  speed = each(slowest, 301, fastest)
  for bearing in 0..360 {
    velocity = Yank(Cloth { outline: disc(0, 0, 5) }, Pull { bearing, speed }).velocity
    expect (velocity.length() - speed * centimeter).abs() <= 1
    degrees = F64(velocity.x).atan2(F64(-velocity.y)).to_degrees()
    expect degrees.is_near(F64(if bearing > 180 { bearing - 360 } else { bearing }), 0.001)
  }
}
