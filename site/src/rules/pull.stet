// The player's one decision, and what it does to the cloth.
import json { Json }
import ./cloth { Cloth }
import ./physics { ticks_per_second }
import ./vector { Vector, centimeter }

// Speeds are in centimeters a second.
pub const slowest = 150
pub const fastest = 450

pub type Speed = Int where slowest <= it <= fastest

// Degrees on a compass, where 0 is away from the player and 90 is to the right.
pub type Bearing = Int where 0 <= it < 360

pub data Pull { bearing: Bearing, speed: Speed }
Pull is Json

// A vector that points along the pull.
pub fn Pull.along(self, length: Int) -> Vector {
  angle = F64(@bearing).to_radians()
  Vector { x: rounded(angle.sin() * F64(length)), y: rounded(-angle.cos() * F64(length)) }
}

fn rounded(number: F64) -> Int {
  number.round().to_int() else panic("a length is out of range")
}

// Turns by some degrees and speeds up by some centimeters a second, as far as the waiter can.
pub fn Pull.adjusted(self, turn: Int = 0, faster: Int = 0) -> Pull {
  Pull {
    bearing: (@bearing + turn).floor_mod(360),
    speed: (@speed + faster).clamp(slowest, fastest),
  }
}

// The angle between two pulls, the shorter way round.
pub fn Pull.degrees_from(self, other: Pull) -> Int {
  apart = (@bearing - other.bearing).abs()
  min(apart, 360 - apart)
}

// A cloth that's being pulled. It moves at a steady velocity from the first tick.
pub data Yank { cloth: Cloth, velocity: Vector }

pub fn Yank.new(cloth: Cloth, pull: Pull) -> Yank {
  claim result.cloth == cloth

  Yank { cloth, velocity: pull.along(pull.speed * centimeter) }
}

pub fn Yank.offset(self, tick: Int) -> Vector { @velocity.scaled(tick, ticks_per_second) }

pub fn Yank.covers(self, point: Vector, tick: Int) -> Bool {
  // The cloth, holes and all, has moved by its velocity times the time.
  claim every laid: Vector {
    if point.x == laid.x + @velocity.x * tick / 500
        and point.y == laid.y + @velocity.y * tick / 500 {
      result == @cloth.covers(laid)
    }
  }

  @cloth.covers(point.minus(@offset(tick)))
}
