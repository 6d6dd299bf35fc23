// The holes that the player cuts.
import json { Json }
import ./cloth { Cloth, Shape }
import ./vector { Vector, centimeter, cm }

pub const snip_radius = 10 * centimeter

// A snip's middle is on the table, in whole centimeters from the table's middle.
pub type Rightward = Int where -80 <= it <= 80
pub type Nearward = Int where -50 <= it <= 50

pub data Snip { x: Rightward, y: Nearward }
Snip is Json

// This is none for a spot that's off the table.
pub fn snip_at(x: Int, y: Int) -> Snip? { Snip { x: try Rightward.of(x), y: try Nearward.of(y) } }

// Moves it by some centimeters, as far as the table's edge.
pub fn Snip.moved(self, right: Int, nearer: Int) -> Snip {
  Snip { x: (@x + right).clamp(-80, 80), y: (@y + nearer).clamp(-50, 50) }
}

pub fn Snip.middle(self) -> Vector { cm(@x, @y) }

fn Snip.hole(self) -> Shape { :disc(@middle(), snip_radius) }

// The cloth that's left once these have been cut out of it.
pub fn snipped(cloth: Cloth, snips: [Snip]) -> Cloth {
  claim result.outline == cloth.outline
  claim if snips.is_empty() { result == cloth }

  Cloth { ..cloth, holes: cloth.holes + snips.map(snip => snip.hole()) }
}

// A snip takes away just the cloth within 10 cm of its middle, whatever it overlaps.
pub proof fn snips_are_round_holes(cloth: Cloth, snips: [Snip], point: Vector) {
  claim if snipped(cloth, snips).covers(point) returns is_left {
    is_left == (cloth.covers(point) and not snips.any(snip => is_cut_by(snip, point)))
  }
}

spec fn is_cut_by(snip: Snip, point: Vector) -> Bool {
  (across, down) = (point.x - snip.x * 10_000, point.y - snip.y * 10_000)
  across * across + down * down <= 100_000 * 100_000
}
