// Outlines and holes that are worked out, and not listed corner by corner. They take centimeters.
import math { tau }
import ./cloth { Shape }
import ./vector { Vector, centimeter }

fn spot(x: F64, y: F64) -> Vector {
  Vector {
    x: (x * F64(centimeter)).round().to_int_clamped(),
    y: (y * F64(centimeter)).round().to_int_clamped(),
  }
}

// The points of a closed curve, which is given the share of a turn in radians.
fn around(count: Int, curve: fn(Int, F64) -> Vector) -> List<Vector> {
  List.filled_by(count, i => curve(i, tau * F64(i) / F64(count)))
}

// An oval with a wavy edge, about the middle of the table.
pub fn scalloped(across: F64, down: F64, waves: Int) -> Shape {
  :polygon(around(waves * 6, (_, angle) => {
    reach = 0.93 + 0.07 * (angle * F64(waves) / 2.0).sin().abs()
    spot(across * reach * angle.cos(), down * reach * angle.sin())
  }))
}

pub fn star(across: F64, down: F64, points: Int) -> Shape {
  :polygon(around(points * 2, (i, angle) => {
    reach = if i % 2 == 0 { 1.0 } else { 0.62 }
    spot(across * reach * angle.cos(), down * reach * angle.sin())
  }))
}

// A heart that's `size` from its middle to either side, and a little over three fifths as deep.
pub fn heart(x: F64, y: F64, size: F64) -> Shape {
  :polygon(around(48, (_, t) => {
    up = 13.0 * t.cos() - 5.0 * (2.0 * t).cos() - 2.0 * (3.0 * t).cos() - (4.0 * t).cos() + 2.5
    spot(x + size * t.sin().powi(3), y - size * up / 23.0)
  }))
}

// Round holes, spaced around an oval.
pub fn ring_of_holes(across: F64, down: F64, count: Int, radius: Int) -> List<Shape> {
  centers = around(count, (_, angle) => spot(across * angle.cos(), down * angle.sin()))
  centers.map(center => :disc(center, radius * centimeter))
}
