// Where a pointer is on the table, in centimeters.
import ./draw/camera { Point, point, unproject }
import ./rules/snip { Snip }

// The event has to be one of the picture's.
pub fn spot_of(event: PointerEvent) -> Point {
  unproject(event.x / event.width, event.y / event.height)
}

pub fn gap_to(snip: Snip, spot: Point) -> F64 { (point(snip.middle()) - spot).length() }
