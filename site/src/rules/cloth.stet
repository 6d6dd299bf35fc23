// A tablecloth is an outline with holes cut in it.
import ./physics { is_on_table, is_over_table, table_corner }
import ./vector { Vector, centimeter, cm }

pub type Shape = disc(center: Vector, radius: Int) | polygon(corners: List<Vector>)

// These three take centimeters.
pub fn disc(x: Int, y: Int, radius: Int) -> Shape { :disc(cm(x, y), radius * centimeter) }

pub fn polygon(corners: [(Int, Int)]) -> Shape { :polygon(corners.map(((x, y)) => cm(x, y))) }

pub fn box(left: Int, top: Int, right: Int, bottom: Int) -> Shape {
  polygon([(left, top), (right, top), (right, bottom), (left, bottom)])
}

pub fn Shape.contains(self, point: Vector) -> Bool {
  match self {
    :disc(center, radius) => point.is_within(radius, center)
    :polygon(corners) => sides_to_the_right(corners, point) % 2 == 1
  }
}

// Whether none of it hangs over the table's edge.
pub fn Shape.fits_the_table(self) -> Bool {
  match self {
    :disc(center, radius) => center.x.abs() + radius.abs() <= table_corner.x
      and center.y.abs() + radius.abs() <= table_corner.y
    :polygon(corners) => corners.all(is_on_table)
  }
}

pub proof fn a_shape_that_fits_stays_on_the_table(shape: Shape, point: Vector) {
  require shape.fits_the_table()
  claim if shape.contains(point) returns is_inside { not is_inside or is_over_table(point) }
}

// A line that starts inside a polygon crosses an odd number of sides on its way out.
fn sides_to_the_right(corners: [Vector], point: Vector) -> Int {
  claim if corners.all(is_over_table) and not is_over_table(point) { result % 2 == 0 }

  spec is_beside = corners.all(is_over_table) and not is_over_table(point)
  var count = 0
  for i, from in corners {
    // From the left of the table, every side that reaches the line is crossed. They come in pairs,
    // since the sides lead back to the first corner.
    invariant if is_beside and point.x < -800_000 and corners.size > 0 {
      (count % 2 == 0)
        == ((corners[0].y > point.y)
          == (corners[if i == corners.size { 0 } else { i }].y > point.y))
    }

    invariant if is_beside and point.x >= -800_000 { count == 0 }

    to = corners[(i + 1) % corners.size]
    if (from.y > point.y) == (to.y > point.y) { continue }
    turn = (to.x - from.x) * (point.y - from.y) - (point.x - from.x) * (to.y - from.y)
    if turn != 0 and (turn > 0) == (to.y > from.y) { count += 1 }
  }

  count
}

pub data Cloth { outline: Shape, holes: List<Shape> = [] }

// Whether there's cloth at this point before the pull begins.
pub fn Cloth.covers(self, point: Vector) -> Bool {
  claim result == (@outline.contains(point) and every hole in @holes { not hole.contains(point) })

  @outline.contains(point) and not @holes.any(hole => hole.contains(point))
}
