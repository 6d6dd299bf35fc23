// A tablecloth is an outline with holes cut in it.
import ./vector { Vector, centimeter, cm }

pub type Shape = disc(center: Vector, radius: Int) | polygon(corners: List<Vector>)

// These three take centimeters.
pub fn disc(x: Int, y: Int, radius: Int) -> Shape { :disc(cm(x, y), radius * centimeter) }

pub fn polygon(corners: [(Int, Int)]) -> Shape { :polygon(corners.map(((x, y)) => cm(x, y))) }

pub fn box(left: Int, top: Int, right: Int, bottom: Int) -> Shape {
  polygon([(left, top), (right, top), (right, bottom), (left, bottom)])
}

pub fn Shape.contains(self, point: Vector) -> Bool {
  match self {
    :disc(center, radius) => point.is_within(radius, center)
    :polygon(corners) => sides_to_the_right(corners, point) % 2 == 1
  }
}

// A line that starts inside a polygon crosses an odd number of sides on its way out.
fn sides_to_the_right(corners: [Vector], point: Vector) -> Int {
  var count = 0
  for i, from in corners {
    to = corners[(i + 1) % corners.size]
    if (from.y > point.y) == (to.y > point.y) { continue }
    turn = (to.x - from.x) * (point.y - from.y) - (point.x - from.x) * (to.y - from.y)
    if turn != 0 and (turn > 0) == (to.y > from.y) { count += 1 }
  }

  count
}

pub data Cloth { outline: Shape, holes: List<Shape> = [] }

// Whether there's cloth at this point before the pull begins.
pub fn Cloth.covers(self, point: Vector) -> Bool {
  claim result == (@outline.contains(point) and every hole in @holes { not hole.contains(point) })

  @outline.contains(point) and not @holes.any(hole => hole.contains(point))
}
