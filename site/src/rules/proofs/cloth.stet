// The steps behind the claims in cloth.stet.
part of cloth

// A side that's on the table is to the right of any point to the table's left, and the other way
// about.
proof fn side_is_passed(from: Vector, to: Vector, point: Vector) {
  require (from.y > point.y) != (to.y > point.y)

  spec turn = (to.x - from.x) * (point.y - from.y) - (point.x - from.x) * (to.y - from.y)
  claim if point.x < min(from.x, to.x) { turn != 0 and (turn > 0) == (to.y > from.y) }
  claim if point.x > max(from.x, to.x) { turn != 0 and (turn > 0) != (to.y > from.y) }

  prove turn == (to.x - point.x) * (point.y - from.y) + (from.x - point.x) * (to.y - point.y)
}
