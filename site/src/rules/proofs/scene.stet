// The steps behind the claims in scene.stet.
part of scene

proof fn is_no_faster(side: Int, distance: Int, closed: Int) {
  require distance > 0 and side * side < (distance + 1) * (distance + 1)

  spec speed = closed / distance * 85 / 100
  claim if closed > 0 { (side * speed / distance).abs() * distance <= closed }

  if closed > 0 {
    prove side.abs() <= distance
    prove 0 <= speed <= closed / distance
    prove (side * speed).abs() <= distance * speed
    prove distance * speed <= closed
  }
}
