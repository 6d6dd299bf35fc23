// The steps behind the claims in scene.stet.
part of scene

// One side of a knock is no more than the speed at which the dishes closed.
proof fn is_no_faster(side: Int, distance: Int, closed: Int) {
  require distance > 0 and side * side < (distance + 1) * (distance + 1)

  spec speed = closed / distance * 85 / 100
  claim if closed > 0 { (side * speed / distance).abs() * distance <= closed }

  if closed > 0 { prove side.abs() <= distance }
}

proof fn stays_gone(yank: Yank, tick: Int) {
  require tick >= 0 and has_gone(yank, tick)
  claim has_gone(yank, tick + 1)
}

// Two meters is more than the table's diagonal.
proof fn leaves_the_table_bare(yank: Yank, point: Vector, tick: Int) {
  require yank.cloth.outline.fits_the_table() and has_gone(yank, tick) and is_over_table(point)
  claim if yank.covers(point, tick) returns is_covered { not is_covered }

  if yank.covers(point, tick) returns true {
    offset = yank.offset(tick)
    a_shape_that_fits_stays_on_the_table(yank.cloth.outline, point.minus(offset))
    prove offset.x.abs() <= 1_600_000 and offset.y.abs() <= 1_000_000
  }
}

proof fn stays_at_rest(dish: Dish, yank: Yank, tick: Int) {
  require yank.cloth.outline.fits_the_table() and has_gone(yank, tick)
  require is_at_rest(dish) and is_on_table_or_floor(dish)
  claim if dish.advanced(yank, tick) returns next { next == dish }

  if dish.fell_at is none { leaves_the_table_bare(yank, dish.position, tick) }
}
