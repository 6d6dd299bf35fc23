// The steps behind the claims in physics.stet.
part of physics

// When a vector is shortened by `cut`, each part loses its share of that, rounded up.
proof fn loses_its_share(part: Int, length: Int, cut: Int) {
  require 0 < cut < length and part * part < (length + 1) * (length + 1)

  spec lost = part - part * (length - cut) / length
  claim lost.abs() <= cut and lost.abs() * length >= part.abs() * cut
}

// So the two losses together are at least as long as the cut.
proof fn shares_add_up(x: Int, y: Int, lost_x: Int, lost_y: Int, length: Int, cut: Int) {
  require 0 < cut < length and length * length <= x * x + y * y
  require lost_x.abs() * length >= x.abs() * cut and lost_y.abs() * length >= y.abs() * cut
  claim lost_x * lost_x + lost_y * lost_y >= cut * cut

  squares_keep_order(x.abs() * cut, lost_x.abs() * length)
  squares_keep_order(y.abs() * cut, lost_y.abs() * length)
  prove (x * x + y * y) * (cut * cut) >= (length * length) * (cut * cut)
}

proof fn squares_keep_order(less: Int, more: Int) {
  require 0 <= less <= more
  claim less * less <= more * more
}
