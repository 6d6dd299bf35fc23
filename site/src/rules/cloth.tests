test "a box holds just the points between its sides" (x: i8, y: i8) {
  expect box(-30, -10, 50, 20).contains(cm(x, y)) == (-30 <= x < 50 and -10 <= y < 20)
}

test "a slanted side divides the points, whichever way the corners are listed" (x: i8, y: i8) {
  is_inside = x >= 0 and y >= 0 and Int(x) + 2 * Int(y) < 80
  expect polygon([(0, 0), (80, 0), (0, 40)]).contains(cm(x, y)) == is_inside
  expect polygon([(0, 40), (80, 0), (0, 0)]).contains(cm(x, y)) == is_inside
}

test "a notch isn't part of a polygon" {
  swallowtail = polygon([(-40, -20), (40, -20), (40, 20), (-40, 20), (0, 0)])
  expect swallowtail.contains(cm(10, 0)) and swallowtail.contains(cm(-20, 15))
  expect not swallowtail.contains(cm(-20, 0)) and not swallowtail.contains(cm(-20, 5))
}

test "a cloth covers what's inside its outline and outside all of its holes" {
  cloth = Cloth { outline: disc(0, 0, 40), holes: [disc(10, 0, 5), box(-20, -5, -10, 5)] }
  expect cloth.covers(cm(0, 0)) and cloth.covers(cm(16, 0)) and cloth.covers(cm(0, 40))
  expect not cloth.covers(cm(14, 0)) and not cloth.covers(cm(-15, 0))
  expect not cloth.covers(cm(30, 30))
}

test "a shape fits the table if it reaches the edge, and not if it passes it" {
  expect box(-80, -50, 80, 50).fits_the_table() and disc(-70, 40, 10).fits_the_table()
  expect not box(-80, -50, 81, 50).fits_the_table() and not box(-80, -51, 80, 50).fits_the_table()
  expect not disc(-71, 40, 10).fits_the_table() and not disc(-70, 41, 10).fits_the_table()
}
