// The waiter's gloved hand, which holds the cloth's edge on the side that it's pulled toward.
import browser
import ../rules/cloth { Cloth }
import ../rules/pull { Pull }
import ../rules/vector { centimeter }
import ./camera { Pen, Point, lying_flat, point, stroke_line }
import ./guides { heading }

const glove_color = "#fbf7ee"
const seam_color = "#a89f90"

fn hold_on(cloth: Cloth, pull: Pull) -> Point {
  for distance in reverse 0..200 {
    spot = pull.along(distance * centimeter / 2)
    if cloth.outline.contains(spot) { return point(spot) }
  }

  Point {}
}

// `offset` is how far the cloth has been pulled.
pub fn paint_hand(pen: Pen, cloth: Cloth, pull: Pull, offset: Point) {
  (hold, way) = (hold_on(cloth, pull) + offset, heading(pull))
  lying_flat(pen, () => {
    // From here on, x runs up the arm.
    pen.translate(hold.x, hold.y)
    pen.rotate(way.y.atan2(way.x))
    paint_creases(pen)
    paint_sleeve(pen)
    paint_glove(pen)
  })
}

fn paint_creases(pen: Pen) {
  pen.stroke_style = "rgb(0 0 0 / 0.22)"
  pen.line_width = 0.5
  for y in [-2.0, -0.7, 0.7, 2.0] {
    stroke_line(pen, Point { x: -3.0, y }, Point { x: -11.0, y: 2.6 * y })
  }
}

fn paint_sleeve(pen: Pen) {
  serge = pen.create_linear_gradient(0, -6, 0, 6)
  serge.add_color_stop(0, "#454552")
  serge.add_color_stop(1, "#121218")
  pen.fill_style = serge
  pen.begin_path()
  for (x, y) in [(10.0, -4.8), (120.0, -9.0), (120.0, 9.0), (10.0, 4.8)] { pen.line_to(x, y) }
  pen.fill()
}

fn paint_glove(pen: Pen) {
  pen.fill_style = glove_color
  pen.stroke_style = seam_color
  pen.line_width = 0.3
  paint_pad(pen, 0.5, -6.0, 5.0, 3.4, 1.6)
  for finger in 0..4 {
    paint_pad(pen, -3.8, -4.2 + 2.1 * F64(finger), 6.0, 2.1, 1.0)
  }

  paint_pad(pen, -0.8, -4.3, 9.6, 8.6, 3.0)
  for y in [-1.8, 0.0, 1.8] {
    stroke_line(pen, Point { x: 1.5, y }, Point { x: 5.0, y: 0.7 * y })
  }

  paint_pad(pen, 7.6, -4.6, 3.2, 9.2, 0.7)
}

fn paint_pad(pen: Pen, x: F64, y: F64, length: F64, width: F64, rounding: F64) {
  pen.begin_path()
  pen.round_rect(x, y, length, width, rounding)
  pen.fill()
  pen.stroke()
}
