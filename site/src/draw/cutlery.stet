// The mats and silver that appear once a table is properly set.
import browser
import math { tau }
import ../rules/dish { Dish }
import ./camera { Pen, Point, in_cm, lying_flat, stroke_line, trace_circle }

const silver = "#7d8794"

pub fn paint_cover(pen: Pen, dish: Dish) {
  radius = in_cm(dish.kind.radius())
  lying_flat(pen, () => {
    pen.translate(in_cm(dish.position.x), in_cm(dish.position.y))

    // Whoever sits at the far side has their things the other way up.
    if dish.position.y < 0 { pen.scale(-1, -1) }
    paint_mat(pen, radius + (if dish.kind.build().can_rock() { 2.0 } else { 5.0 }))
    pen.stroke_style = silver
    pen.fill_style = silver
    match dish.kind {
      :plate => {
        paint_fork(pen, -radius - 2.0)
        paint_blade(pen, radius + 2.0, 0.85, 4.0)
      }
      :bowl => paint_blade(pen, radius + 2.2, 1.4, 2.2)
      else => return
    }
  })
}

fn paint_mat(pen: Pen, radius: F64) {
  trace_circle(pen, Point {}, radius)
  pen.fill_style = "#ecdcb8"
  pen.fill()
  pen.stroke_style = "#b9873a"
  pen.line_width = 0.5
  pen.stroke()
}

fn paint_fork(pen: Pen, x: F64) {
  pen.line_width = 0.9
  stroke_line(pen, Point { x, y: 6.5 }, Point { x, y: -2.5 })
  pen.line_width = 0.4
  for tine in [-0.8, 0.0, 0.8] {
    stroke_line(pen, Point { x, y: -2.0 }, Point { x: x + tine, y: -3.5 })
    stroke_line(pen, Point { x: x + tine, y: -3.5 }, Point { x: x + tine, y: -6.8 })
  }
}

// A long, thin end makes a knife, and a round one makes a spoon.
fn paint_blade(pen: Pen, x: F64, half_width: F64, half_length: F64) {
  pen.line_width = 0.9
  stroke_line(pen, Point { x, y: 6.0 }, Point { x, y: -3.0 })
  pen.begin_path()
  pen.ellipse(x, -3.2, half_width, half_length, 0, 0, tau)
  pen.fill()
}
