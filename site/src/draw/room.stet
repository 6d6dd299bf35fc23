// The floor, the chairs and the bare table, none of which move.
import browser
import math { pi, tau }
import random
import ../rules/physics { table_corner }
import ./camera {
  Pen, Point, depth, lying_flat, point, stroke_line, view_height, view_left, view_top, view_width,
}

pub const corner = point(table_corner)

pub fn paint_room(pen: Pen) {
  lying_flat(pen, () => paint_tiles(pen))
  for x in [-42.0, 42.0] { paint_chair(pen, x) }
  paint_gloom(pen)
  paint_frame(pen)
  lying_flat(pen, () => paint_top(pen))
}

fn paint_tiles(pen: Pen) {
  side = 15.0
  pen.rotate(pi / 4.0)
  for row in -9..9 {
    for column in -9..9 {
      pen.fill_style = if (row + column) % 2 == 0 { "#241b1a" } else { "#3a2d28" }
      pen.fill_rect(F64(column) * side, F64(row) * side, side + 0.1, side + 0.1)
    }
  }
}

// A bentwood chair, tucked in at the far side.
fn paint_chair(pen: Pen, x: F64) {
  edge = -corner.y * depth
  pen.fill_style = "#5e1f22"
  pen.begin_path()
  pen.ellipse(x, edge + 4.0, 18, 13, 0, 0, tau)
  pen.fill()
  for (color, width, lift) in [("#1c0f09", 2.6, 0.0), ("#7a4726", 1.5, 0.3)] {
    pen.stroke_style = color
    pen.line_width = width
    for (half_width, height) in [(18.0, 21.0), (9.0, 16.0)] {
      pen.begin_path()
      pen.ellipse(x, edge - lift, half_width, height, 0, pi, tau)
      pen.stroke()
    }
  }
}

// The lamp is over the table, so the room darkens toward its corners.
fn paint_gloom(pen: Pen) {
  gloom = pen.create_radial_gradient(0, -5, 45, 0, -5, 118)
  gloom.add_color_stop(0, "rgb(18 11 10 / 0)")
  gloom.add_color_stop(1, "rgb(18 11 10 / 0.9)")
  pen.fill_style = gloom
  pen.fill_rect(view_left, view_top, view_width, view_height)
}

// The table's shadow, its legs, and the edge of its top.
fn paint_frame(pen: Pen) {
  front = corner.y * depth
  pen.fill_style = "rgb(8 4 3 / 0.55)"
  pen.fill_rect(-corner.x, front, 2.0 * corner.x, 30)
  for x in [-corner.x + 9.0, corner.x - 9.0] {
    shine = pen.create_linear_gradient(x - 4.0, 0, x + 4.0, 0)
    shine.add_color_stop(0, "#4d2b15")
    shine.add_color_stop(1, "#1f1008")
    pen.fill_style = shine
    pen.fill_rect(x - 3.5, front, 7, 30)
  }

  pen.fill_style = "#341c0e"
  pen.fill_rect(-corner.x + 4.0, front, 2.0 * corner.x - 8.0, 8)
  pen.fill_style = "#5b3318"
  pen.begin_path()
  pen.round_rect(-corner.x, front - 5.0, 2.0 * corner.x, 8, 2)
  pen.fill()
}

fn paint_top(pen: Pen) {
  pen.begin_path()
  pen.round_rect(-corner.x, -corner.y, 2.0 * corner.x, 2.0 * corner.y, 2)
  lamplight = pen.create_radial_gradient(-10, -10, 5, 0, 0, 105)
  lamplight.add_color_stop(0, "#b47a40")
  lamplight.add_color_stop(1, "#7b4820")
  pen.fill_style = lamplight
  pen.fill()
  pen.clip()
  pen.stroke_style = "rgb(255 214 160 / 0.3)"
  pen.line_width = 1
  pen.stroke()
  paint_grain(pen)
}

fn paint_grain(pen: Pen) {
  var dice = random.new(7)
  for _ in 0..260 {
    (x, y) = (dice.float() * 220.0 - 140.0, (dice.float() * 2.0 - 1.0) * corner.y)
    sway = dice.float() * 2.4 - 1.2
    pen.stroke_style = "rgb(70 34 10 / {0.04 + dice.float() * 0.1})"
    pen.line_width = 0.1 + dice.float() * 0.35
    pen.begin_path()
    pen.move_to(x, y)
    pen.bezier_curve_to(x + 25.0, y + sway, x + 50.0, y - sway, x + 80.0, y)
    pen.stroke()
  }

  pen.stroke_style = "rgb(50 24 8 / 0.4)"
  pen.line_width = 0.3
  for y in [-30.0, -10.0, 10.0, 30.0] {
    stroke_line(pen, Point { x: -corner.x, y }, Point { x: corner.x, y })
  }
}
