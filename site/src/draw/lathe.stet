// Paints round things at any tilt. Seen from the camera, each of their circles is an ellipse.
import browser
import math { pi, tau }
import ./camera { Pen, Point, depth, project, rise, trace_circle }
import ./china { Glaze, Piece }

// How a dish's axis looks. `stretch` is the length of a centimeter of it, and `roundness` is how
// nearly it points at the camera, from 1 down to -1.
pub data Pose { foot: Point, turn: F64, stretch: F64, roundness: F64 }

// The pose of something that leans by `angle` toward `heading`, whose length is 1.
pub fn Pose.new(foot: Point, heading: Point = Point {}, angle: F64 = 0.0) -> Pose {
  lean = heading * angle.sin()
  axis = project(lean, height: angle.cos())
  Pose {
    foot,
    turn: axis.x.atan2(-axis.y),
    stretch: axis.length(),
    roundness: lean.y * rise + angle.cos() * depth,
  }
}

// An ellipse is never quite flat, so that there's something to divide by.
fn Pose.squash(self) -> F64 { max(@roundness.abs(), 0.05) }

fn Pose.locate(self, spot: (F64, F64)) -> Point { Point { x: spot.0, y: -spot.1 * @stretch } }

pub fn paint_pieces(pen: Pen, pieces: [Piece], pose: Pose) {
  pen.save()
  pen.translate(pose.foot.x, pose.foot.y)
  pen.rotate(pose.turn)
  if pose.roundness >= 0.0 {
    for piece in pieces { paint_piece(pen, piece, pose) }
  } else {
    for piece in reverse pieces { paint_piece(pen, piece, pose) }
  }

  pen.restore()
}

// An upright dish's shape, all in one flat color.
pub fn paint_silhouette(pen: Pen, pieces: [Piece], pose: Pose, color: Str) {
  pen.save()
  pen.translate(pose.foot.x, pose.foot.y)
  pen.begin_path()
  for piece in pieces {
    if piece is :body(_, profile) { trace_body(pen, profile, pose) }
  }

  pen.fill_style = color
  pen.fill()
  pen.stroke_style = color
  for piece in pieces {
    :handle(_, thickness, curve) = piece else continue
    trace_handle(pen, curve, pose)
    pen.line_width = thickness
    pen.stroke()
  }

  pen.restore()
}

fn paint_piece(pen: Pen, piece: Piece, pose: Pose) {
  match piece {
    :body(glaze, profile) => paint_body(pen, glaze, profile, pose)
    :face(color, radius, height) => {
      trace_level_circle(pen, radius, height, pose)
      pen.fill_style = color
      pen.fill()
    }
    :rim(color, radius, height, thickness) => {
      trace_level_circle(pen, radius, height, pose)
      pen.stroke_style = color
      pen.line_width = thickness
      pen.stroke()
    }
    :handle(glaze, thickness, curve) => paint_handle(pen, glaze, thickness, curve, pose)
    :ball(glaze, radius, center) => paint_ball(pen, glaze, radius, pose.locate(center))
    :flame(height) => paint_flame(pen, pose.locate((0.0, height)))
  }
}

fn trace_level_circle(pen: Pen, radius: F64, height: F64, pose: Pose) {
  pen.begin_path()
  pen.ellipse(0, -height * pose.stretch, radius, radius * pose.squash(), 0, 0, tau)
}

fn paint_body(pen: Pen, glaze: Glaze, profile: [(F64, F64)], pose: Pose) {
  widest = profile.map(spot => spot.0).max() else return
  shine = pen.create_linear_gradient(-widest, 0, widest, 0)
  shine.add_color_stop(0, glaze.middle)
  shine.add_color_stop(0.25, glaze.light)
  shine.add_color_stop(0.55, glaze.middle)
  shine.add_color_stop(1, glaze.dark)
  pen.begin_path()
  trace_body(pen, profile, pose)
  pen.fill_style = shine
  pen.fill()
}

fn trace_body(pen: Pen, profile: [(F64, F64)], pose: Pose) {
  for i in 1..profile.size { trace_band(pen, profile[i - 1], profile[i], pose) }
}

// Adds the outline of a slice of a cone, which is two ellipses and the lines that touch both.
fn trace_band(pen: Pen, lower: (F64, F64), upper: (F64, F64), pose: Pose) {
  ((low_radius, low), (high_radius, high)) = (lower, upper)
  squash = pose.squash()
  gap = max((high - low) * pose.stretch / squash, 0.001)
  slant = ((low_radius - high_radius) / gap).clamp(-1.0, 1.0).asin()
  (low_y, high_y) = (-low * pose.stretch, -high * pose.stretch)
  pen.move_to(low_radius * slant.cos(), low_y - low_radius * squash * slant.sin())
  pen.ellipse(0, low_y, low_radius, low_radius * squash, 0, -slant, pi + slant)
  pen.ellipse(0, high_y, high_radius, high_radius * squash, 0, pi + slant, tau - slant)
  pen.close_path()
}

fn trace_handle(pen: Pen, curve: [(F64, F64); 4], pose: Pose) {
  [start, first, second, end] = curve.map(spot => pose.locate(spot)) else return
  pen.begin_path()
  pen.move_to(start.x, start.y)
  pen.bezier_curve_to(first.x, first.y, second.x, second.y, end.x, end.y)
}

fn paint_handle(pen: Pen, glaze: Glaze, thickness: F64, curve: [(F64, F64); 4], pose: Pose) {
  trace_handle(pen, curve, pose)
  for (color, share) in [(glaze.dark, 1.0), (glaze.middle, 0.7)] {
    pen.stroke_style = color
    pen.line_width = thickness * share
    pen.stroke()
  }
}

pub fn paint_ball(pen: Pen, glaze: Glaze, radius: F64, center: Point) {
  gleam = center - Point { x: 0.35, y: 0.4 } * radius
  shine = pen.create_radial_gradient(gleam.x, gleam.y, 0, center.x, center.y, radius)
  shine.add_color_stop(0, glaze.light)
  shine.add_color_stop(0.55, glaze.middle)
  shine.add_color_stop(1, glaze.dark)
  trace_circle(pen, center, radius)
  pen.fill_style = shine
  pen.fill()
}

fn paint_flame(pen: Pen, wick: Point) {
  middle = wick - Point { y: 1.6 }
  glow = pen.create_radial_gradient(middle.x, middle.y, 0, middle.x, middle.y, 8)
  glow.add_color_stop(0, "rgb(255 214 120 / 0.6)")
  glow.add_color_stop(1, "rgb(255 190 80 / 0)")
  trace_circle(pen, middle, 8.0)
  pen.fill_style = glow
  pen.fill()
  for (color, size) in [("#ffb733", 1.0), ("#fff8d8", 0.6)] {
    pen.begin_path()
    pen.ellipse(wick.x, wick.y - 1.8 * size, 0.85 * size, 1.9 * size, 0, 0, tau)
    pen.fill_style = color
    pen.fill()
  }
}
