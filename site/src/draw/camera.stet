// The camera looks down on the table from the player's side, with no perspective. Everything is
// drawn in centimeters, with the middle of the table at the origin.
import browser
import math { tau }
import ../rules/vector { Vector, centimeter }

pub type Pen = CanvasRenderingContext2D

pub data Point { x: F64 = 0.0, y: F64 = 0.0 }
pub Point is vector

// How long a centimeter looks when it runs away from the player, and when it runs straight up.
pub const depth = 0.8
pub const rise = 0.6

// The part of the room that's in the picture.
pub const view_left = -93.0
pub const view_top = -66.0
pub const view_width = 186.0
pub const view_height = 124.0

pub fn in_cm(micrometers: Int) -> F64 { F64(micrometers) / F64(centimeter) }

pub fn point(position: Vector) -> Point { Point { x: in_cm(position.x), y: in_cm(position.y) } }

pub fn Point.length(self) -> F64 { @x.hypot(@y) }

pub fn Point.unit(self) -> Point {
  if @length() == 0.0 { self } else { self / @length() }
}

// Where a point of the table's plane, or one that's `height` above it, is in the picture.
pub fn project(spot: Point, height: F64 = 0.0) -> Point {
  Point { x: spot.x, y: spot.y * depth - height * rise }
}

// The point of the table's plane that's these fractions of the way across and down the picture.
pub fn unproject(across: F64, down: F64) -> Point {
  Point { x: view_left + across * view_width, y: (view_top + down * view_height) / depth }
}

// Clears a canvas, and sets its pen to draw in the picture's centimeters.
pub fn start_picture(pen: Pen) {
  pen.reset()
  scale = F64(pen.canvas.width) / view_width
  pen.scale(scale, scale)
  pen.translate(-view_left, -view_top)
  pen.line_cap = :round
  pen.line_join = :round
}

// Draws things that lie flat on the table, in the table's own coordinates.
pub fn lying_flat(pen: Pen, draw: fn()) {
  pen.save()
  pen.scale(1, depth)
  draw()
  pen.restore()
}

pub fn trace_circle(pen: Pen, center: Point, radius: F64) {
  pen.begin_path()
  pen.arc(center.x, center.y, radius, 0, tau)
}

pub fn stroke_line(pen: Pen, from: Point, to: Point) {
  pen.begin_path()
  pen.move_to(from.x, from.y)
  pen.line_to(to.x, to.y)
  pen.stroke()
}

// A picture that's painted once, to be copied into each frame.
pub fn make_layer(pixels_wide: Int, paint: fn(Pen)) -> HTMLCanvasElement {
  layer = document.create_element("canvas")
  layer.width = pixels_wide
  layer.height = pixels_high(pixels_wide)
  if layer.get_context("2d") is some(pen) {
    start_picture(pen)
    paint(pen)
  }

  layer
}

pub fn pixels_high(pixels_wide: Int) -> Int { pixels_wide * 2 / 3 }

pub fn copy_layer(pen: Pen, layer: HTMLCanvasElement, shift: Point = Point {}) {
  pen.draw_image(layer, view_left + shift.x, view_top + shift.y, view_width, view_height)
}
