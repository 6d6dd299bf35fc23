// The mess that a toppled dish makes. It's only for show, and gets in nothing's way.
import browser
import math { tau }
import ../rules/dish { Dish }
import ./camera { Pen, Point, lying_flat, point, project }
import ./china { contents }
import ./lathe { paint_ball }
import ./room { corner }

// Successive turns by the golden angle scatter things without a pattern.
const golden_angle = 2.4

pub fn paint_spill(pen: Pen, dish: Dish, seconds: F64) {
  way = point(dish.heading).unit() * F64(dish.tilt.angle.sign())
  height = F64(dish.kind.height) / 10.0

  // The contents follow the top of the dish down, and then spread out.
  fall = min(seconds / 0.2, 1.0)
  spread = 1.0 - (1.0 - min(seconds / 0.5, 1.0)).powi(2)
  middle = point(dish.position) + way * (height * (0.3 + 0.7 * fall) + 8.0 * spread)
  match dish.kind {
    :glass => if fall == 1.0 {
      lying_flat(pen, () => paint_puddle(pen, middle - way * 5.0, spread))
    }
    :stand => paint_fruit(pen, dish, middle, spread, height * (1.0 - fall * fall))
    else => return
  }
}

fn scattered(index: Int, distance: F64) -> Point {
  angle = golden_angle * F64(index)
  Point { x: angle.cos(), y: angle.sin() } * distance
}

fn paint_puddle(pen: Pen, middle: Point, spread: F64) {
  pen.begin_path()
  pen.rect(-corner.x, -corner.y, 2.0 * corner.x, 2.0 * corner.y)
  pen.clip()
  pen.begin_path()
  for i in 0..7 {
    drop = middle + scattered(i, 1.5 * F64(i) * spread)
    pen.move_to(drop.x, drop.y)
    pen.arc(drop.x, drop.y, (6.0 - 0.85 * F64(i)) * spread, 0, tau)
  }

  pen.fill_style = "rgb(110 8 36 / 0.8)"
  pen.fill()
}

fn paint_fruit(pen: Pen, dish: Dish, middle: Point, spread: F64, height: F64) {
  for i, piece in contents(dish.kind) {
    :ball(glaze, radius, _) = piece else continue
    spot = middle + scattered(i, 3.0 + (4.0 + 1.6 * F64(i)) * spread)
    is_on_table = spot.x.abs() < corner.x and spot.y.abs() < corner.y
    if is_on_table {
      paint_ball(pen, glaze, radius, project(spot, height: height + radius))
    }
  }
}
