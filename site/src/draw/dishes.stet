// The dishes of a scene, as they stand, rock, topple or drop off the table.
import browser
import ../rules/dish { Dish }
import ../rules/physics { gravity, ticks_per_second }
import ../rules/tilt { radian }
import ./camera {
  Pen, Point, depth, in_cm, lying_flat, point, project, trace_circle, view_height, view_left,
  view_top, view_width,
}
import ./china { contents, pieces }
import ./lathe { Pose, paint_pieces }
import ./room { corner }
import ./spills { paint_spill }

// How far from upright a toppled dish comes to rest, in radians.
const lying_angle = 1.48

// A dish that drops off the table is lost in the dark after this many seconds.
const drop_seconds = 0.35

pub fn paint_dishes(pen: Pen, dishes: [Dish], tick: Int) {
  for dish in dishes.filter(dish => dish.fell_at is none) {
    if dish.toppled_at is some(then) { paint_spill(pen, dish, seconds_since(then, tick)) }
    lying_flat(pen, () => paint_shadow(pen, dish))
  }

  for dish in dishes.sorted_by(dish => dish.position.y) {
    match dish.fell_at {
      none => paint_dish(pen, dish, point(dish.position), 0.0, lean(dish, tick))
      some(then) => paint_dropping(pen, dish, seconds_since(then, tick), lean(dish, tick))
    }
  }
}

fn seconds_since(then: Int, tick: Int) -> F64 { F64(tick - then) / F64(ticks_per_second) }

// The rules stop following a dish's tilt once it's past saving, so the rest of its fall is only
// shown.
fn lean(dish: Dish, tick: Int) -> F64 {
  angle = F64(dish.tilt.angle) / F64(radian)
  then = dish.toppled_at else return angle
  seconds = seconds_since(then, tick)
  min(angle.abs() + 1.5 * seconds + 25.0 * seconds * seconds, lying_angle).copysign(angle)
}

fn paint_dish(pen: Pen, dish: Dish, spot: Point, height: F64, angle: F64) {
  // One edge of the foot stays on the table, so its middle lifts.
  lift = F64(dish.kind.base) / 20.0 * angle.sin().abs()
  pose =
    Pose(project(spot, height: height + lift), heading: point(dish.heading).unit(), angle: angle)
  paint_pieces(pen, pieces(dish.kind), pose)
  if dish.toppled_at is none { paint_pieces(pen, contents(dish.kind), pose) }
}

fn paint_dropping(pen: Pen, dish: Dish, seconds: F64, angle: F64) {
  if seconds >= drop_seconds { return }
  spot = point(dish.position) + point(dish.velocity) * seconds
  height = -F64(gravity) / 20.0 * seconds * seconds
  pen.save()
  pen.global_alpha = min(2.0 - 2.0 * seconds / drop_seconds, 1.0)
  if spot.y < -corner.y - in_cm(dish.kind.radius()) / 2.0 { clip_out_table(pen) }
  paint_dish(pen, dish, spot, height, angle + 6.0 * seconds)
  pen.restore()
}

// What falls off the far side goes down behind the table.
fn clip_out_table(pen: Pen) {
  pen.begin_path()
  pen.rect(view_left, view_top, view_width, view_height)
  pen.rect(-corner.x, -corner.y * depth, 2.0 * corner.x, view_height)
  pen.clip(fill_rule: :evenodd)
}

fn paint_shadow(pen: Pen, dish: Dish) {
  center = point(dish.position) + Point { x: 0.8, y: 0.8 }
  radius = if dish.is_upright() { in_cm(dish.kind.radius()) + 1.0 } else { 5.0 }
  shade = pen.create_radial_gradient(center.x, center.y, 0.5 * radius, center.x, center.y, radius)
  shade.add_color_stop(0, "rgb(20 6 0 / 0.45)")
  shade.add_color_stop(1, "rgb(20 6 0 / 0)")
  trace_circle(pen, center, radius)
  pen.fill_style = shade
  pen.fill()
}
