// The dishes of a scene, with their shadows.
import browser
import ../rules/dish { Dish }
import ../rules/tilt { radian }
import ./camera { Pen, Point, in_cm, lying_flat, point, project, trace_circle }
import ./china { contents, pieces }
import ./lathe { Pose, paint_pieces }

pub fn paint_dishes(pen: Pen, dishes: [Dish]) {
  lying_flat(pen, () => {
    for dish in dishes { paint_shadow(pen, dish) }
  })

  for dish in dishes.sorted_by(dish => dish.position.y) {
    paint_pieces(pen, pieces(dish.kind) + contents(dish.kind), pose_of(dish))
  }
}

fn pose_of(dish: Dish) -> Pose {
  angle = F64(dish.tilt.angle) / F64(radian)

  // One edge of the foot stays on the table, so its middle lifts.
  lift = F64(dish.kind.base) / 20.0 * angle.sin().abs()
  Pose(
    project(point(dish.position), height: lift),
    heading: point(dish.heading).unit(),
    angle: angle,
  )
}

fn paint_shadow(pen: Pen, dish: Dish) {
  center = point(dish.position) + Point { x: 0.8, y: 0.8 }
  radius = in_cm(dish.kind.radius()) + 1.0
  shade = pen.create_radial_gradient(center.x, center.y, 0.5 * radius, center.x, center.y, radius)
  shade.add_color_stop(0, "rgb(20 6 0 / 0.45)")
  shade.add_color_stop(1, "rgb(20 6 0 / 0)")
  trace_circle(pen, center, radius)
  pen.fill_style = shade
  pen.fill()
}
