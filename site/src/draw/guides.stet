// What helps a player to aim: each dish's line, and the cloth behind it.
import browser
import ../rules/cloth { Cloth }
import ../rules/dish { Dish }
import ../rules/physics { is_on_table }
import ../rules/pull { Pull }
import ../rules/vector { centimeter }
import ./camera { Pen, Point, in_cm, lying_flat, point, trace_circle }

const lane_length = 62.0

pub fn heading(pull: Pull) -> Point { point(pull.along(centimeter)) }

pub fn paint_guides(pen: Pen, dishes: [Dish], cloth: Cloth, pull: Pull) {
  lying_flat(pen, () => {
    for dish in dishes {
      paint_runway(pen, dish, cloth, pull)
      paint_lane(pen, dish, pull)
    }
  })
}

// The cloth that will pass under a dish is the strip behind it, less any holes.
fn paint_runway(pen: Pen, dish: Dish, cloth: Cloth, pull: Pull) {
  pen.begin_path()
  var was_cloth = false
  for step in 0..400 {
    spot = dish.position.minus(pull.along(step * centimeter / 2))
    if not is_on_table(spot) { break }
    is_cloth = cloth.covers(spot)
    if is_cloth and was_cloth {
      pen.line_to(in_cm(spot.x), in_cm(spot.y))
    } else if is_cloth {
      pen.move_to(in_cm(spot.x), in_cm(spot.y))
    }

    was_cloth = is_cloth
  }

  pen.line_cap = :butt
  pen.line_width = 2.4
  pen.stroke_style = "rgb(255 210 87 / 0.5)"
  pen.stroke()
}

// A row of dots that fades away, since it shows the way that a dish will go and not how far.
fn paint_lane(pen: Pen, dish: Dish, pull: Pull) {
  for step in 1..25 {
    distance = F64(step) * lane_length / 25.0
    trace_circle(pen, point(dish.position) + heading(pull) * distance, 0.5)
    pen.fill_style = "rgb(255 255 255 / {min(1.0, 1.7 - 1.7 * distance / lane_length)})"
    pen.fill()
  }
}
