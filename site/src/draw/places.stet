// The place settings. A low dish is in its place when its rim is inside the ring, and a tall one
// when its foot is.
import browser
import ../rules/dish { Dish }
import ../rules/place { Place, leeway }
import ../rules/review { Remark }
import ./camera { Pen, Point, depth, in_cm, lying_flat, point, project, trace_circle }
import ./china { pieces }
import ./labels { cream, paint_label, stroke_outlined, tag_size }
import ./lathe { Pose, paint_silhouette }

const served_color = "#8df0a6"
pub const missed_color = "#ff8d7a"

fn ring_radius(place: Place) -> F64 {
  kind = place.kind
  in_cm(leeway) + F64(if kind.build().can_rock() { kind.base } else { kind.width }) / 20.0
}

// The remark is none until a pull has been judged.
pub fn paint_place(pen: Pen, place: Place, remark: Remark?) {
  lying_flat(pen, () => paint_ring(pen, place, remark))
  if remark == :served { return }

  pose = Pose(project(point(place.position)))
  paint_silhouette(pen, pieces(place.kind), pose, "rgb(255 243 214 / 0.27)")
}

// Some words on a place's ring: at its near edge, unless one of the dishes is in the way there.
pub fn paint_tag(pen: Pen, place: Place, words: Str, dishes: [Dish], color: Str = cream) {
  size = tag_size(pen)
  half_width = 0.29 * size * F64(words.size) + 1.0
  sides = [
    Point { y: 1.0 },
    Point { x: 0.7, y: 0.8 },
    Point { x: -0.7, y: 0.8 },
    Point { y: -1.0 },
    Point { x: 0.8, y: -0.7 },
    Point { x: -0.8, y: -0.7 },
  ]
  spots = sides.map(side => project(point(place.position) + side * ring_radius(place)))
  clear = spots.first_where(spot => not dishes.any(dish => is_in_the_way(dish, spot, half_width)))
  paint_label(pen, words, clear else spots[0], size, color: color)
}

fn is_in_the_way(dish: Dish, spot: Point, half_width: F64) -> Bool {
  radius = in_cm(dish.kind.radius())
  foot = project(point(dish.position))
  top = project(point(dish.position), height: F64(dish.kind.height) / 10.0)
  (spot.x - foot.x).abs() < radius + half_width - 1.0
    and top.y - radius * depth < spot.y < foot.y + radius * depth
}

fn paint_ring(pen: Pen, place: Place, remark: Remark?) {
  trace_circle(pen, point(place.position), ring_radius(place))
  pen.fill_style = if remark == :served { "rgb(141 240 166 / 0.16)" } else { "rgb(20 8 4 / 0.24)" }
  pen.fill()
  color = match remark {
    none => cream
    some(:served) => served_color
    else => missed_color
  }

  if remark is not none and remark != :served { pen.set_line_dash([2.2, 2.4]) }
  stroke_outlined(pen, color, 0.9)
}
