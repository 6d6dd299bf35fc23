// The blue crosses, which mark where the yank in the report left each dish.
import browser
import ../rules/dish { Dish }
import ./camera { Pen, Point, lying_flat, point, stroke_line }

pub fn paint_crosses(pen: Pen, dishes: [Dish]) {
  lying_flat(pen, () => {
    for (ink, width) in [("rgb(28 14 10 / 0.7)", 1.3), ("#9fe3ff", 0.6)] {
      pen.stroke_style = ink
      pen.line_width = width
      for dish in dishes.filter(dish => dish.fell_at is none) {
        for arm in [Point { x: 1.3, y: 1.3 }, Point { x: 1.3, y: -1.3 }] {
          stroke_line(pen, point(dish.position) - arm, point(dish.position) + arm)
        }
      }
    }
  })
}
