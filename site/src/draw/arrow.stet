// The arrow that follows a drag.
import browser
import ./camera { Pen, Point, lying_flat }
import ./labels { paint_label }

const gold = "#ffd257"

pub data Arrow { from: Point, to: Point, words: Text }

pub fn paint_arrow(pen: Pen, arrow: Arrow) {
  Arrow { from, to, words } = arrow
  way = (to - from).unit()
  across = Point { x: -way.y, y: way.x }
  lying_flat(pen, () => {
    pen.begin_path()
    for tail in [from, to - way * 4.0 + across * 2.8, to - way * 4.0 - across * 2.8] {
      pen.move_to(tail.x, tail.y)
      pen.line_to(to.x, to.y)
    }

    for (ink, width) in [("rgb(28 14 10 / 0.6)", 2.2), (gold, 1.2)] {
      pen.stroke_style = ink
      pen.line_width = width
      pen.stroke()
    }
  })

  // The words go below the table, where they hide nothing and a finger won't hide them.
  paint_label(pen, words, Point { y: 50.0 }, 5.0, color: gold)
}
