// The player's snips, which are edged as if by pinking shears so that they look like nothing else.
import browser
import math { tau }
import ../rules/snip { Snip, snip_radius }
import ./camera { Pen, Point, in_cm, lying_flat, point, project, trace_circle }
import ./labels { paint_label, stroke_outlined, tag_size }

const pink = "#ff8fe0"
const gold = "#ffd257"
const radius = in_cm(snip_radius)
const teeth = 22

// Nothing that's painted from now on shows in a snip. `offset` is how far the cloth has been
// pulled.
pub fn clip_snips(pen: Pen, snips: [Snip], offset: Point) {
  // Each has a clip of its own, since two that overlapped in one path would cancel out.
  for snip in snips {
    middle = point(snip.middle()) + offset
    lying_flat(pen, () => {
      pen.begin_path()
      pen.arc(middle.x, middle.y, radius, 0, tau)
      pen.close_path()
      pen.rect(-200, -200, 400, 400)
    })

    pen.clip(:evenodd)
  }
}

// These go over the dishes, since a plate is wide enough to hide a whole snip.
pub fn paint_snips(pen: Pen, snips: [Snip]) {
  for number, snip in snips {
    lying_flat(pen, () => paint_teeth(pen, point(snip.middle())))
    paint_label(pen, "{number + 1}", project(point(snip.middle())), tag_size(pen), color: pink)
  }
}

fn paint_teeth(pen: Pen, middle: Point) {
  pen.begin_path()
  for corner in 0..2 * teeth {
    angle = tau * F64(corner) / F64(2 * teeth)
    reach = radius + if corner % 2 == 0 { 0.6 } else { -0.6 }
    pen.line_to(middle.x + reach * angle.cos(), middle.y + reach * angle.sin())
  }

  pen.close_path()
  stroke_outlined(pen, pink, 0.8)
}

// The head waiter's marks are dotted, and just wide enough to show round a snip that's on one.
pub fn paint_hinted(pen: Pen, snips: [Snip]) {
  for snip in snips {
    middle = point(snip.middle())
    lying_flat(pen, () => {
      trace_circle(pen, middle, radius + 2.0)
      pen.set_line_dash([0.0, tau * (radius + 2.0) / 32.0])
      stroke_outlined(pen, gold, 1.2)
    })

    paint_label(
      pen,
      "his snip",
      project(middle - Point { y: radius + 2.0 }),
      tag_size(pen),
      color: gold,
    )
  }
}
