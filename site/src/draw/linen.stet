// The tablecloth, as it lies before the pull.
import browser
import ../rules/cloth { Cloth, Shape }
import ../rules/level { Fabric }
import ./camera { Pen, in_cm, lying_flat, point, trace_circle }
import ./room { corner }

const hem_color = "#efe3c8"

table dye(fabric: Fabric) -> Str {
  :cherry     => "#931f2b"
  :cornflower => "#2c5591"
  :olive      => "#3f6135"
  :plum       => "#5c2c63"
  :teal       => "#16626a"
  :midnight   => "#222c54"
}

pub fn paint_cloth(pen: Pen, cloth: Cloth, fabric: Fabric) {
  lying_flat(pen, () => {
    pen.fill_style = dye(fabric)
    trace_shape(pen, cloth.outline)
    pen.fill()

    // From here on, paint only sticks where there's cloth already.
    pen.global_composite_operation = :source_atop
    paint_checks(pen)
    paint_sheen(pen)
    paint_hem(pen, cloth.outline, fabric)
    for hole in cloth.holes { paint_binding(pen, hole) }

    pen.global_composite_operation = :destination_out
    pen.fill_style = "black"
    for hole in cloth.holes {
      trace_shape(pen, hole)
      pen.fill()
    }
  })
}

fn trace_shape(pen: Pen, shape: Shape) {
  match shape {
    :disc(center, radius) => trace_circle(pen, point(center), in_cm(radius))
    :polygon(corners) => {
      pen.begin_path()
      for spot in corners { pen.line_to(in_cm(spot.x), in_cm(spot.y)) }
      pen.close_path()
    }
  }
}

fn paint_checks(pen: Pen) {
  pen.fill_style = "rgb(255 240 225 / 0.07)"
  for step in -80..80 by 8 {
    pen.fill_rect(step, -corner.y, 4, 2.0 * corner.y)
    pen.fill_rect(-corner.x, step, 2.0 * corner.x, 4)
  }
}

fn paint_sheen(pen: Pen) {
  sheen = pen.create_radial_gradient(-10, -10, 5, 0, 0, 100)
  sheen.add_color_stop(0, "rgb(255 230 190 / 0.1)")
  sheen.add_color_stop(1, "rgb(0 0 0 / 0.25)")
  pen.fill_style = sheen
  pen.fill_rect(-corner.x, -corner.y, 2.0 * corner.x, 2.0 * corner.y)
}

// A pale border, with a scalloped edge.
fn paint_hem(pen: Pen, shape: Shape, fabric: Fabric) {
  trace_shape(pen, shape)
  pen.stroke_style = hem_color
  pen.line_width = 2.2
  pen.stroke()
  pen.stroke_style = dye(fabric)
  pen.line_width = 1.2
  pen.set_line_dash([0.0, 2.0])
  pen.stroke()
  pen.set_line_dash(List<F64>())
}

// A hole's edge is plain and dark, so that it can't be taken for a ring.
fn paint_binding(pen: Pen, hole: Shape) {
  trace_shape(pen, hole)
  pen.stroke_style = "rgb(12 6 8 / 0.6)"
  pen.line_width = 1.6
  pen.stroke()
}
