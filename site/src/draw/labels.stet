// Labels and outlines, which have to show on whatever is under them.
import browser
import ./camera { Pen, Point }

pub const cream = "#fff3d6"

pub fn tag_size(pen: Pen) -> F64 {
  if pen.canvas.client_width < 600 { 3.6 } else { 2.4 }
}

// Strokes the pen's path with a dark edge, so that it shows on cloth, wood and china alike.
pub fn stroke_outlined(pen: Pen, color: Str, width: F64) {
  for (ink, wider) in [("rgb(28 14 10 / 0.7)", 0.7), (color, 0.0)] {
    pen.stroke_style = ink
    pen.line_width = width + wider
    pen.stroke()
  }
}

// Some words on a dark tag, centered on a point of the picture.
pub fn paint_label(pen: Pen, words: Str, center: Point, size: F64, color: Str = cream) {
  pen.save()
  pen.translate(center.x, center.y)

  // Browsers lay out very small type badly, so it's set large and scaled down.
  pen.scale(size / 20.0, size / 20.0)
  pen.font = "600 20px system-ui, sans-serif"
  pen.text_align = :center
  pen.text_baseline = :middle
  width = pen.measure_text(words).width + 20.0
  pen.begin_path()
  pen.round_rect(-width / 2.0, -15, width, 30, 15)
  pen.fill_style = "rgb(28 14 10 / 0.8)"
  pen.fill()
  pen.fill_style = color
  pen.fill_text(words, 0, 1)
  pen.restore()
}
