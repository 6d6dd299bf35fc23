// Puts a whole frame together.
import browser
import ../rules/level { Level }
import ./camera { Pen, Point, copy_layer, make_layer, start_picture }
import ./dishes { paint_dishes }
import ./linen { paint_cloth }
import ./marks { paint_place }
import ./room { paint_room }

// The parts of the picture that stay the same for a whole level.
pub data Layers { room: HTMLCanvasElement, cloth: HTMLCanvasElement }

pub fn Layers.new(level: Level, pixels_wide: Int) -> Layers {
  Layers {
    room: make_layer(pixels_wide, pen => paint_room(pen)),
    cloth: make_layer(pixels_wide, pen => paint_cloth(pen, level.cloth, level.fabric)),
  }
}

pub fn paint(pen: Pen, layers: Layers, level: Level) {
  start_picture(pen)
  copy_layer(pen, layers.room)
  paint_sliding_cloth(pen, layers.cloth, Point {})
  for place in level.places { paint_place(pen, place, none) }
  paint_dishes(pen, level.dishes)
}

fn paint_sliding_cloth(pen: Pen, cloth: HTMLCanvasElement, shift: Point) {
  pen.save()
  pen.shadow_color = "rgb(30 12 0 / 0.45)"

  // A shadow is measured in pixels, whatever the pen's scale.
  pen.shadow_offset_y = F64(pen.canvas.width) / 400.0
  copy_layer(pen, cloth, shift: shift)
  pen.restore()
}
