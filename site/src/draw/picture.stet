// Puts a whole frame together.
import browser
import ../rules/level { Level }
import ../rules/pull { Pull, Yank }
import ../rules/review { Review }
import ../rules/scene { Scene, cloth_travel }
import ../rules/sitting { Phase }
import ../rules/snip { Snip, snipped }
import ../words { remark_text }
import ./arrow { Arrow, paint_arrow }
import ./camera { Pen, Point, copy_layer, in_cm, make_layer, point, project, start_picture }
import ./crosses { paint_crosses }
import ./cutlery { paint_cover }
import ./dishes { paint_dishes }
import ./guides { paint_guides }
import ./linen { paint_cloth }
import ./places { missed_color, paint_place, paint_tag }
import ./room { paint_room }
import ./snips { clip_snips, paint_hinted, paint_snips }
import ./waiter { paint_hand }

// The cloth fades over the last centimeters of its flight, when no dish can be on it.
const fade_distance = 10.0

// The parts of the picture that stay the same for a whole level.
pub data Layers { room: HTMLCanvasElement, cloth: HTMLCanvasElement }

pub fn Layers.new(level: Level, pixels_wide: Int) -> Layers {
  Layers {
    room: make_layer(pixels_wide, pen => paint_room(pen)),
    cloth: make_layer(pixels_wide, pen => paint_cloth(pen, level.cloth, level.fabric)),
  }
}

// All that a frame shows.
pub data Picture {
  level: Level,
  scene: Scene,
  pull: Pull,
  snips: List<Snip>,
  hinted_snips: List<Snip>,
  is_cutting: Bool,
  phase: Phase,
  arrow: Arrow?,
  review: Review?,
}

pub fn paint(pen: Pen, layers: Layers, picture: Picture) {
  start_picture(pen)
  copy_layer(pen, layers.room)
  if picture.phase == :judged and picture.review is some(review) {
    paint_aftermath(pen, picture, review)
  } else {
    paint_with_cloth(pen, layers, picture)
  }

  paint_hinted(pen, picture.hinted_snips)
}

fn paint_with_cloth(pen: Pen, layers: Layers, picture: Picture) {
  Picture { level, scene, pull, snips, phase, arrow, review, .. } = picture
  offset = point(Yank(level.cloth, pull).offset(scene.tick))
  paint_sliding_cloth(pen, layers.cloth, snips, offset)
  paint_hand(pen, level.cloth, pull, offset)
  if phase == :aiming {
    paint_guides(pen, scene.dishes, snipped(level.cloth, snips), pull)
  }

  for place in level.places { paint_place(pen, place, none) }
  for place in level.places { paint_tag(pen, place, place.kind.noun, level.dishes) }
  paint_dishes(pen, scene.dishes, scene.tick)
  if phase == :aiming { paint_snips(pen, snips) }
  if phase == :aiming and review is some(reported) { paint_crosses(pen, reported.dishes) }
  if arrow is some(dragged) { paint_arrow(pen, dragged) }
}

fn paint_aftermath(pen: Pen, picture: Picture, review: Review) {
  places = picture.level.places
  if review.is_perfect() {
    for dish in review.dishes { paint_cover(pen, dish) }
  } else {
    for i, remark in review.remarks { paint_place(pen, places[i], remark) }
  }

  paint_dishes(pen, picture.scene.dishes, picture.scene.tick)

  // The cloth has gone, but a snip can still be dragged from where it was.
  if picture.is_cutting and not review.is_perfect() { paint_snips(pen, picture.snips) }
  for i, remark in review.remarks {
    if remark != :served {
      paint_tag(pen, places[i], remark_text(remark), review.dishes, color: missed_color)
    }
  }
}

fn paint_sliding_cloth(pen: Pen, cloth: HTMLCanvasElement, snips: [Snip], offset: Point) {
  pen.save()
  clip_snips(pen, snips, offset)
  pen.global_alpha = ((in_cm(cloth_travel) - offset.length()) / fade_distance).clamp(0.0, 1.0)
  pen.shadow_color = "rgb(30 12 0 / 0.45)"

  // A shadow is measured in pixels, whatever the pen's scale.
  pen.shadow_offset_y = F64(pen.canvas.width) / 400.0
  copy_layer(pen, cloth, shift: project(offset))
  pen.restore()
}
