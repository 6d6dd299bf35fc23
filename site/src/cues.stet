// What can be heard as a pull plays out.
import ./rules/dish { Dish }
import ./rules/scene { Scene }

pub type Cue = whoosh | clink | rattle | clatter | smash | fanfare | sigh

// The sounds of a run of consecutive scenes, each at most once.
pub fn cues_in(scenes: [Scene]) -> List<Cue> {
  var cues = List<Cue>()
  for tick in 1..scenes.size {
    for i in 0..scenes[tick].dishes.size {
      cue = cue_for(i, scenes[tick - 1], scenes[tick]) else continue
      if not cues.has(cue) { cues.push(cue) }
    }
  }

  cues
}

fn cue_for(index: Int, earlier: Scene, later: Scene) -> Cue? {
  (was, now) = (earlier.dishes[index], later.dishes[index])
  if now.fell_at != was.fell_at { return :smash }
  if now.toppled_at != was.toppled_at { return :clatter }
  if is_touched(now, later) and not is_touched(was, earlier) { return :clink }
  if now.tilt.angle == 0 and was.tilt.angle != 0 { return :rattle }
  none
}

fn is_touched(dish: Dish, scene: Scene) -> Bool { scene.dishes.any(other => dish.touches(other)) }
