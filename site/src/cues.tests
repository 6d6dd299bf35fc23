import ./rules/menu { levels }
import ./rules/pull { Pull, Yank }
import ./rules/scene { film }

fn heard(number: Int, pull: Pull) -> List<Cue> {
  level = levels[number]
  cues_in(film(level.dishes, Yank(level.cloth, pull)))
}

test "a good pull only rattles the tall dishes, unless it takes a knock" {
  expect heard(0, levels[0].solution) == [:rattle]
  expect heard(5, levels[5].solution).has(:clink)
}

test "a pull that's far too slow topples one dish, and smashes another" {
  cues = heard(0, Pull { bearing: 90, speed: 150 })
  expect cues.has(:clatter) and cues.has(:smash)
}
