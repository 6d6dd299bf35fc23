import ./cloth { Cloth, box }
import ./pull { Pull, Yank }
import ./scene { outcome }
import ./vector { cm }

const plate_place = Place { kind: :plate, position: cm(10, 20) }

test "a place takes a dish that's up to five centimeters off" {
  expect plate_place.verdict([Dish(:plate, cm(13, 24))]) == :served
  expect plate_place.verdict([Dish(:plate, Vector { x: 130_001, y: 240_000 })]) == :empty
  expect plate_place.verdict([]) == :empty
}

test "a place refuses the wrong kind of dish" {
  expect plate_place.verdict([Dish(:bowl, cm(10, 20))]) == :wrong_kind(:bowl)
}

test "a place refuses two dishes, even if one or both are right" (second: Kind) {
  expect plate_place.verdict([Dish(:plate, cm(6, 20)), Dish(second, cm(14, 20))]) == :crowded
}

fn pulled_slowly(kind: Kind) -> Dish {
  yank = Yank(Cloth { outline: box(-70, -20, 0, 20) }, Pull { bearing: 90, speed: 180 })
  outcome([Dish(kind, cm(-20, 0))], yank)[0]
}

test "a place refuses a toppled dish, and doesn't count one that's on the floor" {
  stand = pulled_slowly(:stand)
  expect Place { kind: :stand, position: stand.position }.verdict([stand]) == :toppled

  teapot = pulled_slowly(:teapot)
  expect Place { kind: :teapot, position: teapot.position }.verdict([teapot]) == :empty
}

test "a table is set only when every place is served" {
  places: Places = [plate_place, Place { kind: :cup, position: cm(40, 20) }]
  expect is_properly_set(places, [Dish(:cup, cm(40, 20)), Dish(:plate, cm(10, 20))])
  expect not is_properly_set(places, [Dish(:plate, cm(40, 20)), Dish(:cup, cm(10, 20))])
  expect not is_properly_set(places, [Dish(:plate, cm(10, 20))])
}

test "places that could share a dish are refused" {
  expect Places.of([plate_place, Place { kind: :plate, position: cm(20, 20) }]) is none
}
