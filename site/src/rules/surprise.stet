// The endless tables that come after the menu. Each is made from its number, so it's the same for
// everyone. Dishes are put down at random, and wherever a secret pull leaves one becomes its place.
import random { Rng }
import ./cloth { Cloth, Shape, box, disc, polygon }
import ./crockery { Kind }
import ./dish { Dish }
import ./level { Fabric, Level }
import ./patterns { heart, scalloped, star }
import ./physics { table_corner }
import ./place { Place, Places, leeway }
import ./pull { Pull, Yank }
import ./scene { outcome }
import ./vector { Vector, centimeter, cm }

const fewest_dishes = 4
const most_dishes = 6
const most_of_a_kind = 2
const tries_per_cloth = 160
const shortest_trip = 14 * centimeter

pub fn surprise_name(number: Int) -> Text { "Chef's Surprise No. {number}" }

pub fn surprise(number: Int) -> Level {
  claim result.is_mislaid()
    and result.is_set_by(result.solution, [])
    and result.are_dishes_in_order()
  claim result.name == surprise_name(number) and not result.has_scissors()

  var dice = random.new(number)
  loop {
    level = propose(number, edit dice) else continue

    // Each place was found for its dish alone, and a knock might swap two of a kind.
    if level.is_mislaid() and level.is_set_by(level.solution, []) and level.are_dishes_in_order() {
      return level
    }
  }
}

fn propose(number: Int, edit dice: Rng) -> Level? {
  cloth = random_cloth(edit dice)
  solution = Pull { bearing: dice.below(360), speed: dice.between(190, 280) }
  (dishes, places) = scatter(cloth, solution, edit dice)
  if dishes.size < fewest_dishes { return none }
  level = Level {
    name: surprise_name(number),
    note: "The kitchen makes these up as it goes along, but there's always a pull that works.",
    fabric: Fabric.all[dice.below(Fabric.all.size)],
    cloth,
    places: try Places.of(places),
    dishes,
    solution,
  }

  if is_forgiving(level) { level } else { none }
}

fn scatter(cloth: Cloth, pull: Pull, edit dice: Rng) -> (List<Dish>, List<Place>) {
  var dishes = List<Dish>(), places = List<Place>()
  for _ in 0..tries_per_cloth {
    kind = Kind.all[dice.below(Kind.all.size)]
    start = cm(dice.between(-66, 66), dice.between(-38, 38))

    // Narrow dishes fit most easily, and would otherwise fill the table.
    if dishes.count(dish => dish.kind == kind) == most_of_a_kind { continue }
    if not cloth.covers(start) or not is_clear(kind, start, dishes, places) { continue }
    place = place_for(Dish(kind, start), cloth, pull) else continue
    if not is_clear(kind, place.position, dishes, places) { continue }
    dishes.push(Dish(kind, start))
    places.push(place)
    if dishes.size == most_dishes { break }
  }

  (dishes, places)
}

const outlines: List<Shape> = [
  box(-76, -46, 76, 46),
  scalloped(78.0, 49.0, 14),
  star(78.0, 57.0, 6),
  heart(0.0, 0.0, 76.0),
  polygon([(-78, -46), (50, -46), (78, 46), (-50, 46)]),
  polygon([(-76, -47), (0, -24), (76, -47), (76, 47), (0, 24), (-76, 47)]),
]

// The build works this out, so that a proof can rely on it.
const do_outlines_fit: Bool = outlines.all(outline => outline.fits_the_table())

fn random_cloth(edit dice: Rng) -> Cloth {
  claim result.outline.fits_the_table()

  prove do_outlines_fit
  var holes = List<Shape>()
  for _ in 0..dice.between(2, 5) {
    holes.push(disc(dice.between(-60, 60), dice.between(-34, 34), dice.between(6, 13)))
  }

  Cloth { outline: outlines[dice.below(outlines.size)], holes }
}

// Whether a dish or its ring would have room here.
fn is_clear(kind: Kind, spot: Vector, dishes: [Dish], places: [Place]) -> Bool {
  reach = kind.radius() + leeway
  spot.x.abs() + reach <= table_corner.x
    and spot.y.abs() + reach <= table_corner.y
    and not dishes.any(dish => spot.is_within(reach + dish.kind.radius(), dish.position))
    and not places.any(
      place => spot.is_within(reach + place.kind.radius() + leeway, place.position)
    )
}

fn place_for(dish: Dish, cloth: Cloth, pull: Pull) -> Place? {
  stopped = outcome([dish], Yank(cloth, pull))[0]
  if not stopped.is_upright() or stopped.position.is_within(shortest_trip, dish.position) {
    return none
  }

  Place { kind: dish.kind, position: stopped.position }
}

fn is_forgiving(level: Level) -> Bool {
  [(-1, -3), (-1, 3), (1, -3), (1, 3)].all(
    ((turn, faster)) => level.is_set_by(level.solution.adjusted(turn: turn, faster: faster), [])
  )
}
