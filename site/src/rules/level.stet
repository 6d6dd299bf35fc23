// One puzzle: a cloth, the dishes as the waiter has laid them, and the places where they belong.
import ./cloth { Cloth }
import ./crockery { Kind }
import ./dish { Dish }
import ./physics { is_on_table }
import ./place { Place, Places, are_all_filled, is_properly_set, leeway }
import ./pull { Pull, Yank }
import ./scene { outcome }
import ./snip { Snip, snipped }
import ./vector { Vector, centimeter }

pub type Fabric = cherry | cornflower | olive | plum | teal | midnight

// A pull ends once the cloth has gone the table's diagonal, so the cloth has to lie within the
// table.
pub data Level {
  name: Text,
  note: Text,
  fabric: Fabric,
  cloth: Cloth,
  places: Places,
  // Each place's own dish, in the same order: the one that the solution leaves in it.
  dishes: List<Dish>,
  // One pull that sets the table, once the head waiter's snips are cut. Others close to it do too.
  solution: Pull,
  his_snips: List<Snip> = [],
} where cloth.outline.fits_the_table()

pub data Trip { kind: Kind, start: Vector, end: Vector }

pub fn Level.new(
  name: Str,
  note: Str,
  fabric: Fabric,
  cloth: Cloth,
  trips: [Trip],
  solution: Pull,
  his_snips: [Snip] = [],
) -> Level {
  places = Places.of(trips.map(trip => Place { kind: trip.kind, position: trip.end }))
    else panic("two places are too close")
  dishes = trips.map(trip => Dish(trip.kind, trip.start))
  Level { name, note, fabric, cloth, places, dishes, solution, his_snips }
}

// A table allows as many snips as the head waiter cuts.
pub fn Level.most_snips(self) -> Int { @his_snips.size }

pub fn Level.has_scissors(self) -> Bool { @most_snips() > 0 }

// A save could have been written by hand, and hold more snips than its table allows.
pub fn Level.allowed(self, saved: [Snip]) -> List<Snip> {
  claim result.size <= @most_snips()
  claim if saved.size <= @most_snips() { result == saved }

  saved[..min(saved.size, @most_snips())]
}

pub fn Level.yank(self, pull: Pull, snips: [Snip]) -> Yank {
  proved require snips.size <= @most_snips()
  claim result == Yank(snipped(@cloth, snips), pull)

  Yank(snipped(@cloth, snips), pull)
}

pub fn Level.is_set_by(self, pull: Pull, snips: [Snip]) -> Bool {
  proved require snips.size <= @most_snips()
  claim result == are_all_filled(@places, outcome(@dishes, @yank(pull, snips)))

  is_properly_set(@places, outcome(@dishes, @yank(pull, snips)))
}

pub fn Level.are_dishes_in_order(self) -> Bool {
  ending = outcome(@dishes, @yank(@solution, @his_snips))
  @places.size.all_below(i => @places[i].has_in_place(ending, i))
}

// Whether there's a dish for each place, all clear of each other and none already where it belongs.
pub fn Level.is_mislaid(self) -> Bool {
  @dishes.size == @places.size
    and @dishes.all(
      dish => is_on_table(dish.position) and not @dishes.any(other => dish.touches(other))
    )
    and not @places.any(place => @dishes.any(dish => is_nearly_in(place, dish)))
}

fn is_nearly_in(place: Place, dish: Dish) -> Bool {
  dish.kind == place.kind and dish.position.is_within(leeway + 2 * centimeter, place.position)
}
