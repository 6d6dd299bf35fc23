// One puzzle, and the waiter's way of laying it wrongly.
import ./cloth { Cloth }
import ./dish { Dish }
import ./physics { is_on_table }
import ./place { Place, Places, is_properly_set, leeway }
import ./pull { Pull, Yank }
import ./scene { outcome }
import ./vector { centimeter }

pub type Fabric = cherry | cornflower | olive | plum | teal | midnight

pub data Level {
  name: Text,
  note: Text,
  fabric: Fabric,
  cloth: Cloth,
  places: Places,
  dishes: List<Dish>,
  // One pull that sets the table. Others close to it do too.
  solution: Pull,
}

pub fn Level.is_set_by(self, pull: Pull) -> Bool {
  is_properly_set(@places, outcome(@dishes, Yank(@cloth, pull)))
}

// Whether there's a dish for each place, all clear of each other and none already where it belongs.
pub fn Level.is_mislaid(self) -> Bool {
  @dishes.size == @places.size
    and @dishes.all(
      dish => is_on_table(dish.position) and not @dishes.any(other => dish.touches(other))
    )
    and not @places.any(place => @dishes.any(dish => is_nearly_in(place, dish)))
}

fn is_nearly_in(place: Place, dish: Dish) -> Bool {
  dish.kind == place.kind and dish.position.is_within(leeway + 2 * centimeter, place.position)
}

// Makes a level from the finished table, by working out where each dish would have to start.
pub fn worked_back(
  name: Str,
  note: Str,
  fabric: Fabric,
  cloth: Cloth,
  places: Places,
  solution: Pull,
) -> Level {
  dishes = places.map(place => start_for(place, cloth, solution))
  Level { name, note, fabric, cloth, places, dishes, solution }
}

const longest_trip_cm = 100

// The further back a dish starts, the less cloth is behind it and the shorter its trip. So there's
// a start from which the trip is just long enough, and a binary search finds it.
fn start_for(place: Place, cloth: Cloth, pull: Pull) -> Dish {
  yank = Yank(cloth, pull)
  distance = longest_trip_cm.partition_point(
    distance => overshoots(set_back(place, pull, distance), distance, yank)
  )
  set_back(place, pull, distance)
}

fn set_back(place: Place, pull: Pull, centimeters: Int) -> Dish {
  Dish(place.kind, place.position.minus(pull.along(centimeters * centimeter)))
}

fn overshoots(dish: Dish, centimeters: Int, yank: Yank) -> Bool {
  stopped = outcome([dish], yank)[0]
  not stopped.is_upright()
    or not stopped.position.is_within(centimeters * centimeter, dish.position)
}
