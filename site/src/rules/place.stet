// Place settings, and what it takes to fill one.
import ./crockery { Kind }
import ./dish { Dish }
import ./vector { Vector, centimeter }

// How far a dish's middle may be from its place's middle.
pub const leeway = 5 * centimeter

pub data Place { kind: Kind, position: Vector }

pub fn Place.holds(self, dish: Dish) -> Bool {
  dish.fell_at is none and dish.position.is_within(leeway, @position)
}

pub type Verdict = served | empty | crowded | wrong_kind(Kind) | toppled

pub fn Place.verdict(self, dishes: [Dish]) -> Verdict {
  // A place accepts exactly one upright dish of the right kind.
  spec is_just_one = dishes.count(dish => is_in(self, dish)) == 1
  claim (result == :served) == (is_just_one and any dish in dishes { is_served_by(self, dish) })
  claim (result == :empty) == is_bare(self, dishes)
  claim (result == :crowded) == is_crowded(self, dishes)
  claim every number, dish in dishes {
    if is_alone_in(self, dishes, number) {
      (dish.kind == @kind or result == :wrong_kind(dish.kind))
        and (result == :toppled) == (dish.kind == @kind and dish.toppled_at is not none)
    }
  }

  match dishes.filter(dish => @holds(dish)) {
    [] => :empty
    [dish] if dish.kind != @kind => :wrong_kind(dish.kind)
    [dish] => if dish.is_upright() { :served } else { :toppled }
    else => :crowded
  }
}

// Whether the dish with this number is the one that serves the place.
pub fn Place.has_in_place(self, dishes: [Dish], number: Int) -> Bool {
  claim result == is_in_place(self, dishes, number)

  @holds(dishes[number]) and @verdict(dishes) == :served
}

// These spell the rule out again, so that it doesn't rest on the code's own helpers.
spec fn is_served_by(place: Place, dish: Dish) -> Bool {
  is_in(place, dish) and dish.kind == place.kind and dish.toppled_at is none
}

spec fn is_in(place: Place, dish: Dish) -> Bool {
  claim if result { (dish.position.x - place.position.x).abs() <= leeway }
  claim if result { (dish.position.y - place.position.y).abs() <= leeway }

  (across, down) = (dish.position.x - place.position.x, dish.position.y - place.position.y)
  dish.fell_at is none and across * across + down * down <= 50_000 * 50_000
}

pub spec fn is_bare(place: Place, dishes: [Dish]) -> Bool {
  not dishes.any(dish => is_in(place, dish))
}

pub spec fn is_crowded(place: Place, dishes: [Dish]) -> Bool {
  dishes.count(dish => is_in(place, dish)) > 1
}

pub spec fn is_alone_in(place: Place, dishes: [Dish], number: Int) -> Bool {
  0 <= number < dishes.size and every i, dish in dishes { is_in(place, dish) == (i == number) }
}

pub spec fn is_in_place(place: Place, dishes: [Dish], number: Int) -> Bool {
  is_alone_in(place, dishes, number) and is_served_by(place, dishes[number])
}

pub fn are_apart(one: Place, other: Place) -> Bool {
  gap = one.position.minus(other.position)
  gap.x.abs() > 2 * leeway or gap.y.abs() > 2 * leeway
}

// All of a table's places. They're far enough apart that no dish can be in two.
pub type Places = List<Place> where it.size >= 1 and are_all_apart(it)

pub fn are_all_apart(places: [Place]) -> Bool {
  places.size.all_below(
    later => later.all_below(earlier => are_apart(places[earlier], places[later]))
  )
}

// What it is for a table to be properly set, for the claims of anything that judges one.
pub spec fn are_all_filled(places: [Place], dishes: [Dish]) -> Bool {
  every place in places {
    dishes.count(dish => is_in(place, dish)) == 1
      and any dish in dishes { is_served_by(place, dish) }
  }
}

pub fn is_properly_set(places: Places, dishes: [Dish]) -> Bool {
  claim result == are_all_filled(places, dishes)
  claim result == every place in places { place.verdict(dishes) == :served }

  places.all(place => place.verdict(dishes) == :served)
}

pub proof fn no_dish_serves_two_places(places: Places, dish: Dish, earlier: Int, later: Int) {
  require 0 <= earlier < later < places.size
  claim not (is_served_by(places[earlier], dish) and is_served_by(places[later], dish))
}
