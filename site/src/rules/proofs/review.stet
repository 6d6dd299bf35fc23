// The steps behind the claims in review.stet.
part of review

// Followed backward, a trail has no forks, since a ring that's served holds just one dish.
proof fn trails_never_meet(
  places: [Place],
  dishes: [Dish],
  one: Int,
  other: Int,
  subject: Int,
  steps: Int,
  other_steps: Int,
) {
  require 0 <= one < other < places.size
  require is_bare(places[one], dishes) and is_bare(places[other], dishes)
  claim not (reaches(places, dishes, one, subject, steps)
    and reaches(places, dishes, other, subject, other_steps))

  if steps > 0 and other_steps > 0 {
    prove every earlier in 0..dishes.size {
      not (reaches(places, dishes, one, earlier, steps - 1)
        and reaches(places, dishes, other, earlier, other_steps - 1))
    } by {
      trails_never_meet(places, dishes, one, other, earlier, steps - 1, other_steps - 1)
    }
  }
}
