// What the head waiter makes of a finished pull. Only `served` decides anything, and the rest is
// advice.
import ./crockery { Kind }
import ./dish { Dish }
import ./level { Level }
import ./place { Place, are_all_filled, is_alone_in, is_bare, is_crowded, is_in_place, leeway }
import ./pull { Pull, Speed }
import ./scene { outcome }
import ./snip { Snip }
import ./vector { Vector, centimeter }

part proofs/review

// Distances are in centimeters, from a dish's middle to its place's middle.
pub type Remark =
  | served
  | crowded
  | wrong_kind(Kind)
  | toppled
  | on_floor
  | unmoved
  | wrong_way
  | wide(Int)
  | short(Int)
  | too_far(Int)

// There's a remark for each of the level's places, in the same order.
pub type Review {
  pub readonly pull: Pull,
  pub readonly snips: List<Snip>,
  pub readonly dishes: List<Dish>,
  pub readonly remarks: List<Remark>,
  pub readonly advice: Advice,
}

pub fn Review.new(level: Level, pull: Pull, snips: [Snip], dishes: [Dish]) -> Review {
  proved require snips.size <= level.most_snips()
  claim result.pull == pull and result.snips == snips and result.dishes == dishes

  // The page wins by this, so it has to be the rule for a table that's properly set.
  claim result.is_perfect() == are_all_filled(level.places, dishes)
  claim result.remarks.size == level.places.size
  claim every i, place in level.places {
    (result.remarks[i] == :served) == (place.verdict(dishes) == :served)
  }

  claim result.served_count() == level.places.count(place => place.verdict(dishes) == :served)

  // A ring that holds something says what's wrong with it.
  claim every i, place in level.places {
    (result.remarks[i] == :crowded) == is_crowded(place, dishes)
  }

  claim every i, place in level.places {
    every number, dish in dishes {
      if is_alone_in(place, dishes, number) {
        (dish.kind == place.kind or result.remarks[i] == :wrong_kind(dish.kind))
          and (result.remarks[i] == :toppled)
            == (dish.kind == place.kind and dish.toppled_at is not none)
      }
    }
  }

  // An empty ring's remark is about the dish that it speaks of, and where that one started.
  claim every i, place in level.places {
    not is_bare(place, dishes) or any subject, laid in level.dishes {
      speaks_of(level.places, dishes, i, subject)
        and result.remarks[i] == miss(place, laid.position, dishes[subject], pull)
    }
  }

  claim (result.advice == :perfect) == every remark in result.remarks { remark == :served }

  // A miss whose direction and snips would do at the head waiter's speed is sent toward that speed.
  spec his = level.solution
  spec at_his_speed = Pull { ..pull, speed: his.speed }
  spec is_good_direction = level.is_set_by(at_his_speed, snips)
  spec is_sent_to_his_speed = (pull.speed <= his.speed or result.advice == :slower)
    and (pull.speed >= his.speed or result.advice == :faster)
  claim if result.advice != :perfect and is_good_direction { is_sent_to_his_speed }

  // Failing that, a pull that would do with his snips in place of these is sent to the scissors.
  spec is_good_pull = snips != level.his_snips and level.is_set_by(pull, level.his_snips)
  claim if result.advice != :perfect and not is_good_direction and is_good_pull {
    result.advice == :scissors
  }

  // Failing that, a direction that would do with his speed and snips is sent toward his speed.
  spec is_good_once_cut = level.is_set_by(at_his_speed, level.his_snips)
  claim if result.advice != :perfect and not is_good_pull and is_good_once_cut {
    is_sent_to_his_speed
  }

  // Any other miss is off the line if it's more than 30° from his, and otherwise gets a guess.
  spec is_far_off = 30 < (pull.bearing - his.bearing).abs() < 330
  claim if result.advice != :perfect
      and not (is_good_direction or is_good_pull or is_good_once_cut) {
    result.advice == if is_far_off { :turn } else { guess(result.remarks) }
  }

  // Whoever keeps the hinted direction is never told to turn, nor sent the wrong way in speed.
  spec is_sent_to_a_good_speed = leads_to_a_good_speed(result.advice, level, pull, snips)
    or leads_to_a_good_speed(result.advice, level, pull, level.his_snips)
  claim if level.is_set_by(his, level.his_snips)
      and pull.bearing == his.bearing
      and (pull != his or snips != level.his_snips) {
    result.advice is :perfect | :scissors or is_sent_to_a_good_speed
  }

  // Whoever is far off is never told to change speed, unless they can set the table without
  // turning.
  claim if is_far_off and result.advice is :slower | :faster { is_sent_to_a_good_speed }

  // Nobody is sent to the scissors unless the table has some, and they alone can set it.
  claim if result.advice == :scissors {
    level.has_scissors() and level.is_set_by(pull, level.his_snips)
  }

  var remarks = List<Remark>()
  for i, place in level.places {
    remarks.push(match place.verdict(dishes) {
      :served => :served
      :crowded => :crowded
      :toppled => :toppled
      :wrong_kind(kind) => :wrong_kind(kind)
      :empty => {
        subject = subject_of(level.places, dishes, i)
        miss(place, level.dishes[subject].position, dishes[subject], pull)
      }
    })
  }

  Review { pull, snips, dishes, remarks, advice: advise(level, pull, snips, remarks) }
}

// The review of a whole yank at a table.
pub fn review_of(level: Level, pull: Pull, snips: [Snip]) -> Review {
  proved require snips.size <= level.most_snips()
  claim result == Review(level, pull, snips, outcome(level.dishes, level.yank(pull, snips)))
  claim result.is_perfect() == are_all_filled(level.places, result.dishes)

  Review(level, pull, snips, outcome(level.dishes, level.yank(pull, snips)))
}

pub fn Review.served_count(self) -> Int { @remarks.count(remark => remark == :served) }

pub fn Review.is_perfect(self) -> Bool {
  claim result == every remark in @remarks { remark == :served }

  are_all_served(@remarks)
}

fn are_all_served(remarks: [Remark]) -> Bool { remarks.all(remark => remark == :served) }

// A ring speaks of its own dish, which has the same number. If that's in place in another ring, it
// speaks of that ring's own dish instead, and so on, until it reaches one that isn't in place.
spec fn speaks_of(places: [Place], dishes: [Dish], ring: Int, subject: Int) -> Bool {
  0 <= subject < dishes.size
    and not places.any(place => is_in_place(place, dishes, subject))
    and any steps: Int { reaches(places, dishes, ring, subject, steps) }
}

spec fn reaches(places: [Place], dishes: [Dish], ring: Int, subject: Int, steps: Int) -> Bool {
  if steps <= 0 { return subject == ring }
  0 <= subject < places.size and any earlier in 0..dishes.size {
    is_in_place(places[subject], dishes, earlier)
      and reaches(places, dishes, ring, earlier, steps - 1)
  }
}

pub proof fn no_two_empty_rings_speak_of_one_dish(
  places: [Place],
  dishes: [Dish],
  one: Int,
  other: Int,
  subject: Int,
) {
  require 0 <= one < other < places.size
  require is_bare(places[one], dishes) and is_bare(places[other], dishes)
  claim not (speaks_of(places, dishes, one, subject) and speaks_of(places, dishes, other, subject))

  prove every steps: Int, other_steps: Int {
    not (reaches(places, dishes, one, subject, steps)
      and reaches(places, dishes, other, subject, other_steps))
  } by {
    trails_never_meet(places, dishes, one, other, subject, steps, other_steps)
  }
}

// The number of the dish that an empty ring speaks of.
fn subject_of(places: [Place], dishes: [Dish], ring: Int) -> Int {
  claim speaks_of(places, dishes, ring, result)

  var subject = ring
  for steps in 0..places.size {
    invariant reaches(places, dishes, ring, subject, steps)

    subject = places.find_where(place => place.has_in_place(dishes, subject)) else return subject
  }

  panic("a trail from an empty ring never comes to the same ring twice")
}

fn miss(place: Place, start: Vector, dish: Dish, pull: Pull) -> Remark {
  claim result is not :served | :crowded

  if dish.fell_at is not none { return :on_floor }
  if dish.toppled_at is not none { return :toppled }
  if dish.position == start { return :unmoved }
  if part_along(pull, place.position.minus(start)) < 0 { return :wrong_way }

  gap = place.position.minus(dish.position)
  aside = part_along(pull.adjusted(turn: 90), gap).abs()
  ahead = part_along(pull, gap)

  // No change of speed would mend a miss that's mostly to one side, or further to it than the
  // leeway.
  if aside > min(leeway, ahead.abs()) { return :wide(in_whole_cm(gap)) }
  if ahead > 0 { :short(in_whole_cm(gap)) } else { :too_far(in_whole_cm(gap)) }
}

fn part_along(pull: Pull, vector: Vector) -> Int { vector.dot(pull.along(centimeter)) / centimeter }

// This rounds up, so that a dish that has just missed is never said to be within the leeway.
fn in_whole_cm(gap: Vector) -> Int { (gap.length() + 1).ceil_div(centimeter) }

pub type Advice = perfect | turn | slower | faster | scissors | nearly

// More degrees than this from the head waiter's direction, the misses say nothing about speed.
const widest_guess = 30

// Whether the advice is to change speed, and a change that way can set the table by itself.
spec fn leads_to_a_good_speed(advice: Advice, level: Level, pull: Pull, snips: [Snip]) -> Bool {
  require snips.size <= level.most_snips()

  any speed: Speed {
    ((advice == :slower and speed < pull.speed) or (advice == :faster and speed > pull.speed))
      and level.is_set_by(Pull { ..pull, speed }, snips)
  }
}

fn advise(level: Level, pull: Pull, snips: [Snip], remarks: [Remark]) -> Advice {
  proved require snips.size <= level.most_snips()

  if are_all_served(remarks) { return :perfect }

  // A knock can make a wrong speed look like a wrong direction, so the direction is tried out.
  his = level.solution
  at_his_speed = Pull { ..pull, speed: his.speed }
  toward_his_speed = if pull.speed > his.speed { Advice.slower } else { :faster }
  if pull.speed != his.speed and level.is_set_by(at_his_speed, snips) { return toward_his_speed }
  if snips != level.his_snips {
    if level.is_set_by(pull, level.his_snips) { return :scissors }
    if level.is_set_by(at_his_speed, level.his_snips) { return toward_his_speed }
  }

  if pull.degrees_from(his) > widest_guess { :turn } else { guess(remarks) }
}

// Goes by the commonest kind of miss.
fn guess(remarks: [Remark]) -> Advice {
  astray = remarks.count(remark => remark is :wide(_) | :wrong_way | :unmoved)
  short = remarks.count(remark => remark is :short(_))
  long = remarks.count(remark => remark is :too_far(_) | :toppled | :on_floor)
  if astray > 0 and astray >= max(short, long) { return :turn }
  if short > long { :slower } else if long > short { :faster } else { :nearly }
}
