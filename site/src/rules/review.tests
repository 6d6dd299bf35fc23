import random
import ./cloth { Cloth, box, disc }
import ./menu { levels, table_at }
import ./pull { Bearing, Speed, fastest, slowest }
import ./scene { outcome }
import ./snip { Snip }
import ./surprise { surprise }
import ./vector { cm }

const rightward = Pull { bearing: 90, speed: 250 }

// Two plates start 40 cm to the left of their places.
const two_plates = Level {
  name: "",
  note: "",
  fabric: :cherry,
  cloth: Cloth { outline: box(-80, -50, 80, 50) },
  places: [
    Place { kind: :plate, position: cm(0, -30) },
    Place { kind: :plate, position: cm(0, 30) },
  ],
  dishes: [Dish(:plate, cm(-40, -30)), Dish(:plate, cm(-40, 30))],
  solution: rightward,
}

fn ending(far: Vector, near: Vector, pull: Pull = rightward) -> Review {
  Review(two_plates, pull, [], [Dish(:plate, far), Dish(:plate, near)])
}

test "a miss is short, too far or wide, as seen along the pull" {
  expect ending(cm(-12, -28), cm(9, 31)).remarks == [:short(13), :too_far(10)]
  expect ending(cm(-20, -24), cm(4, 35)).remarks == [:wide(21), :wide(7)]
  expect ending(cm(-40, -30), cm(2, 32)).remarks == [:unmoved, :served]

  leftward = Pull { bearing: 270, speed: 250 }
  expect ending(cm(-50, -30), cm(-50, 30), pull: leftward).remarks == [:wrong_way, :wrong_way]
}

test "a dish that's in one place isn't held against another" {
  expect ending(cm(0, 30), cm(70, 31)).remarks == [:wide(93), :served]
}

test "the advice follows most of the misses" {
  expect ending(cm(0, -30), cm(0, 30)).advice == :perfect
  expect ending(cm(-9, -30), cm(0, 30)).advice == :slower
  expect ending(cm(9, -30), cm(0, 30)).advice == :faster
  expect ending(cm(9, -30), cm(0, 40)).advice == :turn
  expect ending(cm(9, -30), cm(-9, 30)).advice == :nearly
}

test "a pull that's far too slow leaves dishes toppled and on the floor" {
  remarks = review_of(levels[0], Pull { bearing: 90, speed: 150 }, []).remarks
  expect remarks[0] == :on_floor and remarks[2] == :toppled
}

test "a review is perfect just when the table is set" (pull: Pull, cuts: [Snip; 3], pick: u8) {
  level = levels[Int(pick) % levels.size]
  snips = cuts[..level.most_snips()]
  expect review_of(level, pull, snips).is_perfect() == level.is_set_by(pull, snips)
  expect review_of(level, level.solution, level.his_snips).is_perfect()
}

fn named(name: Str) -> Level {
  levels.first_where(level => level.name == name) else panic("there's no such table")
}

fn remarks_at(level: Level, bearing: Bearing, speed: Speed, snips: [Snip] = []) -> List<Remark> {
  review_of(level, Pull { bearing, speed }, snips).remarks
}

fn advice_at(level: Level, bearing: Bearing, speed: Speed, snips: [Snip] = []) -> Advice {
  review_of(level, Pull { bearing, speed }, snips).advice
}

test "a direction that works at the head waiter's speed is told which way that speed lies" {
  cannon = named("The Cannon")
  expect advice_at(cannon, 261, 300) == :slower and advice_at(cannon, 261, 450) == :slower
  expect advice_at(cannon, 259, 300) == :slower and advice_at(cannon, 262, 300) == :slower
  expect advice_at(named("After You"), 88, 255) == :slower
  expect advice_at(named("Musical Bowls"), 121, 198) == :faster
  expect advice_at(surprise(5), 83, 420) == :slower
}

test "a direction that's close to his, but fails at his speed, gets a guess from the misses" {
  expect advice_at(named("The Cannon"), 264, 220) == :turn
}

test "a direction that's more than 30° from his is off the line, however the dishes miss" {
  centerpiece = named("The Centerpiece")
  expect advice_at(centerpiece, 279, 300) == :turn
  expect advice_at(centerpiece, 130, 200) == :turn and advice_at(centerpiece, 129, 200) == :faster

  // His direction here is 16°, so the shorter way round passes 0°.
  fourth = surprise(4)
  expect advice_at(fourth, 345, 150) == :turn and advice_at(fourth, 346, 150) == :faster
}

test "a direction that works at his speed isn't off the line, even if it's far from his" {
  // The plate has so little way to go that it gets there from 35° off.
  short_trip = Level {
    ..two_plates,
    cloth: Cloth { outline: disc(0, 0, 35) },
    places: [Place { kind: :plate, position: cm(7, 0) }],
    dishes: [Dish(:plate, cm(0, 0))],
  }

  expect advice_at(short_trip, 125, 250) == :perfect
  expect advice_at(short_trip, 125, 450) == :slower and advice_at(short_trip, 125, 170) == :faster
  expect advice_at(short_trip, 150, 170) == :turn
}

test "the hinted direction is sent toward his speed from every speed that misses" {
  level = table_at(each(0..levels.size + 5))
  his = level.solution
  for speed in slowest..=fastest {
    pull = Pull { ..his, speed }
    toward_his = if speed > his.speed { Advice.slower } else { :faster }
    expected = if level.is_set_by(pull, level.his_snips) { :perfect } else { toward_his }
    expect (pull, review_of(level, pull, level.his_snips).advice) == (pull, expected)
  }
}

test "each bowl's miss is measured from its own ring, even if another is nearer" {
  bowls = named("Musical Bowls")
  expect remarks_at(bowls, 121, 450) == [14, 30, 31, 11, 10, 11].map(gap => Remark.short(gap))
  expect advice_at(bowls, 121, 450) == :slower
  expect remarks_at(bowls, 121, 170)
    == [:too_far(27), :on_floor, :on_floor, :too_far(16), :too_far(12), :too_far(15)]
}

test "a surprise's two glasses aren't mixed up" {
  fifth = surprise(5)
  expect fifth.places.map(place => place.kind) == [:bowl, :glass, :candlestick, :glass]
  expect remarks_at(fifth, 83, 420) == [:short(18), :short(19), :short(16), :short(19)]
}

test "the guess goes by the remarks on each ring's own dish" {
  after_you = named("After You")
  expect remarks_at(after_you, 82, 300) == [:short(21), :unmoved, :short(14), :short(9)]
  expect advice_at(after_you, 82, 300) == :slower
}

test "a ring whose own dish is in place in another speaks of that ring's own dish" {
  expect remarks_at(named("The Banquet"), 89, 150)[..4]
    == [:on_floor, :served, :on_floor, :on_floor]
}

test "a ring that holds the wrong dish names that dish" {
  table_for_one = named("Table for One")
  expect table_for_one.places[2].kind == :candlestick
  expect remarks_at(table_for_one, 290, 190)[2] == :wrong_kind(:bowl)
}

test "a ring whose dish lies toppled in it says so" {
  third_star = named("The Third Star")
  review = review_of(third_star, Pull { bearing: 320, speed: 160 }, [])
  expect third_star.places[3].verdict(review.dishes) == :toppled and review.remarks[3] == :toppled
}

test "a crowded ring isn't counted as in place" {
  two_glasses = Level {
    ..two_plates,
    places: two_plates.places.map(place => Place { ..place, kind: :glass }),
    dishes: two_plates.dishes.map(dish => Dish(:glass, dish.position)),
  }

  crowd = [-46_000, 46_000].map(x => Dish(:glass, Vector { x, y: -300_000 }))
  review = Review(two_glasses, rightward, [], crowd)
  expect review.remarks == [:crowded, :wide(61)] and review.served_count() == 0
}

// The dish that an empty ring should speak of. This pulls the head waiter's pull to find it.
fn model_subject(level: Level, dishes: [Dish], ring: Place) -> Int {
  his_ending = outcome(level.dishes, level.yank(level.solution, level.his_snips))
  own = his_ending.find_where(dish => ring.holds(dish)) else panic("his pull sets the table")
  match level.places.first_where(other => other.holds(dishes[own])) {
    some(other) if other.verdict(dishes) == :served => model_subject(level, dishes, other)
    else => own
  }
}

fn expect_the_right_subjects(level: Level, pull: Pull, dishes: [Dish]) {
  remarks = Review(level, pull, [], dishes).remarks
  var spoken_of = List<Int>()
  for i, ring in level.places {
    if ring.verdict(dishes) != :empty { continue }
    subject = model_subject(level, dishes, ring)
    expect remarks[i] == miss(ring, level.dishes[subject].position, dishes[subject], pull)
    expect dishes[subject].kind == ring.kind and not spoken_of.has(subject)
    spoken_of.push(subject)
  }
}

test "after any pull, each empty ring speaks of the right dish" (pull: Pull, pick: u8) {
  level = table_at(Int(pick) % (levels.size + 5))
  expect_the_right_subjects(level, pull, outcome(level.dishes, level.yank(pull, [])))
}

// A real pull seldom leaves a dish in another's ring, and hardly ever several.
test "however the dishes are shared among the rings, each empty ring speaks of the right one" (
  seed: Int,
) {
  var dice = random.new(seed)
  level = named(each("Musical Bowls", "The Banquet"))
  var dishes = List<Dish>()
  for dish in level.dishes {
    ring = level.places[dice.below(level.places.size)]
    dishes.push(Dish(dish.kind, ring.position.plus(cm(dice.between(-6, 6), 0))))
  }

  expect_the_right_subjects(level, level.solution, dishes)
}

test "his pull at First Cut needs a snip behind the second plate" {
  first_cut = named("First Cut")
  (snips, first, second) = each<(List<Snip>, Remark, Remark)>(
    ([], :served, :too_far(27)),
    ([Snip { x: -76, y: 30 }], :served, :too_far(15)),
    ([Snip { x: 10, y: 30 }], :served, :too_far(14)),
    ([Snip { x: 60, y: 30 }], :served, :too_far(27)),
    ([Snip { x: -50, y: -30 }], :short(26), :too_far(27)),
  )
  expect remarks_at(first_cut, 90, 270, snips: snips) == [first, second, :served, :served]
  expect advice_at(first_cut, 90, 270, snips: snips) == :scissors
}

test "a change of speed that's enough by itself is advised before the scissors" {
  (first_cut, mine) = (named("First Cut"), [Snip { x: -20, y: 30 }])
  expect remarks_at(first_cut, 90, 280, snips: mine) == [:served, :short(7), :served, :served]
  expect first_cut.is_set_by(Pull { bearing: 90, speed: 280 }, first_cut.his_snips)
  expect advice_at(first_cut, 90, 280, snips: mine) == :slower
}

test "a direction that needs both his speed and his snips is sent toward his speed" {
  first_cut = named("First Cut")
  expect remarks_at(first_cut, 90, 330) == [:short(20), :too_far(7), :short(12), :short(6)]
  expect advice_at(first_cut, 90, 330) == :slower and advice_at(first_cut, 90, 250) == :faster
  expect advice_at(first_cut, 45, 300, snips: first_cut.his_snips) == :turn
}

test "Stand Easy needs both of its snips, in either order" {
  stand_easy = named("Stand Easy")
  (for_stand, for_cup) = (Snip { x: 50, y: 0 }, Snip { x: 50, y: 32 })
  (snips, stand, cup) = each<(List<Snip>, Remark, Remark)>(
    ([], :toppled, :on_floor),
    ([for_stand], :served, :on_floor),
    ([for_cup, Snip { x: 66, y: 0 }], :toppled, :served),
    ([for_cup, for_stand], :served, :served),
    ([for_stand, for_cup], :served, :served),
  )
  expect remarks_at(stand_easy, 270, 250, snips: snips) == [stand, :served, cup, :served]
}

// The rules for advice in README.md, read in order with no short cuts.
fn model_advice(level: Level, pull: Pull, snips: [Snip]) -> Advice {
  (his, his_snips) = (level.solution, level.his_snips)
  by_speed = if pull.speed > his.speed { Advice.slower } else { :faster }
  if level.is_set_by(pull, snips) { return :perfect }
  if level.is_set_by(Pull { ..his, bearing: pull.bearing }, snips) { return by_speed }
  if level.is_set_by(pull, his_snips) { return :scissors }
  if level.is_set_by(Pull { ..his, bearing: pull.bearing }, his_snips) { return by_speed }
  if pull.degrees_from(his) > 30 { :turn } else { guess(review_of(level, pull, snips).remarks) }
}

// Pulls and snips from anywhere would nearly all be off the line.
test "near his answer, the advice is that of the first rule that fits" (seed: Int, pick: u8) {
  var dice = random.new(seed)
  level = levels[12 + Int(pick) % (levels.size - 12)]
  pull = level.solution.adjusted(turn: dice.between(-4, 4), faster: dice.between(-20, 20))
  snips = level.his_snips[dice.below(2)..].map(
    snip => snip.moved(dice.between(-25, 25), dice.between(-8, 8))
  )

  expect review_of(level, pull, snips).advice == model_advice(level, pull, snips)
}
