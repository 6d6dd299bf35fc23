import ./cloth { Shape }
import ./dish { Dish }
import ./physics { is_on_table, ticks_per_second }
import ./pull { Pull, fastest, slowest }
import ./review { review_of }
import ./scene { film, outcome }
import ./vector { Vector }

const scissor_levels: List<Level> = levels[12..]

test "every table starts out wrong, and its solution sets it" {
  for level in levels {
    expect (level.name, level.is_mislaid()) == (level.name, true)
    expect (level.name, level.is_set_by(level.solution, level.his_snips)) == (level.name, true)
  }
}

test "every table lists its dishes in the order of the rings that its solution leaves them in" {
  expect levels.filter(level => not level.are_dishes_in_order()).map(level => level.name) == []

  var swapped = levels[1]
  swapped.dishes.swap(1, 3)
  expect swapped.is_set_by(swapped.solution, []) and not swapped.are_dishes_in_order()
}

test "every table forgives being a degree and 0.02 m/s off" {
  var unforgiven = List<(Text, Pull)>()
  for level in levels {
    for turn in -1..=1 {
      for faster in -2..=2 {
        pull = level.solution.adjusted(turn: turn, faster: faster)
        if not level.is_set_by(pull, level.his_snips) { unforgiven.push((level.name, pull)) }
      }
    }
  }

  expect unforgiven == []
}

test "just the last six tables have scissors" {
  expect levels.map(level => level.most_snips()) == List.filled(12, 0) + [1, 2, 2, 3, 3, 3]
}

// How many more dishes miss for want of each of his snips.
fn losses(level: Level) -> List<Int> {
  level.his_snips.map(snip => {
    others = level.his_snips.filter(other => other != snip)
    level.places.size - review_of(level, level.solution, others).served_count()
  })
}

test "each of his snips is needed, and one at Two Birds serves two dishes" {
  expect scissor_levels.all(level => losses(level).all(loss => loss >= 1))
  two_birds = levels[14]
  expect losses(two_birds) == [2, 1]
  expect review_of(two_birds, two_birds.solution, []).remarks[..3]
    == [:toppled, :too_far(34), :on_floor]
}

fn good_pulls_near_his(level: Level) -> Int {
  var count = 0
  for turn in -12..=12 {
    for faster in -40..=40 {
      pull = level.solution.adjusted(turn: turn, faster: faster)
      if level.is_set_by(pull, level.his_snips) { count += 1 }
    }
  }

  count
}

test "each table with scissors leaves less room for error than the one before" {
  set_time_limit(2m)
  room = scissor_levels.map(good_pulls_near_his)
  for later in 1..room.size { expect room[later] < room[later - 1] }
}

test "a table with scissors forgives being a degree and 0.03 m/s off" {
  (level, turn, faster) = (each(scissor_levels), each(-1..=1), each(-3..=3))
  expect level.is_set_by(level.solution.adjusted(turn: turn, faster: faster), level.his_snips)
}

test "a table with scissors forgives any one snip being 2 cm off" {
  (level, right, nearer) = (each(scissor_levels), each(-2..=2), each(-2..=2))
  for number, snip in level.his_snips {
    var snips = copy level.his_snips
    snips[number] = snip.moved(right, nearer)
    expect level.is_set_by(level.solution, snips)
  }
}

// A pull is in whole degrees and centimeters a second, so this tries every one that there is.
test "no pull sets a table with scissors while its cloth is uncut" {
  set_time_limit(10m)
  level = each(scissor_levels)
  for bearing in 0..360 {
    for speed in slowest..=fastest { expect not level.is_set_by(Pull { bearing, speed }, []) }
  }
}

fn extremes(shape: Shape) -> List<Vector> {
  match shape {
    :polygon(corners) => corners
    :disc(center, radius) => {
      reach = Vector { x: radius, y: radius }
      [center.minus(reach), center.plus(reach)]
    }
  }
}

// Level demands this too, but by `fits_the_table`, so this works it out another way.
test "every cloth lies within the table" {
  for number in 0..levels.size + 20 {
    expect extremes(table_at(number).cloth.outline).all(is_on_table)
  }
}

test "the surprises follow the eighteen, and are the ones that they were after the twelve" {
  expect table_at(19).name == "Chef's Surprise No. 2"
  expect table_at(19).solution == Pull { bearing: 153, speed: 214 }
}

// Stars are saved under a table's name.
test "no two tables have the same name" {
  expect Set.of(levels.map(level => level.name)).size == levels.size
}

test "stars are looked up by the name that they're saved under, which no surprise shares" {
  names = List.filled_by(levels.size + 5, number => name_of(number))
  expect names == List.filled_by(names.size, number => table_at(number).name)
  expect Set.of(names).size == names.size
}

test "at any table on the menu, a pull comes to rest with seconds to spare" (
  pull: Pull,
  cuts: [Snip; 3],
  pick: u8,
) {
  level = levels[Int(pick) % levels.size]
  expect film(level.dishes, level.yank(pull, cuts[..level.most_snips()])).size
    < 4 * ticks_per_second
}

fn stays_put(level: Level, dish: Dish) -> Bool {
  outcome([dish], level.yank(level.solution, level.his_snips)) == [dish]
}

test "just the three tables that speak of a knock need one" {
  needing = levels.filter(level => level.dishes.any(dish => stays_put(level, dish)))
  expect needing.map(level => level.name) == ["After You", "The Cannon", "A Soft Touch"]
}
