import ./cloth { Shape }
import ./physics { is_on_table }
import ./vector { Vector }

test "every table starts out wrong, and its solution sets it" {
  for level in levels {
    expect (level.name, level.is_mislaid()) == (level.name, true)
    expect (level.name, level.is_set_by(level.solution)) == (level.name, true)
  }
}

test "every table forgives being a degree and 0.02 m/s off" {
  for level in levels {
    for turn in -1..=1 {
      for faster in -2..=2 {
        pull = level.solution.adjusted(turn: turn, faster: faster)
        expect (level.name, pull, level.is_set_by(pull)) == (level.name, pull, true)
      }
    }
  }
}

fn extremes(shape: Shape) -> List<Vector> {
  match shape {
    :polygon(corners) => corners
    :disc(center, radius) => {
      reach = Vector { x: radius, y: radius }
      [center.minus(reach), center.plus(reach)]
    }
  }
}

// A pull ends when the cloth has gone the table's diagonal, which takes this for granted.
test "every cloth lies within the table" {
  for level in levels { expect extremes(level.cloth.outline).all(is_on_table) }
}
