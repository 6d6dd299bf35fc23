import ./cloth { box, disc }
import ./physics { is_on_table }

const moth_eaten = Cloth { outline: box(-76, -46, 76, 46), holes: [disc(0, 0, 8)] }

test "a snip is 20 cm across" {
  cloth = snipped(moth_eaten, [Snip { x: -50, y: 30 }])
  expect [(-60, 30), (-40, 30), (-50, 20), (-44, 38)].all(((x, y)) => not cloth.covers(cm(x, y)))
  expect [(-61, 30), (-39, 30), (-50, 19), (-43, 38)].all(((x, y)) => cloth.covers(cm(x, y)))
}

test "a snip that overlaps a hole, a snip or the cloth's edge puts no cloth back" {
  cloth = snipped(moth_eaten, [Snip { x: 10, y: 0 }, Snip { x: 20, y: 0 }, Snip { x: 80, y: 0 }])
  for x in -80..=80 {
    expect cloth.covers(cm(x, 0)) == (-76 <= x < -8 or 30 < x < 70)
  }
}

test "a snip can be anywhere on the table, and nowhere else" (x: i8, y: i8) {
  expect snip_at(x, y)?.middle() == if is_on_table(cm(x, y)) { some(cm(x, y)) } else { none }
}

test "a snip moves as far as the table's edge" {
  snip = Snip { x: -50, y: 30 }
  expect snip.moved(3, -4) == Snip { x: -47, y: 26 }
  expect snip.moved(-99, 0) == Snip { x: -80, y: 30 }
  expect snip.moved(999, 21) == Snip { x: 80, y: 50 }
    and snip.moved(1, -81) == Snip { x: -49, y: -50 }
}
