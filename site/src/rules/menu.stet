// The restaurant's tables, in the order that they're played. Lengths are in centimeters.
import ./cloth { Cloth, box, disc, polygon }
import ./crockery { Kind }
import ./level { Level, worked_back }
import ./place { Place }
import ./pull { Pull }
import ./vector { cm }

pub const levels: List<Level> = [table_for_one(), tea_for_two(), the_centerpiece()]

fn at(kind: Kind, x: Int, y: Int) -> Place { Place { kind, position: cm(x, y) } }

fn table_for_one() -> Level {
  worked_back(
    "Table for One",
    "The slower you pull, the longer the cloth drags each dish, and the further it goes.",
    :cherry,
    Cloth { outline: box(-72, -40, 60, 44) },
    [at(:plate, 22, 26), at(:glass, 4, 0), at(:candlestick, -16, -22), at(:bowl, 38, -18)],
    Pull { bearing: 90, speed: 260 },
  )
}

fn tea_for_two() -> Level {
  worked_back(
    "Tea for Two",
    "Every dish travels along the pull. Find the line that takes each one to a place of its own.",
    :cornflower,
    Cloth { outline: box(-64, -46, 76, 46) },
    [
      at(:teapot, -12, 0), at(:plate, -38, 28), at(:cup, -8, 32), at(:plate, 14, -28),
      at(:cup, -16, -32),
    ],
    Pull { bearing: 255, speed: 280 },
  )
}

fn the_centerpiece() -> Level {
  worked_back(
    "The Centerpiece",
    "A fruit stand is tall, and its foot is narrow. Drag it for too long and over it goes.",
    :olive,
    Cloth { outline: box(-76, -46, 70, 46) },
    [
      at(:stand, 14, 0), at(:plate, 24, 32), at(:plate, 24, -30), at(:glass, -2, -34),
      at(:glass, -2, 30),
    ],
    Pull { bearing: 98, speed: 280 },
  )
}
