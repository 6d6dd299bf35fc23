// The restaurant's tables, in the order that they're played. Lengths are in centimeters.
import ./cloth { Cloth, box, disc, polygon }
import ./crockery { Kind }
import ./level { Level, Trip }
import ./patterns { heart, ring_of_holes, scalloped, star }
import ./pull { Pull }
import ./snip { Snip }
import ./surprise { surprise, surprise_name }
import ./vector { cm }

pub const levels: List<Level> = [
  table_for_one(), tea_for_two(), the_centerpiece(), the_pennant(), moths(), after_you(),
  grandmothers_doily(), musical_bowls(), valentine(), the_cannon(), the_third_star(), the_banquet(),
  first_cut(), stand_easy(), two_birds(), the_fish_course(), a_soft_touch(), the_tailors_wedding(),
]

// Tables are numbered from 0, and after these come the chef's surprises, without end.
pub fn table_at(number: Int) -> Level {
  if number < levels.size { levels[number] } else { surprise(number - levels.size + 1) }
}

pub fn name_of(number: Int) -> Text {
  if number < levels.size { levels[number].name } else { surprise_name(number - levels.size + 1) }
}

// Where a dish starts, and where it belongs.
fn trip(kind: Kind, start: (Int, Int), end: (Int, Int)) -> Trip {
  Trip { kind, start: cm(start.0, start.1), end: cm(end.0, end.1) }
}

fn table_for_one() -> Level {
  Level(
    "Table for One",
    "Bring every dish to its ring with one yank. The slower you pull, the further they're dragged.",
    :cherry,
    Cloth { outline: box(-72, -40, 60, 44) },
    [
      trip(:plate, (-6, 26), (22, 26)),
      trip(:glass, (-20, 2), (4, 2)),
      trip(:candlestick, (-29, -30), (-16, -30)),
      trip(:bowl, (9, -18), (38, -18)),
    ],
    Pull { bearing: 90, speed: 260 },
  )
}

fn tea_for_two() -> Level {
  Level(
    "Tea for Two",
    "Dishes travel along the dotted lines. The more gold cloth there is behind one, the further it goes.",
    :cornflower,
    Cloth { outline: box(-64, -46, 76, 46) },
    [
      trip(:teapot, (26, 1), (7, 5)),
      trip(:plate, (-10, 23), (-46, 31)),
      trip(:cup, (27, 31), (14, 34)),
      trip(:plate, (23, -32), (10, -29)),
      trip(:cup, (-28, -35), (-41, -32)),
    ],
    Pull { bearing: 257, speed: 298 },
  )
}

fn the_centerpiece() -> Level {
  Level(
    "The Centerpiece",
    "A fruit stand is tall, and its foot is narrow. Drag it for too long and over it goes.",
    :olive,
    Cloth { outline: box(-76, -46, 70, 46) },
    [
      trip(:stand, (-13, -1), (14, 4)),
      trip(:plate, (7, 24), (44, 31)),
      trip(:plate, (7, -31), (44, -24)),
      trip(:glass, (-35, -29), (-23, -27)),
      trip(:glass, (-35, 31), (-23, 33)),
    ],
    Pull { bearing: 99, speed: 287 },
  )
}

fn the_pennant() -> Level {
  Level(
    "The Pennant",
    "This cloth has a long tail, so the dishes down the middle get the longest ride.",
    :plum,
    Cloth {
      outline: polygon([(-70, -48), (-10, -48), (76, -9), (76, 9), (-10, 48), (-70, 48), (-56, 0)]),
    },
    [
      trip(:bowl, (-6, 0), (-46, 1)),
      trip(:plate, (-27, -31), (-48, -31)),
      trip(:plate, (-24, 31), (-48, 31)),
      trip(:candlestick, (33, -6), (19, -6)),
    ],
    Pull { bearing: 269, speed: 232 },
  )
}

fn moths() -> Level {
  Level(
    "Moths!",
    "A dish feels nothing while a hole passes under it. It only skids, and waits for more cloth.",
    :teal,
    Cloth {
      outline: box(-76, -46, 66, 46),
      holes: [
        disc(-46, 34, 9), disc(-24, 9, 12), disc(-62, 16, 5), disc(-58, -28, 6), disc(48, 8, 7),
        disc(-30, -36, 4),
      ],
    },
    [
      trip(:plate, (3, -19), (44, -31)),
      trip(:bowl, (17, 0), (30, -4)),
      trip(:plate, (44, 33), (56, 29)),
      trip(:glass, (-32, -20), (-16, -25)),
      trip(:cup, (-7, 34), (5, 31)),
    ],
    Pull { bearing: 74, speed: 269 },
  )
}

fn after_you() -> Level {
  Level(
    "After You",
    "One plate isn't even on the cloth. Perhaps the other could give it a nudge.",
    :cherry,
    Cloth { outline: box(-78, -46, 30, 8) },
    [
      trip(:plate, (-6, 2), (21, -3)),
      trip(:plate, (38, 8), (57, 15)),
      trip(:bowl, (-14, -32), (11, -33)),
      trip(:glass, (-41, -18), (-25, -19)),
    ],
    Pull { bearing: 88, speed: 222 },
  )
}

fn grandmothers_doily() -> Level {
  Level(
    "Grandmother's Doily",
    "Eighteen holes, like golf. Turn slowly, and watch the gold come and go.",
    :cornflower,
    Cloth {
      outline: scalloped(76.0, 49.0, 16),
      holes: ring_of_holes(54.0, 33.0, 12, 7) + ring_of_holes(25.0, 15.0, 6, 6),
    },
    [
      trip(:teapot, (-10, -1), (-25, -12)),
      trip(:cup, (-41, 11), (-60, -3)),
      trip(:cup, (19, -22), (-2, -37)),
      trip(:cup, (-19, 28), (-29, 21)),
      trip(:cup, (36, -1), (23, -10)),
    ],
    Pull { bearing: 306, speed: 214 },
  )
}

fn musical_bowls() -> Level {
  Level(
    "Musical Bowls",
    "Any bowl will do for any place, and the nearest may not be the one.",
    :olive,
    Cloth {
      outline: box(-78, -48, 78, 48),
      holes: [box(-70, -40, -40, -24), box(-20, -42, 0, -30)],
    },
    [
      trip(:bowl, (-29, 24), (-14, 33)),
      trip(:bowl, (-12, 13), (19, 32)),
      trip(:bowl, (20, 11), (53, 31)),
      trip(:bowl, (-7, -12), (4, -5)),
      trip(:bowl, (26, -12), (36, -6)),
      trip(:bowl, (52, -23), (63, -16)),
    ],
    Pull { bearing: 121, speed: 230 },
  )
}

fn valentine() -> Level {
  Level(
    "Valentine",
    "Dinner by candlelight. Try not to break anything but the ice.",
    :cherry,
    Cloth { outline: heart(0.0, 0.0, 76.0), holes: [heart(-30.0, -24.0, 15.0)] },
    [
      trip(:plate, (-57, 3), (-47, 24)),
      trip(:plate, (23, 1), (35, 26)),
      trip(:glass, (-45, -18), (-38, -3)),
      trip(:glass, (43, -20), (52, -1)),
      trip(:candlestick, (-9, -2), (-1, 16)),
    ],
    Pull { bearing: 155, speed: 174 },
  )
}

fn the_cannon() -> Level {
  Level(
    "The Cannon",
    "A glancing knock sends both dishes off the line. The waiter used to play billiards.",
    :olive,
    Cloth { outline: polygon([(-16, -14), (78, -30), (78, 8), (-16, 24)]) },
    [
      trip(:plate, (4, -14), (-22, -3)),
      trip(:bowl, (-32, -17), (-51, -23)),
      trip(:cup, (20, 15), (2, 15)),
      trip(:bowl, (-7, 24), (-25, 34)),
      trip(:glass, (41, -18), (24, -15)),
    ],
    Pull { bearing: 261, speed: 220 },
  )
}

fn the_third_star() -> Level {
  Level(
    "The Third Star",
    "The inspector is in tonight, and has ordered everything that can fall over.",
    :midnight,
    Cloth { outline: star(78.0, 57.0, 6), holes: [disc(-4, -8, 9), disc(30, -32, 5)] },
    [
      trip(:stand, (5, 0), (-6, 6)),
      trip(:glass, (-31, 2), (-46, 10)),
      trip(:glass, (33, 21), (16, 30)),
      trip(:candlestick, (-5, -26), (-16, -20)),
      trip(:candlestick, (12, 17), (-5, 27)),
    ],
    Pull { bearing: 241, speed: 263 },
  )
}

fn the_banquet() -> Level {
  Level(
    "The Banquet",
    "Eight dishes, one yank. No pressure.",
    :plum,
    Cloth {
      outline: box(-79, -49, 79, 49),
      holes: [
        polygon([(-72, 0), (-52, -12), (-32, 0), (-52, 12)]),
        disc(-58, -32, 8),
        disc(-58, 32, 8),
      ],
    },
    [
      trip(:plate, (-13, -33), (-1, -33)),
      trip(:plate, (16, -32), (50, -33)),
      trip(:plate, (-9, 31), (4, 31)),
      trip(:plate, (21, 31), (61, 30)),
      trip(:glass, (-38, -17), (-25, -17)),
      trip(:glass, (-40, 21), (-28, 21)),
      trip(:stand, (-5, 4), (9, 4)),
      trip(:teapot, (21, -2), (57, -3)),
    ],
    Pull { bearing: 89, speed: 272 },
  )
}

fn first_cut() -> Level {
  Level(
    "First Cut",
    "One plate has too much gold behind it. Take the scissors, and cut some away.",
    :teal,
    Cloth { outline: box(-76, -46, 76, 46) },
    [
      trip(:plate, (10, -30), (56, -30)),
      trip(:plate, (10, 30), (30, 30)),
      trip(:bowl, (10, 0), (39, 0)),
      trip(:glass, (-34, -14), (-21, -14)),
    ],
    Pull { bearing: 90, speed: 270 },
    his_snips: [Snip { x: -50, y: 30 }],
  )
}

fn stand_easy() -> Level {
  Level(
    "Stand Easy",
    "A gap in the cloth gives a fruit stand time to find its feet.",
    :olive,
    Cloth { outline: box(-76, -46, 76, 46) },
    [
      trip(:stand, (0, 0), (-23, 0)),
      trip(:teapot, (20, -30), (-23, -30)),
      trip(:cup, (-10, 32), (-41, 32)),
      trip(:glass, (34, 16), (18, 16)),
    ],
    Pull { bearing: 270, speed: 250 },
    his_snips: [Snip { x: 50, y: 0 }, Snip { x: 50, y: 32 }],
  )
}

fn two_birds() -> Level {
  Level(
    "Two Birds",
    "Three dishes get too long a ride, and you have two snips. Look for a pair that share their gold.",
    :cornflower,
    Cloth { outline: box(-76, -46, 76, 46) },
    [
      trip(:glass, (-14, -13), (-2, -7)),
      trip(:plate, (-2, 24), (14, 33)),
      trip(:bowl, (26, 8), (58, 25)),
      trip(:cup, (41, -19), (64, -7)),
      trip(:cup, (-37, 29), (-25, 35)),
    ],
    Pull { bearing: 118, speed: 256 },
    his_snips: [Snip { x: -34, y: -20 }, Snip { x: -38, y: 8 }],
  )
}

fn the_fish_course() -> Level {
  Level(
    "The Fish Course",
    "The moths have made a start on this one. Finish the job.",
    :teal,
    Cloth {
      outline: polygon([
        (-78, 0), (-62, -30), (-36, -46), (-4, -48), (26, -36), (48, -16), (78, -42), (68, 0),
        (78, 42), (48, 16), (26, 36), (-4, 48), (-36, 46), (-62, 30),
      ]),
      holes: [disc(-54, -12, 6), disc(14, -18, 7), disc(26, 2, 6), disc(12, 22, 7)],
    },
    [
      trip(:bowl, (-15, 19), (-28, 24)),
      trip(:plate, (-45, 9), (-58, 14)),
      trip(:candlestick, (-57, -20), (-70, -15)),
      trip(:glass, (22, 24), (-5, 35)),
      trip(:teapot, (31, -12), (19, -7)),
    ],
    Pull { bearing: 248, speed: 240 },
    his_snips: [Snip { x: 52, y: -8 }, Snip { x: -4, y: -8 }, Snip { x: -12, y: -36 }],
  )
}

fn a_soft_touch() -> Level {
  Level(
    "A Soft Touch",
    "One bowl has just missed the cloth, and needs a knock. The teapot is a little too keen.",
    :plum,
    Cloth { outline: polygon([(-78, -48), (78, -48), (78, 2), (-78, 42)]) },
    [
      trip(:teapot, (0, 14), (28, 3)),
      trip(:bowl, (42, 12), (61, 18)),
      trip(:cup, (-3, -27), (19, -33)),
      trip(:bowl, (28, -16), (61, -25)),
      trip(:glass, (-42, 10), (-28, 6)),
      trip(:candlestick, (-39, -34), (-25, -38)),
    ],
    Pull { bearing: 75, speed: 231 },
    his_snips: [Snip { x: -43, y: 25 }, Snip { x: -38, y: -16 }, Snip { x: -6, y: -6 }],
  )
}

fn the_tailors_wedding() -> Level {
  Level(
    "The Tailor's Wedding",
    "Seven dishes, three snips, and the bride's best linen. Measure twice.",
    :midnight,
    Cloth {
      outline: polygon([
        (-79, -25), (-55, -49), (55, -49), (79, -25), (79, 25), (55, 49), (-55, 49), (-79, 25),
      ]),
      holes: [disc(-40, -22, 5), disc(-40, 22, 5), disc(0, -38, 5), disc(0, 38, 5), disc(0, 0, 6)],
    },
    [
      trip(:plate, (-25, -6), (-63, -19)),
      trip(:glass, (19, -32), (4, -37)),
      trip(:cup, (-8, 18), (-25, 12)),
      trip(:candlestick, (14, 5), (-2, 0)),
      trip(:stand, (-44, 36), (-61, 30)),
      trip(:glass, (45, -3), (31, -8)),
      trip(:cup, (18, -11), (-34, -29)),
    ],
    Pull { bearing: 289, speed: 224 },
    his_snips: [Snip { x: 56, y: 20 }, Snip { x: 54, y: -22 }, Snip { x: 14, y: 24 }],
  )
}
