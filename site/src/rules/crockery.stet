// The kinds of dish, and their measurements.

pub type Millimeters = Int where 10 <= it <= 500

// The cloth's friction on a dish, as a percentage of the dish's weight.
pub type Grip = Int where 10 <= it <= 100

// All that decides whether a dish topples. `base` is the width of its foot.
pub data Build { height: Millimeters, base: Millimeters, grip: Grip }

// Friction at the foot has to outweigh the foot's leverage before a dish can rock at all.
pub fn Build.can_rock(self) -> Bool { @grip * @height > 100 * @base }

// `width` is measured at the widest part, which is where two dishes touch.
pub table Kind | noun: Str | width: Millimeters | height: Millimeters | base: Millimeters
    | grip: Grip {
  plate       | "plate"       | 210 | 25  | 120 | 26
  bowl        | "soup bowl"   | 160 | 70  | 80  | 19
  cup         | "teacup"      | 130 | 70  | 80  | 31
  teapot      | "teapot"      | 180 | 150 | 100 | 42
  glass       | "wine glass"  | 90  | 190 | 65  | 36
  candlestick | "candlestick" | 90  | 280 | 72  | 30
  stand       | "fruit stand" | 200 | 300 | 90  | 34
}

pub fn Kind.build(self) -> Build { Build { height: @height, base: @base, grip: @grip } }

// In micrometers, as positions are.
pub fn Kind.radius(self) -> Int { @width * 500 }

expect Kind.all.filter(kind => kind.build().can_rock()) == [:glass, :candlestick, :stand]
