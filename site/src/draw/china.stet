// What each kind of dish looks like. All are round, so they're described as a potter would turn
// them, by their radius at each height, in centimeters.
import ../rules/crockery { Kind }

pub table Glaze | light: Str                | middle: Str               | dark: Str {
  porcelain     | "#ffffff"                 | "#efeae0"                 | "#b4ab9c"
  mustard       | "#f7d06a"                 | "#dfa02c"                 | "#8f5c12"
  rose          | "#ffe0e2"                 | "#f0a5b0"                 | "#a85e6e"
  jade          | "#b5ecd4"                 | "#4fae8c"                 | "#1f5e4b"
  brass         | "#fff0b0"                 | "#d9a83e"                 | "#7a5210"
  silver        | "#ffffff"                 | "#bcc4cc"                 | "#626b78"
  crystal       | "rgb(255 255 255 / 0.85)" | "rgb(215 235 245 / 0.45)" | "rgb(225 240 250 / 0.75)"
  wine          | "#c2294b"                 | "#8a1030"                 | "#4c0618"
  apple         | "#ff8a70"                 | "#d42f2a"                 | "#7a1212"
  orange        | "#ffd080"                 | "#f58d1c"                 | "#a54c06"
  pear          | "#e8f59a"                 | "#a3c43a"                 | "#55741a"
  grape         | "#c79ae0"                 | "#74389b"                 | "#38154f"
}

// In a pair of numbers, the first is across from the dish's axis and the second is up from its
// foot.
pub type Piece =
  | body(glaze: Glaze, profile: List<(F64, F64)>)
  | face(color: Text, radius: F64, height: F64)
  | rim(color: Text, radius: F64, height: F64, thickness: F64)
  | handle(glaze: Glaze, thickness: F64, curve: [(F64, F64); 4])
  | ball(glaze: Glaze, radius: F64, center: (F64, F64))
  | flame(height: F64)

// The pieces are in the order that they're painted when they're seen from above.
pub fn pieces(kind: Kind) -> List<Piece> {
  match kind {
    :plate => [
      :body(:porcelain, [(6.0, 0.0), (10.5, 1.6), (10.5, 2.5)]),
      :face("#fdfbf6", 10.4, 2.5),
      :rim("#2f5fa8", 9.4, 2.5, 0.9),
      :rim("#7fa3d6", 8.2, 2.5, 0.25),
      :face("#d9d3c6", 6.8, 2.2),
      :face("#f6f2e9", 6.5, 1.7),
    ]
    :bowl => [
      :body(:mustard, [(4.0, 0.0), (6.4, 2.0), (7.6, 4.5), (8.0, 7.0)]),
      :face("#fbe6a8", 7.9, 7.0),
      :face("#d9bd76", 7.1, 7.0),
      :face("#d4502a", 6.3, 5.9),
      :rim("#f8dcc0", 2.2, 5.9, 0.5),
      :face("#3f7d32", 0.8, 5.9),
    ]
    :cup => [
      :body(:porcelain, [(4.0, 0.0), (6.5, 1.0)]),
      :face("#fdf6f2", 6.4, 1.2),
      :rim("#e08c9b", 5.8, 1.2, 0.5),
      :handle(:rose, 0.9, [(3.8, 7.0), (8.2, 9.0), (8.2, 1.5), (3.0, 2.5)]),
      :body(:rose, [(2.2, 1.0), (3.6, 3.0), (4.2, 7.0)]),
      :face("#fffaf5", 4.1, 7.0),
      :face("#96501f", 3.3, 6.5),
    ]
    :teapot => [
      :handle(:jade, 1.3, [(-6.0, 12.0), (-13.5, 16.0), (-13.5, 2.0), (-6.0, 3.0)]),
      :handle(:jade, 2.1, [(6.0, 4.0), (11.0, 4.0), (8.5, 12.0), (11.5, 14.0)]),
      :body(:jade, [(5.0, 0.0), (7.2, 3.0), (7.8, 6.5), (7.0, 10.0), (4.4, 13.0)]),
      :rim("#e9c766", 4.2, 12.6, 0.45),
      :body(:jade, [(3.8, 13.0), (2.0, 14.4)]),
      :ball(:brass, 1.2, (0.0, 15.2)),
    ]
    :glass => [
      :body(:crystal, [(3.25, 0.0), (0.5, 0.8), (0.4, 9.0), (3.6, 11.5), (4.4, 14.5), (3.7, 19.0)]),
      :rim("rgb(255 255 255 / 0.8)", 3.2, 0.0, 0.2),
      :rim("rgb(255 255 255 / 0.9)", 3.7, 19.0, 0.25),
    ]
    :candlestick => [
      :body(:brass, [(3.6, 0.0), (3.6, 0.8), (1.0, 2.4)]),
      :body(:brass, [(0.8, 2.4), (0.7, 5.0), (1.7, 7.0), (0.7, 9.0), (0.7, 13.0)]),
      :body(:brass, [(0.7, 12.5), (2.6, 14.0)]),
      :body(:porcelain, [(1.1, 14.5), (1.0, 28.0)]),
    ]
    :stand => [
      :body(:silver, [(4.5, 0.0), (4.5, 0.8), (1.2, 3.0)]),
      :body(:silver, [(1.0, 3.0), (0.8, 7.0), (1.9, 9.5), (0.8, 12.0), (1.0, 22.0)]),
      :body(:silver, [(1.5, 22.0), (7.0, 24.5), (10.0, 27.0)]),
      :face("#f4f7fa", 9.9, 27.0),
      :face("#9aa4b0", 9.0, 27.0),
    ]
  }
}

// What a dish loses if it topples.
pub fn contents(kind: Kind) -> List<Piece> {
  match kind {
    :glass => [:body(:wine, [(0.8, 9.8), (3.2, 11.8), (3.9, 14.5)]), :face("#a81c3f", 3.8, 14.5)]
    :candlestick => [:flame(28.5)]
    :stand => [
      :ball(:pear, 3.3, (-3.2, 34.0)),
      :ball(:orange, 3.4, (3.4, 34.0)),
      :ball(:apple, 3.4, (-5.0, 28.0)),
      :ball(:pear, 3.1, (5.4, 28.0)),
      :ball(:apple, 3.3, (0.2, 36.5)),
      :ball(:orange, 3.5, (0.0, 26.5)),
      :ball(:grape, 1.4, (3.6, 23.5)),
      :ball(:grape, 1.4, (5.6, 23.8)),
      :ball(:grape, 1.4, (4.6, 21.0)),
    ]
    else => []
  }
}
