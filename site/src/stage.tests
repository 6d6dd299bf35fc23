import test_tabs { BrowserTab, TestColor, css }
import ./helpers {
  color_on_table, cut_by_keys, is_sky_blue, open_at, open_game, set_pull, table_button, yank,
}

with test_tabs

fn is_wood(color: TestColor) -> Bool { color.r > color.g + 30 and color.g > color.b + 25 }

fn is_cherry(color: TestColor) -> Bool { color.r > color.g + 50 and color.g < color.b + 10 }

test "the cloth is drawn where the rules have it" {
  tab = open_game()

  // It runs from (-72, -40) to (60, 44).
  expect is_cherry(color_on_table(tab, -69.0, -37.0)) and is_cherry(color_on_table(tab, 57.0, 41.0))
  expect is_wood(color_on_table(tab, -74.0, -37.0)) and is_wood(color_on_table(tab, -69.0, -42.0))
  expect is_wood(color_on_table(tab, 62.0, 41.0)) and is_wood(color_on_table(tab, 57.0, 47.0))
}

fn is_china(color: TestColor) -> Bool { color.r > 220 and color.g > 220 and color.b > 200 }

test "the plate is drawn where it starts" {
  tab = open_game()
  expect is_china(color_on_table(tab, -6.0, 26.0)) and is_cherry(color_on_table(tab, -20.0, 26.0))
}

test "a place's ring is five centimeters wider than its dish" {
  tab = open_game()

  // The plate's place is at (22, 26), and the ring shades the cloth inside it.
  (inside, outside) = (color_on_table(tab, 36.5, 26.0), color_on_table(tab, 38.5, 26.0))
  expect is_cherry(outside) and inside.r < outside.r - 15
}

test "a yank takes the cloth away and moves the plate, and laying it again undoes both" {
  tab = open_game()
  yank(tab, 90, 260)
  expect is_china(color_on_table(tab, 21.0, 26.0)) and is_wood(color_on_table(tab, -6.0, 26.0))
  tab.click(table_button(1, stars: 3))
  expect is_china(color_on_table(tab, -6.0, 26.0)) and is_cherry(color_on_table(tab, -20.0, 31.0))
}

fn is_gilded(color: TestColor) -> Bool { color.r > 180 and color.g > 105 and color.b < 100 }

test "the cloth that will pass under the plate is picked out in gold" {
  tab = open_game()
  set_pull(tab, 90, 300)
  expect is_gilded(color_on_table(tab, -60.0, 26.0)) and is_cherry(color_on_table(tab, 50.0, 30.0))
  set_pull(tab, 270, 300)
  expect is_gilded(color_on_table(tab, 50.0, 26.0)) and is_cherry(color_on_table(tab, -60.0, 30.0))
  expect not is_gilded(color_on_table(tab, -60.0, 26.0))
}

test "a cross marks where the latest yank left the plate" {
  tab = open_game()
  expect not is_sky_blue(color_on_table(tab, 9.6, 26.0))
  yank(tab, 90, 320)
  tab.click("Lay it again")
  expect is_sky_blue(color_on_table(tab, 9.6, 26.0))
}

fn is_tag(color: TestColor) -> Bool { color.r < 60 and color.g < 60 and color.b < 60 }

test "a place's tag moves off the near edge of its ring when a dish would hide it" {
  tab = open_at(3)

  // Of the two glasses' rings, the fruit stand hides the near edge of the one at (-23, -27).
  expect is_tag(color_on_table(tab, -23.0, 43.0))
  expect is_tag(color_on_table(tab, -23.0, -37.0))
}

fn is_linen(color: TestColor) -> Bool { color == TestColor { r: 236, g: 220, b: 184, a: 255 } }

test "the mats come out only when the whole table is set" {
  tab = open_game()

  // This leaves just the candlestick in its place, at about (-20, -30).
  yank(tab, 90, 290)
  expect not is_linen(color_on_table(tab, -25.3, -30.0))
    and not is_linen(color_on_table(tab, 14.0, 39.5))
  yank(tab, 90, 260)
  expect is_linen(color_on_table(tab, 21.0, 39.5))
}

test "the replay shows any moment of the latest yank, and doesn't count as another" {
  tab = open_game()
  slider = css("input[aria-label=Replay]")
  expect not tab.is_visible(slider)
  yank(tab, 90, 260)

  // After 0.2 s the cloth's left edge has gone 52 cm, to -20, and the plate 5 cm, to -1.
  tab.type(slider, "100")
  expect tab.texts(css(".moment")) == ["0.20 s"]
  expect is_wood(color_on_table(tab, -22.0, 40.0)) and is_cherry(color_on_table(tab, -17.0, 40.0))
  expect is_china(color_on_table(tab, 3.0, 25.0)) and is_cherry(color_on_table(tab, -13.5, 25.0))
  expect tab.has_text(css(".tally"), "Yank 1,") and tab.is_visible("Next table")
}

test "a hole shows the wood, and breaks the gold strip that crosses it" {
  tab = open_at(5)
  set_pull(tab, 74, 300)

  // The strip behind the bowl at (17, 0) passes through the hole around (-24, 9).
  (on_cloth, in_hole) = (color_on_table(tab, -3.0, 5.7), color_on_table(tab, -24.0, 11.8))
  expect on_cloth.r > 120 and on_cloth.g > 145
  expect is_wood(in_hole) and in_hole.g < 135
}

test "a dish's dotted line runs the way of the pull" {
  tab = open_game()
  set_pull(tab, 270, 300)
  expect is_china(color_on_table(tab, -18.4, 26.0))
  set_pull(tab, 90, 300)
  expect not is_china(color_on_table(tab, -18.4, 26.0))
}

fn is_green(color: TestColor) -> Bool { color.g > 200 and color.r < 170 }

test "a ring turns green only when its dish is in it" {
  tab = open_game()

  // This is the right edge of the candlestick's ring.
  yank(tab, 90, 320)
  expect not is_green(color_on_table(tab, -7.4, -30.0))
  yank(tab, 90, 290)
  expect is_green(color_on_table(tab, -7.4, -30.0))
}

fn is_silver(color: TestColor) -> Bool { color.b >= color.r and color.r > 90 }

test "a fruit stand that topples as it skids is drawn lying forward" {
  tab = open_at(3)
  yank(tab, 90, 255)
  expect tab.texts(css(".remarks li"))[0] == "fruit stand toppled"

  // Its foot stops at (25, -1), and its dish is 25 cm up its stem.
  expect is_silver(color_on_table(tab, 50.0, -3.0)) and is_wood(color_on_table(tab, 0.0, -3.0))
}

fn is_teal(color: TestColor) -> Bool { color.g > color.r + 30 and color.b > color.r + 30 }

fn is_gold_on_teal(color: TestColor) -> Bool { color.r > 120 and color.g > 145 }

test "a snip shows the wood and breaks the gold strip at once, and mending undoes both" {
  tab = open_at(13)
  set_pull(tab, 90, 270)
  cut_by_keys(tab, [(-50, 30)])
  expect is_wood(color_on_table(tab, -50.0, 22.5)) and is_teal(color_on_table(tab, -50.0, 18.0))
  expect is_wood(color_on_table(tab, -57.0, 30.0)) and color_on_table(tab, -57.0, 30.0).g < 135
  expect is_gold_on_teal(color_on_table(tab, -63.0, 30.0))
  tab.click("Mend snip 1")
  expect is_teal(color_on_table(tab, -50.0, 22.5))
    and is_gold_on_teal(color_on_table(tab, -57.0, 30.0))
}

test "there's no cloth where two snips overlap" {
  tab = open_at(14)
  cut_by_keys(tab, [(55, -30), (65, -30)])
  expect is_wood(color_on_table(tab, 60.0, -34.0)) and not is_wood(color_on_table(tab, 60.0, -42.0))
}

test "a snip goes with the cloth" {
  tab = open_at(13)
  cut_by_keys(tab, [(-60, 30)])
  yank(tab, 90, 250)

  // After 0.1 s the cloth has gone 25 cm.
  tab.type(css("input[aria-label=Replay]"), "50")
  expect is_wood(color_on_table(tab, -35.0, 30.0)) and is_teal(color_on_table(tab, -47.0, 30.0))
}

test "the crosses are about the snips that the yank had" {
  tab = open_at(13)
  yank(tab, 90, 270)
  cut_by_keys(tab, [(-50, 30)])
  expect is_sky_blue(color_on_table(tab, 56.3, 30.0))
    and not is_sky_blue(color_on_table(tab, 30.0, 30.0))
}

// The colors of a line across an edge, from a centimeter inside it to a centimeter outside.
fn across_edge(tab: BrowserTab, x: F64, y: F64) -> List<TestColor> {
  List.filled_by(11, step => color_on_table(tab, x - 1.0 + F64(step) / 5.0, y))
}

fn is_pink(color: TestColor) -> Bool { color.r > 230 and color.g < 170 and color.b > 200 }

test "a ring's edge is cream, a hole's is dark, and a snip's is pink, even under a plate" {
  tab = open_at(7)
  (ring, hole) = (across_edge(tab, -13.5, -37.0), across_edge(tab, 61.0, 0.0))
  expect ring.any(is_china) and not ring.any(is_pink)
  expect hole.any(is_tag) and not hole.any(is_china) and not hole.any(is_pink)

  tab.click(table_button(13))
  cut_by_keys(tab, [(10, 30)])
  expect across_edge(tab, 20.0, 30.0).any(is_pink)
}
