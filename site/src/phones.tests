// How the page fits a phone or a laptop, and how it's scrolled on a phone.
import test_tabs { BrowserTab, css }
import ./helpers { cut, open_game, open_on_phone, table_button, watch_to_the_end }

with test_tabs

const stage = css("#stage")

fn is_in_sight(tab: BrowserTab, target: Str, width: Int, height: Int) -> Bool {
  box = tab.bounding_box(target)
  0.0 <= box.x <= F64(width) - box.width and 0.0 <= box.y <= F64(height) - box.height
}

test "the table and the button both fit the screen of a phone or a laptop" {
  (width, height) = each((360, 740), (1366, 700))
  tab = open_game()
  tab.resize(width, height)
  expect not tab.overflows_horizontally(css("html"))
  for target in [stage, "Yank!", "Chef's Surprise"] {
    expect is_in_sight(tab, target, width, height)
  }
}

test "the whole table, the scissors and the button are in sight together, upright or sideways" {
  set_time_limit(2m)
  (width, height) = each((360, 640), (844, 390), (1366, 700))
  tab = open_game()
  tab.resize(width, height)
  for number in 13..=18 {
    tab.click(table_button(number))
    cut(tab, [(-40, 0), (0, 0), (40, 0)])
    expect not tab.overflows_horizontally(css("html"))
    for target in [css("h1"), stage, css("#scissors"), "Yank!", css(".prompt")] {
      expect is_in_sight(tab, target, width, height)
    }
  }
}

test "a small phone on its side shows the whole picture and the button together" {
  set_time_limit(2m)
  (width, height) = each((568, 320), (592, 336), (608, 336))
  tab = open_on_phone(width, height)
  for number in [1, 18] {
    tab.tap(table_button(number))
    expect is_in_sight(tab, stage, width, height) and is_in_sight(tab, "Yank!", width, height)
    expect not tab.overflows_horizontally(css("html"))
  }
}

// These include each side of every width at which the styles change.
const widths: List<Int> = [320, 360, 480, 567, 568, 608, 609, 667, 736, 844, 960, 961, 1120, 1121]

test "any sideways phone from 568 by 320 up shows the whole picture and the button together" {
  set_time_limit(3m)
  tab = open_on_phone(568, 320)
  tab.tap(table_button(each(1, 18)))
  for width in widths.filter(width => width >= 568) {
    for height in [320, 360, 390, 430, 512] {
      tab.resize(width, height)
      hidden = [stage, "Yank!"].filter(target => not is_in_sight(tab, target, width, height))
      expect (width, height, hidden) == (width, height, [])
      expect not tab.overflows_horizontally(css("html"))
    }
  }
}

test "the smallest of those phones does so at every table, however long its note" {
  set_time_limit(2m)
  tab = open_on_phone(568, 320)
  for number in 1..=19 {
    tab.tap(if number == 19 { "Chef's Surprise" } else { table_button(number) })
    expect is_in_sight(tab, stage, 568, 320) and is_in_sight(tab, "Yank!", 568, 320)
  }
}

// A swipe on the picture is a yank, so there always has to be somewhere else for a thumb.
test "on any screen, the picture leaves room to scroll by" {
  set_time_limit(3m)
  tab = open_on_phone(360, 640)
  for width in widths {
    for height in [200, 260, 320, 400, 512, 513, 640] {
      tab.resize(width, height)
      spare_height = F64(height) - tab.bounding_box(stage).height
      expect (width, height, spare_height >= 48.0) == (width, height, true)
    }
  }
}

test "an upright phone has the panel below the picture, and a wider screen has it alongside" {
  (width, height, picture_width) = each((360, 640, 344.0), (640, 360, 344.0), (1366, 768, 936.0))
  tab = open_on_phone(width, height)
  (picture, panel) = (tab.bounding_box(stage), tab.bounding_box(css("aside")))
  expect picture.width == picture_width
  expect if width < height { panel.x == picture.x } else { panel.y == picture.y }
}

// Tells style.css's five layouts apart by what's on the screen.
fn layout_of(tab: BrowserTab) -> Str {
  (picture, panel) = (tab.bounding_box(stage), tab.bounding_box(css("aside")))
  is_stacked = panel.y > picture.y
  has_two_rows = tab.bounding_box("Chef's Surprise").y > tab.bounding_box(table_button(1)).y
  are_sliders_last = tab.bounding_box("Faster").y > tab.bounding_box("Yank!").y
  match (is_stacked, has_two_rows, are_sliders_last) {
    (true, true, true) => if picture.width == panel.width { "phone" } else { "small sideways" }
    (true, false, false) => "tablet"
    (false, false, true) => "sideways"
    (false, false, false) => "wide"
    else => "a mixture"
  }
}

test "screens on each side of every boundary get the layout that's meant for them" {
  set_time_limit(2m)
  tab = open_on_phone(360, 640)
  for (width, height, layout) in [
    (320, 320, "phone"),
    (608, 513, "phone"),
    (608, 900, "phone"),
    (609, 609, "tablet"),
    (960, 960, "tablet"),
    (321, 260, "small sideways"),
    (567, 320, "small sideways"),
    (568, 320, "sideways"),
    (608, 512, "sideways"),
    (1366, 512, "sideways"),
    (609, 513, "wide"),
    (960, 959, "wide"),
    (961, 1200, "wide"),
    (1366, 513, "wide"),
  ] {
    tab.resize(width, height)
    expect (width, height, layout_of(tab)) == (width, height, layout)
  }
}

// The two heights are on the screen, wherever the page has been scrolled to.
fn swipe(tab: BrowserTab, x: F64, from: F64, to: F64) {
  body = css("body")
  top = tab.bounding_box(body).y
  tab.finger_down(body, x, from - top)
  tab.finger_move(body, x, to - top)
  tab.finger_up()
}

test "swiping beside the picture reaches the list, and spends nothing" {
  tab = open_on_phone(592, 336)
  tab.tap("Yank!")
  watch_to_the_end(tab)
  for _ in 0..5 { swipe(tab, 440.0, 300.0, 140.0) }
  expect is_in_sight(tab, css(".yanks"), 592, 336) and not tab.is_visible("Whoosh…")
  expect tab.texts(css(".yanks tbody tr")) == ["1 45° at 3.00 m/s 0 of 4 Forget"]
  expect tab.count(css(".stake .earned")) == 3
}
