import test_tabs { BrowserTab, TestColor, becomes_true, css, open_blank_tab, wait }

pub const save_key = "tablecloth-stars"

fn load_game(tab: BrowserTab) -> BrowserTab {
  tab.visit("/")

  // Few frames keep the tests quick.
  tab.set_frame_rate(10)
  wait(200ms)
  tab
}

pub fn open_game() -> BrowserTab { load_game(open_blank_tab()) }

pub fn open_with_save(text: Str) -> BrowserTab {
  tab = open_blank_tab()
  tab.store(:local, save_key, text)
  load_game(tab)
}

pub fn open_on_laptop() -> BrowserTab {
  tab = open_blank_tab()
  tab.resize(1366, 768)
  load_game(tab)
}

// With a touch screen, the buttons are larger.
pub fn open_on_phone(width: Int, height: Int) -> BrowserTab {
  tab = open_blank_tab()
  tab.add_touch_screen()
  tab.resize(width, height)
  load_game(tab)
}

// Stars are saved under these names, so they're written out and not taken from the menu.
const table_names: List<Text> = [
  "Table for One",
  "Tea for Two",
  "The Centerpiece",
  "The Pennant",
  "Moths!",
  "After You",
  "Grandmother's Doily",
  "Musical Bowls",
  "Valentine",
  "The Cannon",
  "The Third Star",
  "The Banquet",
  "First Cut",
  "Stand Easy",
  "Two Birds",
  "The Fish Course",
  "A Soft Touch",
  "The Tailor's Wedding",
]

// Tables are numbered from 1 here, as they are on the page. The button is only found if it has the
// right name and says that its table has this many stars.
pub fn table_button(number: Int, stars: Int = 0) -> Text {
  name = table_names[number - 1]
  label = "Table {number}: {name}, {stars.with_noun("star")}"
  css("nav button:nth-child({number})[aria-label=\"{label}\"][data-tip=\"{name}\"]")
}

pub fn open_at(number: Int) -> BrowserTab {
  tab = open_game()
  tab.click(table_button(number))
  tab
}

// A test's steps take no time, so without this the page could take a click or tap for the second
// half of the one before, and drop it (double_press.stet).
pub fn outwait_double_press() { wait(600ms) }

pub fn take_both_hints(tab: BrowserTab) {
  second = if tab.is_visible(css("#scissors")) { "Hint: speed and snips" } else { "Hint: speed" }
  tab.click("Hint: direction")
  outwait_double_press()
  tab.click(second)
}

pub fn snips(tab: BrowserTab) -> List<Text> { tab.texts(css(".snip b")) }

// This leaves the scissors on.
pub fn cut_by_keys(tab: BrowserTab, spots: [(Int, Int)]) {
  for (x, y) in spots {
    if not tab.is_visible("Cut a snip") { tab.click(css("#scissors")) }
    tab.press_in("Cut a snip", "enter")
    move_by_keys(tab, x, "left", "right")
    move_by_keys(tab, y, "up", "down")
  }
}

fn move_by_keys(tab: BrowserTab, distance: Int, less: Str, more: Str) {
  key = if distance < 0 { less } else { more }
  for _ in 0..distance.abs() / 10 { tab.press("shift+{key}") }
  for _ in 0..distance.abs() % 10 { tab.press(key) }
}

pub fn set_pull(tab: BrowserTab, bearing: Int, speed: Int) {
  tab.type(css("input[aria-label=Direction]"), "{bearing}")
  tab.type(css("input[aria-label=Speed]"), "{speed}")
}

pub fn watch_to_the_end(tab: BrowserTab) {
  expect tab.is_visible("Whoosh…")
  expect becomes_true(20s, () => not tab.is_visible("Whoosh…"))
}

pub fn yank(tab: BrowserTab, bearing: Int, speed: Int) {
  if tab.is_visible("Lay it again") { tab.click("Lay it again") }
  set_pull(tab, bearing, speed)
  tab.click("Yank!")
  watch_to_the_end(tab)
}

pub fn readings(tab: BrowserTab) -> List<Text> { tab.texts(css(".reading")) }

// The table is still laid and aimed as it was on arrival, and has no report.
pub fn expect_no_yank(tab: BrowserTab) {
  expect tab.is_visible("Yank!") and readings(tab) == ["45°", "3.00 m/s"]
  expect tab.count(css(".tally")) == 0
}

// The window loses the focus.
pub fn leave_the_window(tab: BrowserTab) {
  tab.hide()
  tab.show()
}

// Where a point of the table's top, which is given in centimeters, is in the canvas.
pub fn on_screen(tab: BrowserTab, x: F64, y: F64) -> (F64, F64) {
  scale = tab.bounding_box(css("#stage")).width / 186.0
  ((x + 93.0) * scale, (y * 0.8 + 66.0) * scale)
}

pub fn color_on_table(tab: BrowserTab, x: F64, y: F64) -> TestColor {
  (across, down) = on_screen(tab, x, y)
  tab.color_at(css("#stage"), across, down)
}

pub fn point_at(tab: BrowserTab, x: F64, y: F64) {
  (across, down) = on_screen(tab, x, y)
  tab.point_at(css("#stage"), across, down)
}

pub fn click_at(tab: BrowserTab, x: F64, y: F64) {
  point_at(tab, x, y)
  tab.pointer_down()
  tab.pointer_up()
}

// This leaves the scissors on.
pub fn cut(tab: BrowserTab, spots: [(Int, Int)]) {
  if not tab.is_visible("Cut a snip") { tab.click(css("#scissors")) }
  for (x, y) in spots { click_at(tab, F64(x), F64(y)) }
}

pub fn is_sky_blue(color: TestColor) -> Bool { color.b > 220 and color.r < 190 }

// Both taps land on one spot of the screen, however the page has moved under it.
pub fn double_tap(tab: BrowserTab, target: Str) {
  box = tab.bounding_box(target)
  for _ in 0..2 {
    page = tab.bounding_box(css("body"))
    tab.finger_down(
      css("body"),
      box.x + box.width / 2.0 - page.x,
      box.y + box.height / 2.0 - page.y,
    )
    tab.finger_up()
  }
}
