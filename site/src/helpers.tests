import test_tabs { BrowserTab, becomes_true, css, open_tab, wait }

// Few frames keep the tests quick.
pub fn open_game(address: Str = "/") -> BrowserTab {
  tab = open_tab(address)
  tab.set_frame_rate(10)
  wait(200ms)
  tab
}

pub fn set_pull(tab: BrowserTab, bearing: Int, speed: Int) {
  tab.type(css("input[aria-label=Direction]"), "{bearing}")
  tab.type(css("input[aria-label=Speed]"), "{speed}")
}

pub fn watch_to_the_end(tab: BrowserTab) {
  expect tab.is_visible("Whoosh…")
  expect becomes_true(20s, () => not tab.is_visible("Whoosh…"))
}

pub fn yank(tab: BrowserTab, bearing: Int, speed: Int) {
  set_pull(tab, bearing, speed)
  tab.click("Yank!")
  watch_to_the_end(tab)
}

pub fn readings(tab: BrowserTab) -> List<Text> { tab.texts(css(".reading")) }
