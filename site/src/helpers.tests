import test_tabs { BrowserTab, becomes_true, css, open_tab }

// Few frames are drawn, which makes the swings quick to test.
pub fn open_page() -> BrowserTab {
  tab = open_tab("/")
  tab.set_frame_rate(2)
  tab
}

pub fn wait_for_swing(tab: BrowserTab) {
  expect becomes_true(60s, () => tab.count(css(".leaf[aria-busy=true]")) == 0)
}

// Presses a button that moves the swing, and waits until she hangs still.
pub fn swing(tab: BrowserTab, button: Str) {
  tab.click(button)
  wait_for_swing(tab)
}

pub fn heading(tab: BrowserTab) -> Text { tab.texts(css(".leaf h2")).join("|") }
