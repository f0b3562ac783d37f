import json
import test_tabs { BrowserTab, becomes_true, css, open_blank_tab, open_tab }
import ./rules/bookmark { Bookmark }
import ./rules/plan { Chance, Change, Plan }
import ./rules/swing { Stop }
import ./views/clues { pin_of }
import ./views/words { title_of }

// Few frames are drawn, which makes the swings quick to test.
pub fn open_page(browser: Str = "main") -> BrowserTab {
  tab = open_tab("/", browser: browser)
  tab.set_frame_rate(2)
  tab
}

// A game with these changes, in which she has been as high as the swing goes. It asks for less
// motion, so that the picture stands still.
pub fn open_game(plan: Plan, kept: [Change] = []) -> BrowserTab {
  tab = open_blank_tab()
  tab.set_reduced_motion(true)
  tab.store(:local, "bookmark", json.encode(Bookmark { plan, highest: :sixty_years, kept }))
  tab.visit("/")
  tab.set_frame_rate(2)
  tab
}

pub fn wait_for_swing(tab: BrowserTab) {
  expect becomes_true(60s, () => tab.count(css(".leaf[aria-busy=true]")) == 0)
}

// Presses a button that moves the swing, and waits until she hangs still.
pub fn swing(tab: BrowserTab, button: Str) {
  tab.click(button)
  wait_for_swing(tab)
}

pub fn go_to(tab: BrowserTab, stop: Stop) {
  swing(tab, css(".mark[aria-label='{title_of(stop)}']"))
}

pub fn heading(tab: BrowserTab) -> Text { tab.texts(css(".leaf h2")).join("|") }

// Looks at a thing in the past, presses one of its buttons, and waits for any swing that follows.
pub fn tamper(tab: BrowserTab, thing: Str, button: Str) {
  if tab.attribute(thing, "aria-expanded") != "true" { tab.click(thing) }
  swing(tab, button)
}

// Swings back to a change's time, and asks for it by the page's own buttons.
pub fn make_change(tab: BrowserTab, change: Change) {
  go_to(tab, :back(change.chance.reach))
  button = if change.act is none { "Put it back as it was" } else { change.describe() }
  tamper(tab, pin_of(change.chance).name, button)
}

// Asks for a change that has to be refused, and shuts the refusal.
pub fn be_refused(tab: BrowserTab, change: Change) {
  make_change(tab, change)
  tab.click("Try something else")
}

// Opens the notebook, reads some of it, and shuts it again.
pub fn in_notebook(tab: BrowserTab, selector: Str) -> List<Text> {
  tab.click("Notebook")
  found = tab.texts(css(selector))
  tab.press("escape")
  found
}

// Opens the notebook, presses a change's "Cross it out", and waits for any swing that follows.
pub fn cross_out(tab: BrowserTab, chance: Chance) {
  tab.click("Notebook")
  swing(tab, css("#standing-{chance.name} button", text: "Cross it out"))
}

// The notebook has to be open.
pub fn open_trail(tab: BrowserTab, chance: Chance) {
  tab.click(css("#standing-{chance.name} [aria-expanded]"))
}

pub fn outlook(tab: BrowserTab) -> Text { tab.texts(css(".outlook h3")).join("|") }

// A phone that's upright, and one that's on its side.
pub const phones: List<(Int, Int)> = [(390, 760), (844, 390)]

// Phones on their sides, under their browsers' bars.
pub const short_phones: List<(Int, Int)> = [(640, 280), (800, 280), (740, 300), (844, 340)]

// Whether all of an element is in a window of this size.
pub fn is_in_sight(tab: BrowserTab, target: Str, size: (Int, Int)) -> Bool {
  tab.bounding_boxes(target).all(box => {
    box.x >= 0.0
      and box.x + box.width <= F64(size.0)
      and box.y >= 0.0
      and box.y + box.height <= F64(size.1)
  })
}
