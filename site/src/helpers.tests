// What the page tests share. A "tab" is one open copy of the page, and a "window" is only a size.
import json
import test_tabs { BrowserTab, TestColor, becomes_true, css, open_blank_tab, open_tab, wait }
import ./paint/pen { width }
import ./rules/bookmark { Bookmark }
import ./rules/plan { Chance, Change, Plan, chances_at }
import ./rules/swing { Stop }
import ./views/words { title_of }

// Opens whatever game the browser has saved. Few frames are drawn, which makes the swings quick to
// test. Tabs share their saves unless they name different browsers.
pub fn open_page(browser: Str = "main") -> BrowserTab {
  tab = open_tab("/", browser: browser)
  tab.set_frame_rate(2)
  tab
}

// With less motion the clouds stand still, so that two pictures can be compared.
pub fn open_still_page() -> BrowserTab {
  tab = open_page()
  tab.set_reduced_motion(true)
  wait(1s)
  tab
}

// Opens a saved game's text. It asks for less motion, so that the picture stands still.
pub fn open_save(text: Str, browser: Str = "main") -> BrowserTab {
  tab = open_blank_tab(browser: browser)
  tab.set_reduced_motion(true)
  tab.store(:local, "bookmark", text)
  tab.visit("/")
  tab.set_frame_rate(2)
  tab
}

// Opens a game with these changes, in which she has been as high as the swing goes.
pub fn open_game(plan: Plan, kept: [Change] = []) -> BrowserTab {
  open_save(json.encode(Bookmark { plan, highest: :sixty_years, kept }))
}

pub fn saved_text(tab: BrowserTab) -> Text {
  tab.stored(:local, "bookmark") else panic("nothing is saved")
}

pub fn saved_game(tab: BrowserTab) -> Bookmark { json.decode<Bookmark>(saved_text(tab)) }

pub fn wait_for_swing(tab: BrowserTab) {
  expect becomes_true(60s, () => tab.count(css(".leaf[aria-busy=true]")) == 0)
}

// Presses a button that moves the swing, and waits until she hangs still.
pub fn swing(tab: BrowserTab, button: Str) {
  tab.click(button)
  wait_for_swing(tab)
}

pub fn go_to(tab: BrowserTab, stop: Stop) {
  swing(tab, css(".mark[aria-label='{title_of(stop)}']"))
}

pub fn heading(tab: BrowserTab) -> Text { tab.texts(css(".leaf h2")).join("|") }

// Looks at a thing in the past, presses one of its buttons, and waits for any swing that follows.
pub fn tamper(tab: BrowserTab, thing: Str, button: Str) {
  if tab.attribute(thing, "aria-expanded") != "true" { tab.click(thing) }
  swing(tab, button)
}

// Swings back to a change's time, and asks for it by the page's own buttons.
pub fn make_change(tab: BrowserTab, change: Change) {
  go_to(tab, :back(change.chance.reach))
  button = if change.act is none { "Put it back as it was" } else { change.describe() }
  tamper(tab, change.chance.thing, button)
}

// Saves Biscuit. Unlike `make_change`, this works before she has reached any height.
pub fn hide_letter(tab: BrowserTab) {
  swing(tab, "Swing back")
  tamper(tab, "The furled umbrella", "Hide a letter in Mr Finch's umbrella")
}

// Asks for a change that has to be refused, and shuts the refusal.
pub fn be_refused(tab: BrowserTab, change: Change) {
  make_change(tab, change)
  tab.click("Try something else")
}

// Opens the notebook, reads some of it, and shuts it again.
pub fn in_notebook(tab: BrowserTab, selector: Str) -> List<Text> {
  tab.click("Notebook")
  found = tab.texts(css(selector))
  tab.press("escape")
  found
}

// Opens the notebook, presses a change's "Cross it out", and waits for any swing that follows.
pub fn cross_out(tab: BrowserTab, chance: Chance) {
  tab.click("Notebook")
  swing(tab, css("#standing-{chance.name} button", text: "Cross it out"))
}

pub const start_over_presses: List<Text> = ["Notebook", "Start over", "Undo it all"]

pub fn press_start_over(tab: BrowserTab) {
  for button in start_over_presses { tab.click(button) }
}

// The notebook has to be open.
pub fn open_trail(tab: BrowserTab, chance: Chance) {
  tab.click(css("#standing-{chance.name} [aria-expanded]"))
}

pub fn outlook(tab: BrowserTab) -> Text { tab.texts(css(".outlook h3")).join("|") }

// These reach two new heights, make a change and see a surprise, which is all that's ever saved.
pub const saving_presses: List<Text> = [
  "Swing back",
  "Pump higher",
  "An hour ago",
  "The furled umbrella",
  "Hide seeds in Mr Finch's umbrella",
]

pub const loss_notice = "The game moved on in another window, so your last change wasn't kept."

// All the notices but those of surprises.
pub fn notices(tab: BrowserTab) -> List<Text> {
  tab.texts(css(".toast:not([data-kind=info]) > span"))
}

// She has hidden the letter, and a save that never knew of it has landed.
pub fn open_overwritten_game() -> BrowserTab {
  tab = open_game(Plan {})
  start = saved_text(tab)
  hide_letter(tab)
  tab.store(:local, "bookmark", start)
  wait(1s)
  expect notices(tab) == [loss_notice]
  tab
}

// The label of a thing's pin.
pub fn pin_for(chance: Chance) -> Text {
  index = chances_at(chance.reach).find(chance) else panic("a thing isn't at its own time")
  "Look at {index + 1}: {chance.thing}"
}

// How many of the window's pixels there are to each of the painter's.
pub fn picture_scale(tab: BrowserTab) -> F64 { tab.bounding_box(css("#street")).width / width }

// The colors at some points of the picture, which are given as the painter gives them.
pub fn colors(tab: BrowserTab, points: [(F64, F64)]) -> List<TestColor> {
  scale = picture_scale(tab)
  points.map(((x, y)) => tab.color_at(css("#street"), x * scale, y * scale))
}

// A phone that's upright, and one that's on its side.
pub const phones: List<(Int, Int)> = [(390, 760), (844, 390)]

// Phones on their sides, under their browsers' bars.
pub const short_phones: List<(Int, Int)> = [(640, 280), (800, 280), (740, 300), (844, 340)]

// Whether all of an element is in a window of this size.
pub fn is_in_sight(tab: BrowserTab, target: Str, size: (Int, Int)) -> Bool {
  tab.bounding_boxes(target).all(box => {
    box.x >= 0.0
      and box.x + box.width <= F64(size.0)
      and box.y >= 0.0
      and box.y + box.height <= F64(size.1)
  })
}
