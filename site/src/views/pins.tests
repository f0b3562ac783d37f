// What pressing a pin brings into sight.
import test_tabs { BrowserTab, css }
import ../helpers { go_to, is_in_sight, open_game, phones, pin_for, saved_text, swing }
import ../rules/calendar { Reach }
import ../rules/helpers as rules { all_changes, hide, plan_of, solution }
import ../rules/plan { Change, Plan, chances_at }

with test_tabs

test "on a phone, the umbrella's pin shows its clue and gifts" {
  tab = open_game(Plan {})
  tab.resize(390, 760)
  swing(tab, "An hour ago")
  tab.tap("Look at 3: The furled umbrella")
  expect is_in_sight(tab, css(".open .thing, .clue, .acts button"), (390, 760))
}

test "in a large window, the umbrella's pin scrolls nothing" {
  tab = open_game(Plan {})
  tab.resize(1366, 768)
  swing(tab, "An hour ago")
  before = tab.bounding_boxes(css("h1, .leaf h2"))
  tab.click("Look at 3: The furled umbrella")
  expect tab.count(css(".clue")) == 1 and tab.bounding_boxes(css("h1, .leaf h2")) == before
}

// The top and the bottom of as much of the leaf as is in the window.
fn shown_leaf(tab: BrowserTab, size: (Int, Int)) -> (F64, F64) {
  leaf = tab.bounding_box(css(".leaf"))
  (max(leaf.y, 0.0), min(leaf.y + leaf.height, F64(size.1)))
}

fn shows(tab: BrowserTab, parts: Str, size: (Int, Int)) -> Bool {
  (top, bottom) = shown_leaf(tab, size)
  tab.bounding_boxes(css(parts)).all(box => box.y >= top and box.y + box.height <= bottom)
}

// Whether the open thing, with its borders, is no taller than the leaf or the window.
fn has_room(tab: BrowserTab, size: (Int, Int)) -> Bool {
  room = min(tab.bounding_box(css(".leaf")).height, F64(size.1))
  tab.bounding_box(css(".open")).height <= room
}

fn scroll_to_top(tab: BrowserTab) {
  for part in [".leaf h2", "h1"] { tab.hover(css(part)) }
  tab.scroll_by(css("h1"), 0, -2000)
}

const name_and_clue = ".open .thing, .clue"
const choices = ".open button:not(.thing)"

test "every pin shows its choices, and its name and clue if there's room, and changes nothing" {
  set_time_limit(180s)
  sizes = phones + [(800, 280), (640, 280), (640, 353), (320, 280), (897, 700)]
  size = sizes[each(0..sizes.size)]

  // In the second game, things also have a tag, a way to put them back, or a refusal's note.
  (plan, kept) = each((Plan {}, List<Change>()), (plan_of(solution()), all_changes()))
  tab = open_game(plan, kept: kept)
  tab.resize(size.0, size.1)
  for reach in Reach.all {
    go_to(tab, :back(reach))
    saved = saved_text(tab)
    for chance in chances_at(reach) {
      scroll_to_top(tab)
      tab.tap(pin_for(chance))
      expect tab.is_focused(css("#chance-{chance.name}"))
      expect (chance, shows(tab, choices, size)) == (chance, true)
      if phones.has(size) or has_room(tab, size) {
        expect (chance, shows(tab, name_and_clue, size)) == (chance, true)
      }
    }

    expect saved_text(tab) == saved
  }
}

test "a pin that's pressed again brings its thing back, and scrolls nothing if that's in sight" {
  size = phones[each(0..phones.size)]
  tab = open_game(Plan {})
  tab.resize(size.0, size.1)
  swing(tab, "Thirty years ago")
  for _ in 0..2 {
    scroll_to_top(tab)
    expect tab.count(css(".open")) == 0 or not shows(tab, choices, size)
    tab.tap("Look at 3: The half-built wall")
    expect shows(tab, "{name_and_clue}, {choices}", size)
  }

  before = tab.bounding_box(css(".open"))
  tab.tap("Look at 3: The half-built wall")
  expect tab.bounding_box(css(".open")) == before
}

test "Try it puts the choices first too, where there's no room for the whole thing" {
  size = (640, 280)
  tab = open_game(plan_of([hide(:letter, :book)]), kept: [hide(:seeds, :book)])
  tab.resize(size.0, size.1)
  tab.click("Notebook")
  swing(tab, "Try it: Hide seeds in Mr Finch's library book")
  expect shows(tab, choices, size) and not has_room(tab, size)
}
