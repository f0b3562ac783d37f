// What pressing a pin brings into sight.
import test_tabs { BrowserTab, css }
import ../helpers { is_in_sight, open_game, swing }
import ../rules/plan { Plan }

with test_tabs

test "on a phone, the umbrella's pin shows its clue and gifts" {
  tab = open_game(Plan {})
  tab.resize(390, 760)
  swing(tab, "An hour ago")
  tab.tap("Look at 3: The furled umbrella")
  expect is_in_sight(tab, css(".open .thing, .clue, .acts button"), (390, 760))
}

test "in a large window, the umbrella's pin scrolls nothing" {
  tab = open_game(Plan {})
  tab.resize(1366, 768)
  swing(tab, "An hour ago")
  before = tab.bounding_boxes(css("h1, .leaf h2"))
  tab.click("Look at 3: The furled umbrella")
  expect tab.count(css(".clue")) == 1 and tab.bounding_boxes(css("h1, .leaf h2")) == before
}
