// How the page fits its window.
import test_tabs { BrowserTab, css }
import ./helpers { heading, is_in_sight, open_game, open_page, outlook, swing }
import ./rules/plan { Plan }

with test_tabs

const playground = "#street, .mark, .controls button"

fn is_leaf_clear(tab: BrowserTab) -> Bool {
  leaf = tab.bounding_box(css(".leaf"))
  not tab.bounding_boxes(css(playground)).any(box => box.overlaps(leaf))
}

test "in a middling window, the rule can be read and Swing forward pressed" {
  size = each((897, 700), (900, 700), (912, 1368), (960, 700))
  tab = open_page()
  tab.resize(size.0, size.1)
  expect is_leaf_clear(tab)
  (leaf, rule) = (tab.bounding_box(css(".leaf")), tab.bounding_box(css(".rule")))
  expect is_in_sight(tab, css(".leaf"), size) and rule.y + rule.height <= leaf.y + leaf.height
  swing(tab, "Swing forward")
  expect heading(tab) == "An hour from now" and outlook(tab) == "Biscuit is lost"
}

test "on a short phone, the picture and the four buttons are in sight, and clear of the leaf" {
  size = each((640, 280), (800, 280), (740, 300), (844, 340))
  tab = open_page()
  tab.resize(size.0, size.1)
  expect is_leaf_clear(tab) and is_in_sight(tab, css(playground), size)
}

test "on the smallest phone on its side, she can scroll down to the buttons" {
  tab = open_game(Plan {})
  tab.resize(568, 320)
  expect is_leaf_clear(tab) and not tab.overflows_horizontally(css("html, .leaf"))
  tab.scroll_by(css("h1"), 0, 300)
  expect is_in_sight(tab, css(".controls button"), (568, 320))
}
