// How the page fits windows of every size.
import random
import test_tabs { BoundingBox, BrowserTab, css }
import ./helpers {
  go_to, heading, is_in_sight, make_change, open_game, open_overwritten_game, open_page,
  open_still_page, outlook, phones, pin_for, short_phones, swing, wait_for_swing,
}
import ./rules/calendar { Reach }
import ./rules/helpers as rules { all_changes, all_stops, hide, plan_of, solution }
import ./rules/plan { Plan, chances_at }

with test_tabs

const playground = "#street, .mark, .controls button"

fn is_leaf_clear(tab: BrowserTab) -> Bool {
  leaf = tab.bounding_box(css(".leaf"))
  not tab.bounding_boxes(css(playground)).any(box => box.overlaps(leaf))
}

test "in a middling window, the rule can be read and Swing forward pressed" {
  size = each((897, 700), (900, 700), (912, 1368), (960, 700))
  tab = open_page()
  tab.resize(size.0, size.1)
  expect is_leaf_clear(tab)
  (leaf, rule) = (tab.bounding_box(css(".leaf")), tab.bounding_box(css(".rule")))
  expect is_in_sight(tab, css(".leaf"), size) and rule.y + rule.height <= leaf.y + leaf.height
  swing(tab, "Swing forward")
  expect heading(tab) == "An hour from now" and outlook(tab) == "Biscuit is lost"
}

test "on a short phone, the picture and the four buttons are in sight, and clear of the leaf" {
  size = short_phones[each(0..short_phones.size)]
  tab = open_page()
  tab.resize(size.0, size.1)
  expect is_leaf_clear(tab) and is_in_sight(tab, css(playground), size)
}

test "on the smallest phone on its side, she can scroll down to the buttons" {
  tab = open_game(Plan {})
  tab.resize(568, 320)
  expect is_leaf_clear(tab) and not tab.overflows_horizontally(css("html, .leaf"))
  tab.scroll_by(css("h1"), 0, 300)
  expect is_in_sight(tab, css(".controls button"), (568, 320))
}

// These run from the limits up, and have a size at each side of every change of layout.
const widths: List<Int> = [
  320, 360, 480, 576, 577, 639, 640, 667, 740, 800, 896, 897, 960, 1024, 1152, 1366, 1920,
]

const heights: List<Int> = [280, 300, 320, 352, 353, 375, 430, 512, 513, 700, 1368]

fn expect_fit(tab: BrowserTab, size: (Int, Int)) {
  tab.resize(size.0, size.1)
  parts = tab.bounding_boxes(css("{playground}, .leaf, .page > header > *"))
  for i, part in parts {
    expect (size, i, parts[..i].any(other => other.overlaps(part))) == (size, i, false)
  }

  spills = tab.overflows_horizontally(css("html, .controls button, .mark:not(.future)"))
  expect (size, spills) == (size, false)
  if size.0 >= 640 and size.1 <= 512 {
    expect (size, is_in_sight(tab, css("{playground}, .leaf"), size)) == (size, true)
  }
}

test "no part of the page covers another, and a phone on its side shows them all" {
  set_time_limit(120s)
  height = heights[each(0..heights.size)]
  tab = open_game(Plan {})
  for width in widths { expect_fit(tab, (width, height)) }
}

test "the page fits windows of sizes that are drawn at random" {
  set_time_limit(120s)
  var rng = random.new(each(1, 2, 3, 4))
  tab = open_game(Plan {})
  for _ in 0..25 {
    expect_fit(tab, (320 + rng.below(900), 280 + rng.below(400)))
  }
}

// Whether all of the leaf is within its width, and each choice's words are within its button. A
// blocked choice's stamp is meant to stick out.
fn does_leaf_fit(tab: BrowserTab) -> Bool {
  parts = "html, .leaf, .leaf > *, .leaf :is(li, p, button:not(.blocked))"
  not tab.overflows_horizontally(css(parts))
}

test "on a small phone, all three gifts show whole, and Seeds can be tapped" {
  set_time_limit(120s)
  size = each((667, 375), (640, 360), (320, 568))
  tab = open_game(Plan {})
  tab.resize(size.0, size.1)
  for (time, pin) in [
    ("An hour ago", "Look at 3: The furled umbrella"),
    ("A year ago", "Look at 2: Under the caravan"),
  ] {
    swing(tab, time)
    tab.tap(pin)
    expect tab.texts(css(".acts button")) == ["A letter", "Savings", "Seeds"] and does_leaf_fit(tab)
  }

  tab.tap("Hide seeds under the caravan")
  wait_for_swing(tab)
  expect heading(tab) == "A year from now" and tab.is_visible("1 of 6 put right")
}

// Each layout where its leaf is narrowest.
const narrow_leaves: List<(Int, Int)> = [(320, 280), (640, 280), (640, 512), (897, 700)]

test "at every stop, with anything open, all that's on the leaf fits its width" {
  set_time_limit(120s)
  size = narrow_leaves[each(0..narrow_leaves.size)]

  // One game has hints to give, and the other has gifts, tags and secrets.
  plan = each(Plan {}, plan_of(solution()))
  tab = open_game(plan, kept: all_changes())
  tab.resize(size.0, size.1)
  tab.click("Secrets")
  for stop in all_stops() {
    go_to(tab, stop)
    for more in ["What she can see today", "A hint", "Another hint", "The answer"] {
      if tab.is_visible(more) { tab.click(more) }
    }

    expect (stop, does_leaf_fit(tab)) == (stop, true)
    :back(reach) = stop else continue
    for chance in chances_at(reach) {
      tab.click(chance.thing)
      expect (chance, does_leaf_fit(tab)) == (chance, true)
    }
  }
}

test "on a phone, the score, the picture and the four buttons are in sight at every stop" {
  set_time_limit(120s)
  size = phones[each(0..phones.size)]
  tab = open_game(plan_of(solution()))
  tab.resize(size.0, size.1)
  for stop in all_stops() {
    go_to(tab, stop)
    for part in [".score", ".secrets-switch", "#street", ".controls button"] {
      expect (stop, part, is_in_sight(tab, css(part), size)) == (stop, part, true)
    }

    expect tab.bounding_box(css("#street")).width >= 370.0
    expect not tab.overflows_horizontally(css("html, .controls button, .mark:not(.future)"))
  }
}

test "each past has a pin for each thing in its list, all inside the picture, on a phone too" {
  set_time_limit(120s)
  tab = open_still_page()
  tab.resize(360, 740)
  for count in [3, 3, 3, 4, 4, 3] {
    swing(tab, "Pump higher")
    expect not tab.overflows_horizontally(css("html"))
    swing(tab, "Swing back")
    expect tab.count(css(".pin")) == count and tab.count(css(".thing")) == count
    expect not tab.overflows_horizontally(css("html"))
      and not tab.overflows_horizontally(css(".stage"))
  }
}

test "on a phone, no two pins overlap, whichever is picked" {
  set_time_limit(120s)
  sizes = phones + short_phones + [(640, 353)]
  size = sizes[each(0..sizes.size)]
  tab = open_game(Plan {})
  tab.resize(size.0, size.1)
  for reach in Reach.all {
    go_to(tab, :back(reach))
    for chance in chances_at(reach) {
      tab.click(pin_for(chance))

      // Each has a white edge of two pixels.
      pins = tab.bounding_boxes(css(".pin")).map(box => {
        BoundingBox {
          x: box.x - 2.0,
          y: box.y - 2.0,
          width: box.width + 4.0,
          height: box.height + 4.0,
        }
      })

      for i, pin in pins {
        expect (chance, i, pins[..i].any(other => other.overlaps(pin))) == (chance, i, false)
      }
    }
  }
}

// The presses that open each dialog, when she's thirty years back with the clock picked.
const dialog_openers: List<List<Text>> = [
  ["Hide seeds in the library clock"],
  ["Notebook"],
  ["Notebook", "Start over"],
]

test "every dialog opens with its heading and the focus in sight, in any window" {
  set_time_limit(120s)
  buttons = dialog_openers[each(0..dialog_openers.size)]
  tab = open_game(plan_of(solution()))
  swing(tab, "Thirty years ago")
  tab.click("The library clock")
  for (width, height) in [(1280, 800), (1280, 560), (844, 390), (360, 640), (320, 480)] {
    tab.resize(width, height)
    for button in buttons { tab.click(button) }
    frame = tab.bounding_box(css("dialog:focus-within"))
    for part in ["dialog:focus-within h2", "dialog :focus"] {
      box = tab.bounding_box(css(part))
      is_in_frame = box.y >= frame.y and box.y + box.height <= frame.y + frame.height
      expect (width, height, part, is_in_frame) == (width, height, part, true)
    }

    for _ in buttons { tab.press("escape") }
    expect tab.count(css("dialog")) == 0
  }
}

test "on a phone, no toast covers the header or the swing's buttons" {
  set_time_limit(120s)
  size = phones[each(0..phones.size)]
  tab = open_game(Plan {})
  tab.resize(size.0, size.1)
  make_change(tab, hide(:seeds, :umbrella))
  tab.scroll_by(css("h1"), 0, -1000)
  notices = tab.bounding_boxes(css(".toast"))
  expect notices.size == 2
  for control in tab.bounding_boxes(css(".page > header > *, .controls button")) {
    expect not notices.any(notice => notice.overlaps(control))
  }
}

test "while a lost change's notice stays, it covers no swing button, and nothing that she scrolls to" {
  set_time_limit(120s)
  size = each((320, 280), (390, 760), (640, 280), (640, 400), (844, 390), (900, 700), (1280, 600))
  tab = open_overwritten_game()
  tab.resize(size.0, size.1)
  swing(tab, "Thirty years ago")
  toast = tab.bounding_box(css(".toast"))
  expect is_in_sight(tab, css(".toast"), size)
  tab.click("Look at 4: The bank of the brook")
  for box in tab.bounding_boxes(css(".acts button, .page > header > *, .controls button")) {
    expect not box.overlaps(toast)
  }

  tab.scroll_by(css(".open .thing"), 0, 2000)
  hint = tab.bounding_box("A hint")
  expect hint.y + hint.height <= toast.y or hint.y >= toast.y + toast.height
}
