import test_tabs { css }
import ./helpers {
  go_to, heading, is_in_sight, make_change, open_game, open_page, phones, swing, wait_for_swing,
}
import ./rules/helpers as rules { all_stops, hide, plan_of, solution }
import ./rules/plan { Plan }

with test_tabs

test "each pump goes further, and the two ends of each swing match" {
  tab = open_page()
  expect heading(tab) == "Today" and tab.is_disabled("Drag feet")
  for span in ["An hour", "A week", "A year", "Ten years", "Thirty years", "Sixty years"] {
    expect tab.is_disabled("{span} ago")
    swing(tab, "Pump higher")
    expect heading(tab) == "{span} from now"
    swing(tab, "Swing back")
    expect heading(tab) == "{span} ago"
    expect tab.attribute(css(".mirror"), "aria-label") == "{span} from now"
  }

  expect tab.is_disabled("Pump higher")
}

test "pumps in mid-air add up, and dragging her feet brings her back to today" {
  tab = open_page()
  tab.click("Pump higher")
  tab.click("Pump higher")
  wait_for_swing(tab)
  expect tab.attribute(css("#street"), "aria-label")
    == "Linnet Street from the swing. A week from now."
  swing(tab, "Drag feet")
  expect heading(tab) == "An hour from now"
  swing(tab, "Drag feet")
  expect heading(tab) == "Today"
  swing(tab, "A week ago")
  expect heading(tab) == "A week ago"
}

test "left alone, each future shows its trouble and how it came about" {
  tab = open_page()
  swing(tab, "Pump higher")
  expect tab.texts(css(".happenings li")) == [
    "In 40 minutes. The storm breaks, and Mr Finch opens his umbrella.",
    "In 50 minutes. Thunder cracks. Biscuit bolts through the open gate, and keeps running.",
  ]
  var headlines = tab.texts(css(".outlook h3"))
  for _ in 0..5 {
    swing(tab, "Pump higher")
    headlines += tab.texts(css(".outlook h3"))
  }

  expect headlines == [
    "Biscuit is lost", "The bakery has closed", "The green is a car park", "The library is a ruin",
    "The street is flooded", "The motorway has come",
  ]
}

test "the sound stays off once it's been turned off" {
  tab = open_page()
  expect tab.attribute("Sound", "aria-pressed") == "true"
  tab.click("Sound")
  tab.reload()
  expect tab.attribute("Sound", "aria-pressed") == "false"
}

test "the arrow keys work the swing, but not from behind a dialog" {
  tab = open_page()
  for (key, title) in [
    ("up", "An hour from now"), ("up", "A week from now"), ("down", "An hour from now"),
    ("left", "An hour ago"),
  ] {
    tab.press(key)
    wait_for_swing(tab)
    expect heading(tab) == title
  }

  tab.click("The garden gate")
  tab.click("Shut the gate")
  tab.press("right")
  expect heading(tab) == "An hour ago"
  tab.click("Try something else")
  tab.press("right")
  expect heading(tab) == "An hour from now"
}

test "today's facts are listed" {
  tab = open_page()
  tab.click("What she can see today")
  expect tab.texts(css(".facts li")) == [
    "Clouds are gathering.",
    "The town has spread behind the street.",
    "Old Mr Finch is outside his cottage.",
    "Biscuit the dog is in the garden.",
    "The bakery has a faded awning and a rent notice.",
    "An old caravan sits on the green.",
    "A council sign stands on the green.",
    "A blue tarpaulin covers part of the library roof.",
    "A stone wall runs down to the brook.",
    "A great elm stands by the brook.",
    "A bench stands in the playground.",
  ]
}

// The presses that open each dialog, when she's thirty years back with the clock picked.
const dialog_openers: List<List<Text>> = [
  ["Hide seeds in the library clock"],
  ["Notebook"],
  ["Notebook", "Start over"],
]

test "every dialog opens with its heading and the focus in sight, in any window" {
  set_time_limit(120s)
  buttons = dialog_openers[each(0..dialog_openers.size)]
  tab = open_game(plan_of(solution()))
  swing(tab, "Thirty years ago")
  tab.click("The library clock")
  for (width, height) in [(1280, 800), (1280, 560), (844, 390), (360, 640), (320, 480)] {
    tab.resize(width, height)
    for button in buttons { tab.click(button) }
    frame = tab.bounding_box(css("dialog:focus-within"))
    for part in ["dialog:focus-within h2", "dialog :focus"] {
      box = tab.bounding_box(css(part))
      is_in_frame = box.y >= frame.y and box.y + box.height <= frame.y + frame.height
      expect (width, height, part, is_in_frame) == (width, height, part, true)
    }

    for _ in buttons { tab.press("escape") }
    expect tab.count(css("dialog")) == 0
  }
}

test "on a phone, the score, the picture and the four buttons are in sight at every stop" {
  set_time_limit(120s)
  size = phones[each(0..phones.size)]
  tab = open_game(plan_of(solution()))
  tab.resize(size.0, size.1)
  for stop in all_stops() {
    go_to(tab, stop)
    for part in [".score", ".secrets-switch", "#street", ".controls button"] {
      expect (stop, part, is_in_sight(tab, css(part), size)) == (stop, part, true)
    }

    expect tab.bounding_box(css("#street")).width >= 370.0
    expect not tab.overflows_horizontally(css("html, .controls button, .mark:not(.future)"))
  }
}

test "on a phone, no toast covers the header or the swing's buttons" {
  set_time_limit(120s)
  size = phones[each(0..phones.size)]
  tab = open_game(Plan {})
  tab.resize(size.0, size.1)
  make_change(tab, hide(:seeds, :umbrella))
  tab.scroll_by(css("h1"), 0, -1000)
  notices = tab.bounding_boxes(css(".toast"))
  expect notices.size == 2
  for control in tab.bounding_boxes(css(".page > header > *, .controls button")) {
    expect not notices.any(notice => notice.overlaps(control))
  }
}
