import test_tabs { css }
import ./helpers { heading, open_page, outlook, swing, tamper, wait_for_swing }

with test_tabs

// README.md gives this as its example.
test "a first rescue" {
  tab = open_page()
  swing(tab, "Pump higher")
  expect outlook(tab) == "Biscuit is lost"

  swing(tab, "Swing back")
  tamper(tab, "The garden gate", "Shut the gate")
  expect tab.texts(css("dialog h2")) == ["She would see that today"]
  expect tab.texts(css(".comparison span"))
    == ["Mr Finch's gate stands open.", "Mr Finch's gate is shut."]

  tab.click("Try something else")
  tamper(tab, "The furled umbrella", css("button", text: "A letter"))
  expect outlook(tab) == "Biscuit is safe" and tab.is_visible("1 of 6 put right")
}

test "each pump goes further, and the two ends of each swing match" {
  tab = open_page()
  expect heading(tab) == "Today" and tab.is_disabled("Drag feet")
  for span in ["An hour", "A week", "A year", "Ten years", "Thirty years", "Sixty years"] {
    expect tab.is_disabled("{span} ago")
    swing(tab, "Pump higher")
    expect heading(tab) == "{span} from now"
    swing(tab, "Swing back")
    expect heading(tab) == "{span} ago"
    expect tab.attribute(css(".mirror"), "aria-label") == "{span} from now"
  }

  expect tab.is_disabled("Pump higher")
}

test "pumps in mid-air add up, and dragging her feet brings her back to today" {
  tab = open_page()
  tab.click("Pump higher")
  tab.click("Pump higher")
  wait_for_swing(tab)
  expect tab.attribute(css("#street"), "aria-label")
    == "Linnet Street from the swing. A week from now."
  swing(tab, "Drag feet")
  expect heading(tab) == "An hour from now"
  swing(tab, "Drag feet")
  expect heading(tab) == "Today"
  swing(tab, "A week ago")
  expect heading(tab) == "A week ago"
}

test "left alone, each future shows its trouble and how it came about" {
  tab = open_page()
  swing(tab, "Pump higher")
  expect tab.texts(css(".happenings li")) == [
    "In 40 minutes. The storm breaks, and Mr Finch opens his umbrella.",
    "In 50 minutes. Thunder cracks. Biscuit bolts through the open gate, and keeps running.",
  ]
  var headlines = tab.texts(css(".outlook h3"))
  for _ in 0..5 {
    swing(tab, "Pump higher")
    headlines += tab.texts(css(".outlook h3"))
  }

  expect headlines == [
    "Biscuit is lost", "The bakery has closed", "The green is a car park", "The library is a ruin",
    "The street is flooded", "The motorway has come",
  ]
}

test "the sound stays off once it's been turned off" {
  tab = open_page()
  expect tab.attribute("Sound", "aria-pressed") == "true"
  tab.click("Sound")
  tab.reload()
  expect tab.attribute("Sound", "aria-pressed") == "false"
}

test "the arrow keys work the swing, but not from behind a dialog" {
  tab = open_page()
  for (key, title) in [
    ("up", "An hour from now"), ("up", "A week from now"), ("down", "An hour from now"),
    ("left", "An hour ago"),
  ] {
    tab.press(key)
    wait_for_swing(tab)
    expect heading(tab) == title
  }

  tab.click("The garden gate")
  tab.click("Shut the gate")
  tab.press("right")
  expect heading(tab) == "An hour ago"
  tab.click("Try something else")
  tab.press("right")
  expect heading(tab) == "An hour from now"
}

test "a held key is one pump" {
  tab = open_page()
  tab.key_down("up")
  for _ in 0..5 { tab.key_repeat("up") }
  wait_for_swing(tab)
  expect heading(tab) == "An hour from now" and tab.is_disabled("A week ago")

  tab.key_up("up")
  tab.press("up")
  wait_for_swing(tab)
  expect heading(tab) == "A week from now"
}

test "today's facts are listed" {
  tab = open_page()
  tab.click("What she can see today")
  expect tab.texts(css(".facts li")) == [
    "Clouds are gathering.",
    "The town has spread behind the street.",
    "Old Mr Finch is outside his cottage.",
    "Biscuit the dog is in the garden.",
    "The bakery has a faded awning and a rent notice.",
    "An old caravan sits on the green.",
    "A council sign stands on the green.",
    "A blue tarpaulin covers part of the library roof.",
    "A stone wall runs down to the brook.",
    "A great elm stands by the brook.",
    "A bench stands in the playground.",
  ]
}
