import test_tabs { TestColor, css }
import ../helpers {
  be_refused, go_to, heading, hide_letter, make_change, open_game, open_page, open_still_page,
  outlook, swing, tamper, wait_for_swing,
}
import ../rules/helpers as rules { deed, hide, plan_of }
import ../rules/plan { Plan }

with test_tabs

const letter_button = "Hide a letter in Mr Finch's umbrella"

test "a hidden letter is accepted, and the future is told afresh" {
  tab = open_page()
  swing(tab, "Swing back")
  tab.click("Look at 3: The furled umbrella")
  expect tab.is_focused("The furled umbrella")
  tab.click(letter_button)
  expect tab.is_visible("Accepted. Today looks exactly the same.")

  // Nothing else can be altered on the way forward.
  expect tab.count(css(".pin")) == 0 and tab.count(css(".thing")) == 0
  wait_for_swing(tab)
  expect heading(tab) == "An hour from now" and outlook(tab) == "Biscuit is safe"
  expect tab.texts(css(".hers b")) == ["In 40 minutes.", "In 50 minutes."]
  expect tab.attribute(css(".mark.rescued"), "aria-label") == "An hour from now"
}

test "a refusal shows the fact that would break, and leaves her free to try again" {
  tab = open_page()
  swing(tab, "Swing back")
  tamper(tab, "The letterbox", "Hide savings in Mr Finch's letterbox")
  expect tab.texts(css(".is span")) == ["There's no bicycle at the cottage."]
  expect tab.texts(css(".would-be span")) == ["A red bicycle leans on Mr Finch's fence."]
  expect tab.texts(css("dialog .happenings b")) == ["30 minutes ago."]

  // The bicycle's crossbar is in the second picture alone.
  crossbar = TestColor { r: 217, g: 64, b: 47, a: 255 }
  box = tab.bounding_box(css(".would-be canvas"))
  (x, y) = (box.width * 0.39, box.height * 0.573)
  expect tab.color_at(css(".would-be canvas"), x, y) == crossbar
  expect tab.color_at(css(".is canvas"), x, y) != crossbar

  tab.press("escape")
  expect heading(tab) == "An hour ago" and tab.count(css(".tag")) == 0
  tamper(tab, "The furled umbrella", letter_button)
  expect outlook(tab) == "Biscuit is safe"
}

test "swapping a gift or putting it back undoes its rescue" {
  for button in ["Hide seeds in Mr Finch's umbrella", "Put it back as it was"] {
    tab = open_page(browser: button)
    hide_letter(tab)
    swing(tab, "Swing back")
    expect tab.texts(css(".tag")) == ["A letter"]
    tab.click("The furled umbrella")
    expect tab.is_disabled(letter_button)
    swing(tab, button)
    expect outlook(tab) == "Biscuit is lost" and tab.count(css(".mark.troubled")) == 1
  }
}

test "a refusal shows every fact that would break, even for a change to an earlier change" {
  tab = open_page()
  acts = `[["old_clock",{"hide":"savings"}],["label","do_deed"]]`
  tab.store(:local, "bookmark", `{"highest":"sixty_years","plan":{"acts":` + acts + "}}")
  swing(tab, "Thirty years ago")
  tamper(tab, "The library clock", "Hide seeds in the library clock")
  expect tab.texts(css(".would-be span"))
    == ["Roses climb the library's walls.", "There's no bench in the playground."]
  tab.click("Try something else")
  expect tab.texts(css(".tag")) == ["Savings"]
}

test "on a phone that's on its side, a refusal opens at the first fact that would break" {
  tab = open_game(plan_of([hide(:savings, :old_clock), deed(:label)]))
  tab.resize(844, 390)
  make_change(tab, hide(:seeds, :old_clock))
  fact = tab.bounding_box(css("span", text: "Roses climb the library's walls."))
  expect fact.y >= 0.0 and fact.y + fact.height <= 390.0
}

test "a kept choice is marked while it's blocked, and can still be pressed" {
  tab = open_game(Plan {})
  seeds = hide(:seeds, :wall)
  be_refused(tab, seeds)
  expect tab.texts(css(".acts button")) == ["A letter", "Savings", "Seeds"]
  expect tab.texts(css(".acts .blocked")) == ["Seeds"]
  expect tab.attribute(seeds.describe(), "aria-describedby") == "still-blocked"
  expect tab.texts(css("#still-blocked")) == ["Refused before, and still blocked"]
  be_refused(tab, seeds)
  tab.click("The bank of the brook")
  expect tab.count(css(".blocked, #still-blocked")) == 0

  make_change(tab, deed(:van))
  go_to(tab, :back(:thirty_years))
  tab.click("The half-built wall")
  expect tab.count(css(".acts button")) == 3 and tab.count(css(".blocked, #still-blocked")) == 0
}

test "a deed that can't be put back is marked as altered, and its name shuts its clue" {
  set_time_limit(120s)
  tab = open_still_page()
  for _ in 0..5 { swing(tab, "Pump higher") }
  for change in [deed(:van), hide(:seeds, :wall)] { make_change(tab, change) }
  swing(tab, "Ten years ago")
  expect tab.texts(css("#chance-van .tag")) == ["Altered"]
  expect tab.texts(css(".pin.altered")) == ["4"]

  tab.click("Look at 4: The milk van")
  expect tab.texts(css(".pin[aria-pressed=true]")) == ["4"] and tab.count(css(".clue")) == 1
  expect tab.is_disabled("Wedge the milk van's wheel")
  tab.click("Put it back as it was")
  expect tab.is_visible("Don't wedge the milk van's wheel? The swing won't allow it.")

  for button in ["Try something else", "The milk van"] { tab.click(button) }
  expect tab.count(css(".clue, .pin[aria-pressed=true]")) == 0
}
