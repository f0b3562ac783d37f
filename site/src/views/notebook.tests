import json
import test_tabs { BrowserTab, css, wait }
import ../helpers {
  be_refused, go_to, heading, hide_letter, in_notebook, make_change, open_game, open_page,
  press_start_over, saved_text, swing, tamper,
}
import ../rules/bookmark { Bookmark }
import ../rules/helpers as rules { all_changes, deed, hide, plan_of, solution, take_back }
import ../rules/plan { Plan }
import ../rules/timeline { Timeline, first_today }

with test_tabs

test "the notebook lists each change beside its future, and a surprise outlasts its cause" {
  tab = open_page()
  swing(tab, "Swing back")
  tamper(tab, "The furled umbrella", "Hide seeds in Mr Finch's umbrella")
  hide_letter(tab)
  swing(tab, "Pump higher")
  tab.reload()
  expect tab.is_visible("1 of 6 put right")

  tab.click("Notebook")
  expect tab.texts(css(".cause p")) == ["Hide a letter in Mr Finch's umbrella", "Nothing altered"]
  expect tab.texts(css(".effect p")) == ["Biscuit is safe", "The bakery has closed"]
  expect tab.is_visible("Surprises seen: 1 of 10")
  expect tab.texts(css(".surprises li")) == ["Sunflowers stand by Mr Finch's wall."]
}

test "starting over asks first, and works in mid-air" {
  tab = open_page()
  hide_letter(tab)
  tab.click("Pump higher")
  tab.click("Notebook")
  tab.click("Start over")
  tab.click("Cancel")
  expect tab.is_visible("1 of 6 put right")

  tab.click("Start over")
  swing(tab, "Undo it all")
  expect heading(tab) == "Today" and tab.is_disabled("An hour ago")
  tab.reload()
  expect tab.is_visible("0 of 6 put right")
  tab.click("Notebook")
  expect tab.is_visible("It's blank so far. Pump the swing to fill it.")
}

test "the surprises in a saved game are checked, on a reload and from another tab" {
  tab = open_page()
  tab.store(:local, "bookmark", `{"seen":["kite","kite","flood"]}`)
  if each(false, true) { tab.reload() }
  tab.click("Notebook")
  expect tab.is_visible("Surprises seen: 1 of 10")
  expect tab.texts(css(".surprises li")) == ["A paper kite flies over the green."]
}

// All that the page shows on the way up, at both ends of each swing and then in the notebook.
fn tour(tab: BrowserTab) -> List<Text> {
  var screens: List<Text> = [tab.screen()]
  for _ in Reach.all {
    for button in ["Pump higher", "Swing back"] {
      swing(tab, button)
      screens.push(tab.screen())
    }
  }

  tab.click("Notebook")
  screens + [tab.screen()]
}

test "after Start over, in this tab or another, every page reads as it does on a first visit" {
  set_time_limit(120s)
  tab = open_game(Plan {})
  make_change(tab, hide(:seeds, :umbrella))
  be_refused(tab, deed(:gate))
  tab.click("Secrets")
  for reach in Reach.all {
    go_to(tab, :back(reach))
    tab.click("A hint")
  }

  tab.click("The time capsule")
  if each(false, true) { tab.store(:local, "bookmark", "\{}") } else { press_start_over(tab) }

  wait(10s)
  screens = tour(tab)
  tab.store(:local, "bookmark", none)
  tab.reload()
  expect screens == tour(tab)
}

// What the notebook says under each standing change.
const notes = ".standing .note"

test "under each change of the whole plan, the notebook says what rests on it" {
  expect in_notebook(open_game(plan_of(solution())), notes) == [
    "Needed for Biscuit is safe Linnet Street is saved",         // The umbrella
    "Needed for The bakery is open Linnet Street is saved",      // The bottom sack
    "Needed for The green is in flower Linnet Street is saved",  // The caravan
    "Needed for The library is saved Linnet Street is saved",    // The book
    "Needed for The library is saved Linnet Street is saved",    // The clock
    "Keeps today the same No willow grows by the brook.",        // The van
    "Keeps today the same A bench stands in the playground.",    // The older savings
    "Needed for The bank holds Linnet Street is saved",          // The wall
    "Keeps today the same No banner hangs on the library.",      // The label
    "Needed for Linnet Street is saved",                         // The capsule
  ]
}

test "nothing rests on half of a rescue, until the other half is there" {
  tab = open_game(Plan {})
  make_change(tab, hide(:letter, :book))
  expect in_notebook(tab, notes) == ["Nothing rests on it yet"]
  make_change(tab, hide(:savings, :clock))
  expect in_notebook(tab, notes)
    == ["Needed for The library is saved", "Needed for The library is saved"]
}

test "each refusal is kept once, under its time, with the fact that it would break" {
  tab = open_game(Plan {})
  for change in [deed(:label), hide(:seeds, :wall), hide(:seeds, :wall)] { be_refused(tab, change) }
  tab.click("Notebook")
  expect tab.texts(css(".cause", showing: "Refused")).map(text => text.lower_ascii()) == [
    "thirty years ago nothing altered refused hide seeds inside the new wall "
      + "would break no willow grows by the brook.",
    "sixty years ago nothing altered refused relabel the capsule for 100 years "
      + "would break a bench stands in the playground.",
  ]
}

test "a refused swap is kept, and judged by her changes as they now stand" {
  tab = open_game(plan_of([hide(:savings, :old_clock), deed(:label)]))
  be_refused(tab, hide(:letter, :old_clock))
  be_refused(tab, take_back(:old_clock))
  tab.click("Notebook")
  expect tab.texts(css(".kept p")) == ["Hide a letter in the library clock"]
  expect tab.texts(css(".kept li"))
    == ["No banner hangs on the library.", "A bench stands in the playground."]
  tab.press("escape")
  make_change(tab, take_back(:label))
  tab.click("Notebook")
  expect tab.texts(css(".kept li")) == ["No banner hangs on the library."]
}

test "the notebook of a tab that has missed a save doesn't promise what the swing would refuse" {
  tab = open_game(Plan {})
  be_refused(tab, hide(:seeds, :wall))
  without_van = saved_text(tab)
  make_change(tab, deed(:van))
  tab.store(:local, "bookmark", without_van, is_heard: false)
  tab.click("Notebook")
  expect tab.texts(css(".kept .note")) == ["Would break No willow grows by the brook."]
}

test "with every gift and deed kept or standing, each note is the swing's own answer" {
  set_time_limit(120s)
  plan = plan_of(solution()[..each(0, 6, 10)])
  kept = all_changes().filter(it => it.act is not none and it.act != plan.act(it.chance))
  tab = open_game(Plan {})
  tab.resize(390, 760)
  tab.store(:local, "bookmark", json.encode(Bookmark { plan, highest: :sixty_years, kept }))
  tab.click("Notebook")
  expect kept.size + plan.acts.size == 46 and not tab.overflows_horizontally(css("dialog"))
  expect tab.texts(css(".kept")) == kept.map(change => {
    var timeline = Timeline.of(plan) else panic("the plan shows today")
    refusal = timeline.alter(change) else return "{change.describe()} Would work now Try it"
    facts = refusal.broken.map(feature => Text(first_today().fact(feature)))
    "{change.describe()} Would break {facts.join(" ")}"
  })
}

test "a surprise needs a stop, with less motion too" {
  tab = open_game(plan_of([deed(:paint)]))
  tab.set_reduced_motion(each(false, true))
  for (mark, count) in [("Thirty years from now", 0), ("Thirty years ago", 1)] {
    swing(tab, mark)
    tab.click("Notebook")
    expect tab.is_visible("Surprises seen: {count} of 10")
    tab.press("escape")
  }
}

test "a surprise is announced once" {
  set_time_limit(120s)
  tab = open_page()
  swing(tab, "Swing back")
  tamper(tab, "The furled umbrella", "Hide seeds in Mr Finch's umbrella")
  expect tab.is_visible("A surprise! Sunflowers stand by Mr Finch's wall.")
  wait(10s)
  expect tab.count(css(".toast")) == 0

  for button in ["Drag feet", "Pump higher"] { swing(tab, button) }
  expect tab.count(css(".toast")) == 0
  tab.reload()
  swing(tab, "Pump higher")
  expect tab.count(css(".toast")) == 0
  tab.click("Notebook")
  expect tab.is_visible("Surprises seen: 1 of 10")
}
