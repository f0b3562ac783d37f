import test_tabs { css }
import ../helpers { go_to, hide_letter, open_game, open_page, swing }
import ../rules/calendar { Reach, describe }
import ../rules/helpers as rules { hide, plan_of, solution }
import ../rules/plan { Plan }
import ../rules/story { diary }

with test_tabs

// A few words from each leaf that no other leaf has.
table Passage  | past: Str              | trouble: Str             | rescue: Str {
  hour         | "three o'clock"        | "calling and calling"    | "wet, frightened"
  week         | "The miller"           | "forty pounds short"     | "sock full of coins"
  year         | "measuring the green"  | "nothing grew there"     | "see the poppies"
  ten_years    | "won't be born"        | "beams had been rotting" | "The books are dry"
  thirty_years | "red hair"             | "Only the elm's roots"   | "planting that willow"
  sixty_years  | "the playground opens" | "listens to the traffic" | "come out to dance"
}

test "each leaf tells of its own time, with all of her changes in it" {
  set_time_limit(120s)
  is_saved = each(false, true)
  plan = if is_saved { plan_of(solution()) } else { Plan {} }
  tab = open_game(plan)
  for i, reach in Reach.all {
    passage = Passage.all[i]
    go_to(tab, :front(reach))
    expect tab.has_text(css(".outlook p"), if is_saved { passage.rescue } else { passage.trouble })
    moments = diary(plan, reach).map(it => ("{describe(it.time)}. {it.words}", it.is_hers))
    expect tab.texts(css(".happenings li")) == moments.map(moment => moment.0)
    expect tab.texts(css(".hers")) == moments.filter(moment => moment.1).map(moment => moment.0)
    trouble = tab.texts(css(".outlook h3"))[0]

    go_to(tab, :back(reach))
    expect tab.has_text(css(".prose"), passage.past)
    expect tab.texts(css(".leaf h3"))
      == if is_saved { ["Alter one thing"] } else { ["Alter one thing", "To put right: {trouble}"] }
  }
}

test "a trouble that's put right out of turn is the one that's marked" {
  tab = open_game(plan_of([hide(:seeds, :caravan)]))
  expect tab.attribute(css(".mark.rescued"), "aria-label") == "A year from now"
  tab.click("Notebook")
  expect tab.texts(css(".effect p")) == [
    "Biscuit is lost", "The bakery has closed", "The green is in flower", "The library is a ruin",
    "The street is flooded", "The motorway has come",
  ]
}

test "when Wren is ready but too much is lost, both ends name the troubles that are left" {
  tab = open_game(
    plan_of(solution().filter(change => change.chance is not :bottom_sack | :caravan))
  )
  for button in ["Sixty years from now", "Swing back"] {
    swing(tab, button)
    expect tab.texts(css(".next li")) == ["The bakery has closed", "The green is a car park"]
    expect not tab.has_text(css(".leaf"), "Swing back") and tab.count(css(".hints")) == 0
  }

  go_to(tab, :front(:week))
  expect tab.texts(css(".next")) == ["Swing back a week, and see what you can do."]
  expect tab.is_visible("A hint")
}

test "until Wren is ready, the last future sends her back sixty years" {
  tab = open_game(plan_of(solution()[1..9]))
  go_to(tab, :front(:sixty_years))
  expect tab.texts(css(".next")) == ["Swing back sixty years, and see what you can do."]
  expect tab.is_visible("A hint")
  go_to(tab, :back(:sixty_years))
  expect tab.is_visible("A hint") and tab.count(css(".next")) == 0
}

test "the leaf says what to do next" {
  tab = open_page()
  expect tab.texts(css(".next")) == ["Pump higher to begin. The arrow keys work too."]
  hide_letter(tab)
  expect tab.texts(css(".next")) == ["Pump higher to see a week ahead."]
  swing(tab, "Drag feet")
  expect tab.texts(css(".next")) == ["1 change to the past, and today is exactly the same."]
}
