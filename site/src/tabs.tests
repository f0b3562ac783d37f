// Two tabs that share one saved game. Neither erases what the other has saved, and if one does cost
// her a change, she's told.
import json
import test_tabs { css, open_tab, wait }
import ./helpers {
  cross_out, go_to, heading, hide_letter, loss_notice, make_change, notices, open_game,
  open_overwritten_game, open_page, open_save, open_still_page, outlook, press_start_over,
  saved_game, saved_text, saving_presses, start_over_presses, swing, tamper, wait_for_swing,
}
import ./rules/bookmark { Bookmark }
import ./rules/helpers as rules { all_stops, deed, hide, plan_of, take_back }
import ./rules/plan { Change, Plan }
import ./rules/timeline { Timeline }
import ./views/words { title_of }

with test_tabs

const accepted = "Accepted. Today looks exactly the same."

// Another tab's game, in which the bakery has been saved.
const bakery_saved = `{"highest":"week","plan":{"acts":[["bottom_sack",{"hide":"savings"}]]}}`

test "two tabs build on each other's changes, even with a refusal open in one" {
  set_time_limit(120s)
  first = open_page()
  second = open_page()
  swing(second, "Swing back")
  tamper(second, "The garden gate", "Shut the gate")
  expect second.count(css("dialog")) == 1
  hide_letter(first)
  expect second.count(css("dialog")) == 0

  swing(second, "An hour from now")
  swing(second, "Pump higher")
  swing(second, "Swing back")
  tamper(second, "The bottom flour sack", "Hide savings in the bottom flour sack")
  wait(1s)
  expect first.count(css(".mark.rescued")) == 2 and second.count(css(".mark.rescued")) == 2
}

test "another tab's save brings her to rest and shuts her hints and clue, but not Secrets" {
  set_time_limit(120s)
  (first, second) = (open_page(), open_page())
  swing(first, "Swing back")
  for button in ["Secrets", "A hint", "The furled umbrella"] { first.click(button) }

  // This swing is no higher than hers, so it has nothing new to save.
  swing(second, "Swing forward")
  expect heading(first) == "An hour ago" and first.count(css(".hints p, .clue")) == 2

  swing(second, "Pump higher")
  expect heading(first) == "Today" and first.is_enabled("A week ago")
  expect first.count(css(".toast")) == 0
  expect first.is_checked("Secrets") and not second.is_checked("Secrets")
  swing(first, "Swing back")
  expect heading(first) == "An hour ago" and first.count(css(".hints p, .clue")) == 0
}

test "a refusal is saved at once, and two tabs build on each other's" {
  first = open_game(Plan {})
  second = open_page()
  make_change(first, deed(:gate))
  expect saved_game(second).kept == [deed(:gate)] and first.count(css("dialog")) == 1
  make_change(second, deed(:sign))
  expect saved_game(first).kept == [deed(:gate), deed(:sign)]
}

test "two tabs can't spoil today with two changes that are each harmless" {
  set_time_limit(120s)
  first = open_game(plan_of([deed(:van)]))
  second = open_tab("/", browser: "main")
  second.set_reduced_motion(true)
  swing(first, "Thirty years ago")
  first.click("The half-built wall")
  swing(second, "Ten years ago")
  second.click("The milk van")

  // The second tab's swing ends as the first one's change comes in.
  first.click("Hide seeds inside the new wall")
  wait_for_swing(second)
  expect heading(second) == "Today"
  make_change(second, take_back(:van))
  expect second.texts(css(".would-be span")) == ["A tall willow leans over the brook."]
}

test "a tab that has missed another's save doesn't write over it" {
  set_time_limit(120s)
  is_altering = each(false, true)
  tab = open_page()
  swing(tab, "Swing back")
  tab.click("The furled umbrella")
  tab.store(:local, "bookmark", bakery_saved, is_heard: false)
  swing(tab, if is_altering { "Hide seeds in Mr Finch's umbrella" } else { "Pump higher" })
  expect heading(tab) == if is_altering { "Today" } else { "A week from now" }
  expect not tab.is_visible("Accepted. Today looks exactly the same.")

  tab.reload()
  swing(tab, "A week from now")
  expect outlook(tab) == "The bakery is open"
}

test "a save that's missed in mid-air isn't written over" {
  tab = open_page()
  tab.click("Pump higher")
  tab.click("Pump higher")
  tab.store(:local, "bookmark", bakery_saved, is_heard: false)
  wait_for_swing(tab)
  tab.reload()
  expect tab.is_visible("1 of 6 put right")
}

test "a tab whose own save failed doesn't write over another's" {
  set_time_limit(120s)
  first = open_page()
  first.set_storage_full(true)
  swing(first, "Pump higher")
  first.set_storage_full(false)
  second = open_page()
  hide_letter(second)
  swing(first, "Pump higher")
  second.reload()
  expect second.is_visible("1 of 6 put right")
}

test "another tab's change is never erased, at whatever moment this one fails to hear of it" {
  set_time_limit(120s)
  (was_full, moment) = (each(false, true), each(0..saving_presses.size))
  tab = open_page()
  tab.set_frame_rate(1)
  tab.set_storage_full(was_full)
  for i, button in saving_presses {
    // The things in the past are gone if the tab has taken up the other's game.
    if tab.is_visible(button) { tab.click(button) }
    if i == moment {
      tab.set_storage_full(false)
      tab.store(:local, "bookmark", bakery_saved, is_heard: was_full)
    }

    wait_for_swing(tab)
  }

  expect saved_game(tab).plan.changes().has(hide(:savings, :bottom_sack))
}

test "a tab that missed Start over doesn't hand the new game the old one's height" {
  tab = open_game(Plan {})
  tab.store(:local, "bookmark", "\{}", is_heard: false)
  swing(tab, "Sixty years from now")
  expect tab.is_disabled("A week from now")
}

test "no press in a tab that missed a lower game's save gains more than one height" {
  set_time_limit(120s)
  tab = open_game(Plan {})
  higher_game = saved_text(tab)
  lower_game = json.encode(Bookmark { highest: :hour })
  marks = all_stops().map(stop => title_of(stop))
  for button in marks + ["Swing back", "Pump higher", "Drag feet"] {
    tab.store(:local, "bookmark", higher_game)
    swing(tab, "Thirty years from now")
    tab.store(:local, "bookmark", lower_game, is_heard: false)
    swing(tab, button)
    expect (button, tab.is_enabled("An hour ago"), tab.is_enabled("A year ago"))
      == (button, true, false)
  }
}

test "she's told when another tab's save puts back the letter that she has just crossed out" {
  set_time_limit(120s)
  first = open_page()
  hide_letter(first)
  second = open_page()
  higher = Bookmark { ..saved_game(second), highest: :week }
  first.click("Notebook")
  first.click("Cross it out: Hide a letter in Mr Finch's umbrella, an hour ago")
  expect notices(first).has(accepted)

  // This is the second tab's save, which it made before it had heard of the first's.
  second.store(:local, "bookmark", json.encode(higher))
  wait(1s)
  expect notices(first) == [loss_notice] and notices(second).is_empty()
  for tab in [first, second] {
    expect tab.is_visible("1 of 6 put right") and tab.is_enabled("A week ago")
    tab.reload()
    expect tab.is_visible("1 of 6 put right") and tab.is_enabled("A week ago")
  }
}

test "a tab that missed a save says that it dropped her change, until she asks for another" {
  set_time_limit(120s)
  tab = open_page()
  swing(tab, "Swing back")
  tab.click("The furled umbrella")
  other_game = Bookmark { plan: plan_of([hide(:savings, :bottom_sack)]), highest: :week }
  tab.store(:local, "bookmark", json.encode(other_game), is_heard: false)
  swing(tab, "Hide a letter in Mr Finch's umbrella")
  expect heading(tab) == "Today" and tab.is_visible("1 of 6 put right")
  expect saved_text(tab) == json.encode(other_game) and notices(tab) == [loss_notice]
  wait(10s)
  swing(tab, "Swing back")
  expect notices(tab) == [loss_notice]

  tamper(tab, "The furled umbrella", "Hide a letter in Mr Finch's umbrella")
  expect notices(tab) == [accepted] and tab.is_visible("2 of 6 put right")
}

test "undoing her change later in another tab, or starting over there, brings no notice" {
  set_time_limit(120s)
  (first, second) = (open_page(), open_page())
  hide_letter(first)
  wait(5s)
  if each(true, false) { cross_out(second, :umbrella) } else { press_start_over(second) }

  wait(1s)
  for tab in [first, second] {
    expect tab.is_visible("0 of 6 put right") and not notices(tab).has(loss_notice)
  }
}

// When the other tab's save lands: unheard before she asks, just after hers and made without
// knowing of it, or later and made from it.
type Timing = missed | at_once | later

const asks: List<Change> = [
  hide(:savings, :bottom_sack),
  hide(:seeds, :umbrella),
  take_back(:umbrella),
]

// The other tab saves a height, a refusal, another thing's change, each of two changes to the
// umbrella, or a new game.
const other_plays: List<List<Text>> = [
  ["A week from now", "Pump higher"],
  ["An hour ago", "The garden gate", "Shut the gate"],
  ["A week ago", "The bottom flour sack", "Hide seeds in the bottom flour sack"],
  ["An hour ago", "The furled umbrella", "Hide savings in Mr Finch's umbrella"],
  ["An hour ago", "The furled umbrella", "Put it back as it was"],
  start_over_presses,
]

// The save of a tab that has a browser of its own, so that hers hears of it only if it's handed
// over.
fn play_elsewhere(from: Str, buttons: [Text]) -> Text {
  tab = open_save(from, browser: "other")
  for button in buttons {
    // There's nothing to put back if she has just done that herself.
    if tab.is_visible(button) { swing(tab, button) }
  }

  saved_text(tab)
}

test "however two tabs' saves fall, her change stands, is knowingly undone, or she's told" {
  set_time_limit(120s)
  (change, timing) = (asks[each(0..asks.size)], Timing.all[each(0..Timing.all.size)])
  buttons = other_plays[each(0..other_plays.size)]
  start = json.encode(Bookmark { plan: plan_of([hide(:letter, :umbrella)]), highest: :week })
  tab = open_save(start)
  go_to(tab, :back(change.chance.reach))
  tab.click("Notebook")
  if change.act is not none {
    tab.press("escape")
    tab.click(change.chance.thing)
  }

  if timing == :missed {
    tab.store(:local, "bookmark", play_elsewhere(start, buttons), is_heard: false)
  }

  tab.click(if change.act is none { css(".cross-out") } else { change.describe() })
  if timing != :missed {
    from = if timing == :later { saved_text(tab) } else { start }
    tab.store(:local, "bookmark", play_elsewhere(from, buttons))
  }

  wait(1s)
  bookmark = saved_game(tab)
  stands = bookmark.plan.act(change.chance) == change.act
  was_undone = timing == :later or (timing == :at_once and buttons == start_over_presses)
  if stands or was_undone {
    expect not notices(tab).has(loss_notice)
  } else {
    expect notices(tab) == [loss_notice]
  }

  expect Timeline.of(bookmark.plan) is not none
}

test "two lost changes bring one notice, which a reload takes down" {
  set_time_limit(120s)
  tab = open_still_page()
  for _ in 0..2 { swing(tab, "Pump higher") }
  earlier = saved_text(tab)
  for change in [hide(:letter, :umbrella), hide(:savings, :bottom_sack)] {
    make_change(tab, change)
  }

  expect tab.is_visible("2 of 6 put right")
  tab.store(:local, "bookmark", earlier)
  expect heading(tab) == "Today" and tab.is_visible("0 of 6 put right")
  expect tab.texts(css(".toast > span")) == [loss_notice]
  tab.reload()
  expect tab.count(css(".toast")) == 0
}

test "once it's dismissed, the notice doesn't come back with the other tab's next save" {
  tab = open_overwritten_game()
  tab.click("Dismiss")
  tab.store(:local, "bookmark", play_elsewhere(saved_text(tab), [
    "Swing back", "The garden gate", "Shut the gate",
  ]))
  wait(1s)
  expect notices(tab).is_empty()
}

test "the notice goes when she asks for a change, even one that's refused" {
  tab = open_overwritten_game()
  make_change(tab, deed(:gate))
  expect notices(tab).is_empty()
}

test "a tab that slept through Start over and a new game's play brings no notice" {
  set_time_limit(120s)
  tab = open_game(Plan {})
  hide_letter(tab)
  new_game = play_elsewhere(saved_text(tab), start_over_presses + ["Pump higher"])
  tab.store(:local, "bookmark", new_game, is_heard: false)
  swing(tab, "Swing back")
  expect tab.is_visible("0 of 6 put right") and not notices(tab).has(loss_notice)
}

test "a save that's erased, can't be read or would show today brings no notice" {
  (text, score) = each<(Str?, Str)>(
    (none, "0 of 6 put right"),
    ("torn", "1 of 6 put right"),
    (`{"plan":{"acts":[["gate","do_deed"]]},"highest":"week"}`, "0 of 6 put right"),
  )
  tab = open_game(Plan {})
  hide_letter(tab)
  tab.store(:local, "bookmark", text)
  wait(5s)
  expect tab.is_visible(score) and notices(tab).is_empty()
}
