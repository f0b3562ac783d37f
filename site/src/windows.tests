// Another window never costs her a change without her being told.
import json
import test_tabs { BrowserTab, css, open_blank_tab, wait }
import ./helpers {
  cross_out, go_to, heading, hide_letter, is_in_sight, make_change, open_game, open_page, open_save,
  press_start_over, saved_game, saved_text, start_over_presses, swing, tamper,
}
import ./rules/bookmark { Bookmark }
import ./rules/helpers as rules { deed, hide, plan_of, take_back }
import ./rules/plan { Change, Plan }
import ./rules/timeline { Timeline }
import ./views/clues { pin_of }

with test_tabs

const notice = "The game moved on in another window, so your last change wasn't kept."
const accepted = "Accepted. Today looks exactly the same."

// All but those of surprises.
fn notices(tab: BrowserTab) -> List<Text> { tab.texts(css(".toast:not([data-kind=info]) > span")) }

test "she's told when another window's save puts back the letter that she has just crossed out" {
  set_time_limit(120s)
  first = open_page()
  hide_letter(first)
  second = open_page()
  higher = Bookmark { ..saved_game(second), highest: :week }
  first.click("Notebook")
  first.click("Cross it out: Hide a letter in Mr Finch's umbrella, an hour ago")
  expect notices(first).has(accepted)

  // This is the second window's save, which it made before it had heard of the first's.
  second.store(:local, "bookmark", json.encode(higher))
  wait(1s)
  expect notices(first) == [notice] and notices(second).is_empty()
  for tab in [first, second] {
    expect tab.is_visible("1 of 6 put right") and tab.is_enabled("A week ago")
    tab.reload()
    expect tab.is_visible("1 of 6 put right") and tab.is_enabled("A week ago")
  }
}

test "a tab that missed a save says that it dropped her change, until she asks for another" {
  set_time_limit(120s)
  tab = open_page()
  swing(tab, "Swing back")
  tab.click("The furled umbrella")
  other_game = Bookmark { plan: plan_of([hide(:savings, :bottom_sack)]), highest: :week }
  tab.store(:local, "bookmark", json.encode(other_game), is_heard: false)
  swing(tab, "Hide a letter in Mr Finch's umbrella")
  expect heading(tab) == "Today" and tab.is_visible("1 of 6 put right")
  expect saved_text(tab) == json.encode(other_game) and notices(tab) == [notice]
  wait(10s)
  swing(tab, "Swing back")
  expect notices(tab) == [notice]

  tamper(tab, "The furled umbrella", "Hide a letter in Mr Finch's umbrella")
  expect notices(tab) == [accepted] and tab.is_visible("2 of 6 put right")
}

test "undoing her change later in another window, or starting over there, brings no notice" {
  set_time_limit(120s)
  (first, second) = (open_page(), open_page())
  hide_letter(first)
  wait(5s)
  if each(true, false) { cross_out(second, :umbrella) } else { press_start_over(second) }

  wait(1s)
  for tab in [first, second] {
    expect tab.is_visible("0 of 6 put right") and not notices(tab).has(notice)
  }
}

// When the other window's save lands: unheard before she asks, just after hers and made without
// knowing of it, or later and made from it.
type Timing = missed | at_once | later

const asks: List<Change> = [
  hide(:savings, :bottom_sack),
  hide(:seeds, :umbrella),
  take_back(:umbrella),
]

// The other window saves a height, a refusal, another thing's change, each of two changes to the
// umbrella, or a new game.
const other_plays: List<List<Text>> = [
  ["A week from now", "Pump higher"],
  ["An hour ago", "The garden gate", "Shut the gate"],
  ["A week ago", "The bottom flour sack", "Hide seeds in the bottom flour sack"],
  ["An hour ago", "The furled umbrella", "Hide savings in Mr Finch's umbrella"],
  ["An hour ago", "The furled umbrella", "Put it back as it was"],
  start_over_presses,
]

// The save of a tab that has a browser of its own, so that hers hears of it only if it's handed
// over.
fn play_elsewhere(from: Str, buttons: [Text]) -> Text {
  tab = open_save(from, browser: "other")
  for button in buttons {
    // There's nothing to put back if she has just done that herself.
    if tab.is_visible(button) { swing(tab, button) }
  }

  saved_text(tab)
}

test "however two windows' saves fall, her change stands, is knowingly undone, or she's told" {
  set_time_limit(120s)
  (change, timing) = (asks[each(0..asks.size)], Timing.all[each(0..Timing.all.size)])
  buttons = other_plays[each(0..other_plays.size)]
  start = json.encode(Bookmark { plan: plan_of([hide(:letter, :umbrella)]), highest: :week })
  tab = open_save(start)
  go_to(tab, :back(change.chance.reach))
  tab.click("Notebook")
  if change.act is not none {
    tab.press("escape")
    tab.click(pin_of(change.chance).name)
  }

  if timing == :missed {
    tab.store(:local, "bookmark", play_elsewhere(start, buttons), is_heard: false)
  }

  tab.click(if change.act is none { css(".cross-out") } else { change.describe() })
  if timing != :missed {
    from = if timing == :later { saved_text(tab) } else { start }
    tab.store(:local, "bookmark", play_elsewhere(from, buttons))
  }

  wait(1s)
  bookmark = saved_game(tab)
  stands = bookmark.plan.act(change.chance) == change.act
  was_undone = timing == :later or (timing == :at_once and buttons == start_over_presses)
  if stands or was_undone {
    expect not notices(tab).has(notice)
  } else {
    expect notices(tab) == [notice]
  }

  expect Timeline.of(bookmark.plan) is not none
}

// She has hidden the letter, and a save that never knew of it has landed.
fn open_overwritten_game() -> BrowserTab {
  tab = open_game(Plan {})
  start = saved_text(tab)
  hide_letter(tab)
  tab.store(:local, "bookmark", start)
  wait(1s)
  expect notices(tab) == [notice]
  tab
}

test "once it's dismissed, the notice doesn't come back with the other window's next save" {
  tab = open_overwritten_game()
  tab.click("Dismiss")
  tab.store(:local, "bookmark", play_elsewhere(saved_text(tab), [
    "Swing back", "The garden gate", "Shut the gate",
  ]))
  wait(1s)
  expect notices(tab).is_empty()
}

test "the notice goes when she asks for a change, even one that's refused" {
  tab = open_overwritten_game()
  make_change(tab, deed(:gate))
  expect notices(tab).is_empty()
}

test "a window that slept through Start over and a new game's play brings no notice" {
  set_time_limit(120s)
  tab = open_game(Plan {})
  hide_letter(tab)
  new_game = play_elsewhere(saved_text(tab), start_over_presses + ["Pump higher"])
  tab.store(:local, "bookmark", new_game, is_heard: false)
  swing(tab, "Swing back")
  expect tab.is_visible("0 of 6 put right") and not notices(tab).has(notice)
}

test "a save that can't be read, or that would show today, brings no notice" {
  (text, score) = each(
    ("torn", "1 of 6 put right"),
    (`{"plan":{"acts":[["gate","do_deed"]]},"highest":"week"}`, "0 of 6 put right"),
  )
  tab = open_game(Plan {})
  hide_letter(tab)
  tab.store(:local, "bookmark", text)
  wait(5s)
  expect tab.is_visible(score) and notices(tab).is_empty()
}

test "while the notice stays, it covers no swing button, and nothing that she scrolls to" {
  set_time_limit(120s)
  size = each((320, 280), (390, 760), (640, 280), (640, 400), (844, 390), (900, 700), (1280, 600))
  tab = open_overwritten_game()
  tab.resize(size.0, size.1)
  swing(tab, "Thirty years ago")
  toast = tab.bounding_box(css(".toast"))
  expect is_in_sight(tab, css(".toast"), size)
  tab.click("Look at 4: The bank of the brook")
  for box in tab.bounding_boxes(css(".acts button, .page > header > *, .controls button")) {
    expect not box.overlaps(toast)
  }

  tab.scroll_by(css(".open .thing"), 0, 2000)
  hint = tab.bounding_box("A hint")
  expect hint.y + hint.height <= toast.y or hint.y >= toast.y + toast.height
}
