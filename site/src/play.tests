import json
import test_tabs { BrowserTab, css, open_tab, wait }
import ./helpers {
  heading, hide_letter, in_notebook, make_change, open_game, open_page, outlook, press_start_over,
  saved_game, saved_text, swing, tamper, wait_for_swing,
}
import ./rules/helpers as rules { all_stops, deed, hide, plan_of, take_back }
import ./rules/plan { Plan }
import ./views/words { title_of }

with test_tabs

// Another tab's game, in which the bakery has been saved.
const bakery_saved = `{"highest":"week","plan":{"acts":[["bottom_sack",{"hide":"savings"}]]}}`

test "her changes and her height outlast a reload" {
  tab = open_page()
  hide_letter(tab)
  swing(tab, "Pump higher")
  tab.reload()
  expect heading(tab) == "Today"
  expect not tab.is_disabled("A week ago") and tab.is_disabled("A year ago")
  swing(tab, "An hour from now")
  expect outlook(tab) == "Biscuit is safe"
}

test "a change and a new height are kept even if she reloads in mid-air" {
  tab = open_page()
  tab.click("Swing back")
  wait(1s)
  expect tab.count(css(".leaf[aria-busy=true]")) == 1
  tab.reload()
  swing(tab, "An hour ago")
  tab.click("The furled umbrella")
  tab.click("Hide a letter in Mr Finch's umbrella")
  tab.reload()
  expect tab.is_visible("1 of 6 put right")
}

test "two tabs build on each other's changes, even with a refusal open in one" {
  set_time_limit(120s)
  first = open_page()
  second = open_page()
  swing(second, "Swing back")
  tamper(second, "The garden gate", "Shut the gate")
  expect second.count(css("dialog")) == 1
  hide_letter(first)
  expect second.count(css("dialog")) == 0

  swing(second, "An hour from now")
  swing(second, "Pump higher")
  swing(second, "Swing back")
  tamper(second, "The bottom flour sack", "Hide savings in the bottom flour sack")
  wait(1s)
  expect first.count(css(".mark.rescued")) == 2 and second.count(css(".mark.rescued")) == 2
}

fn outlook_from_saved(text: Str) -> Text {
  tab = open_page(browser: text)
  tab.store(:local, "bookmark", text)
  tab.reload()
  swing(tab, "Pump higher")
  outlook(tab)
}

test "a saved change is dropped if it would show today, or can't be read" {
  expect outlook_from_saved(`{"plan":{"acts":[["umbrella",{"hide":"letter"}]]}}`)
    == "Biscuit is safe"
  expect outlook_from_saved(`{"plan":{"acts":[["gate","do_deed"]]}}`) == "Biscuit is lost"
  expect outlook_from_saved("torn") == "Biscuit is lost"
}

test "with no room to save, she can still play and start over" {
  tab = open_page()
  hide_letter(tab)
  tab.set_storage_full(true)
  swing(tab, "Pump higher")
  swing(tab, "Swing back")
  tamper(tab, "The bottom flour sack", "Hide savings in the bottom flour sack")
  expect tab.is_visible("2 of 6 put right")

  press_start_over(tab)
  expect tab.is_visible("0 of 6 put right")
}

test "a tab that has missed another's save doesn't write over it" {
  set_time_limit(120s)
  is_altering = each(false, true)
  tab = open_page()
  swing(tab, "Swing back")
  tab.click("The furled umbrella")
  tab.store(:local, "bookmark", bakery_saved, is_heard: false)
  swing(tab, if is_altering { "Hide seeds in Mr Finch's umbrella" } else { "Pump higher" })
  expect heading(tab) == if is_altering { "Today" } else { "A week from now" }
  expect not tab.is_visible("Accepted. Today looks exactly the same.")

  tab.reload()
  swing(tab, "A week from now")
  expect outlook(tab) == "The bakery is open"
}

test "two tabs can't spoil today with two changes that are each harmless" {
  set_time_limit(120s)
  first = open_game(plan_of([deed(:van)]))
  second = open_tab("/", browser: "main")
  second.set_reduced_motion(true)
  swing(first, "Thirty years ago")
  first.click("The half-built wall")
  swing(second, "Ten years ago")
  second.click("The milk van")

  // The second tab's swing ends as the first one's change comes in.
  first.click("Hide seeds inside the new wall")
  wait_for_swing(second)
  expect heading(second) == "Today"
  make_change(second, take_back(:van))
  expect second.texts(css(".would-be span")) == ["A tall willow leans over the brook."]
}

test "a save that's missed in mid-air isn't written over" {
  tab = open_page()
  tab.click("Pump higher")
  tab.click("Pump higher")
  tab.store(:local, "bookmark", bakery_saved, is_heard: false)
  wait_for_swing(tab)
  tab.reload()
  expect tab.is_visible("1 of 6 put right")
}

test "a tab whose own save failed doesn't write over another's" {
  set_time_limit(120s)
  first = open_page()
  first.set_storage_full(true)
  swing(first, "Pump higher")
  first.set_storage_full(false)
  second = open_page()
  hide_letter(second)
  swing(first, "Pump higher")
  second.reload()
  expect second.is_visible("1 of 6 put right")
}

// These reach two new heights, make a change and see a surprise, which is all that's ever saved.
const presses: List<Text> = [
  "Swing back",
  "Pump higher",
  "An hour ago",
  "The furled umbrella",
  "Hide seeds in Mr Finch's umbrella",
]

test "another tab's change is never erased, at whatever moment this one fails to hear of it" {
  set_time_limit(120s)
  (was_full, moment) = (each(false, true), each(0..presses.size))
  tab = open_page()
  tab.set_frame_rate(1)
  tab.set_storage_full(was_full)
  for i, button in presses {
    // The things in the past are gone if the tab has taken up the other's game.
    if tab.is_visible(button) { tab.click(button) }
    if i == moment {
      tab.set_storage_full(false)
      tab.store(:local, "bookmark", bakery_saved, is_heard: was_full)
    }

    wait_for_swing(tab)
  }

  expect saved_game(tab).plan.changes().has(hide(:savings, :bottom_sack))
}

test "a change that couldn't be saved is saved at her next swing, once there's room" {
  set_time_limit(120s)
  tab = open_page()
  tab.set_storage_full(true)
  hide_letter(tab)
  tab.set_storage_full(false)
  swing(tab, "Drag feet")
  tab.reload()
  expect tab.is_visible("1 of 6 put right")
}

test "whatever couldn't be saved outlasts a reload, after one swing with room for it" {
  set_time_limit(120s)
  last = each(0..presses.size)
  tab = open_page()
  tab.set_frame_rate(1)
  tab.set_storage_full(true)
  for button in presses[..last + 1] { swing(tab, button) }
  tab.set_storage_full(false)
  swing(tab, "Drag feet")
  pages = "dialog .swing, dialog .surprises li"
  played = in_notebook(tab, pages)
  tab.reload()
  expect in_notebook(tab, pages) == played
}

test "a tab that missed Start over doesn't hand the new game the old one's height" {
  tab = open_game(Plan {})
  tab.store(:local, "bookmark", "\{}", is_heard: false)
  swing(tab, "Sixty years from now")
  expect tab.is_disabled("A week from now")
}

test "no press in a tab that missed a lower game's save gains more than one height" {
  set_time_limit(120s)
  tab = open_game(Plan {})
  higher_game = saved_text(tab)
  lower_game = json.encode(Bookmark { highest: :hour })
  marks = all_stops().map(stop => title_of(stop))
  for button in marks + ["Swing back", "Pump higher", "Drag feet"] {
    tab.store(:local, "bookmark", higher_game)
    swing(tab, "Thirty years from now")
    tab.store(:local, "bookmark", lower_game, is_heard: false)
    swing(tab, button)
    expect (button, tab.is_enabled("An hour ago"), tab.is_enabled("A year ago"))
      == (button, true, false)
  }
}

test "a refusal is saved at once, and two tabs build on each other's" {
  first = open_game(Plan {})
  second = open_page()
  make_change(first, deed(:gate))
  expect saved_game(second).kept == [deed(:gate)] and first.count(css("dialog")) == 1
  make_change(second, deed(:sign))
  expect saved_game(first).kept == [deed(:gate), deed(:sign)]
}

test "a game that's played after a saved one was dropped is kept" {
  tab = open_page()
  tab.store(:local, "bookmark", each("torn", `{"plan":{"acts":[["gate","do_deed"]]}}`))
  tab.reload()
  hide_letter(tab)
  tab.reload()
  expect tab.is_visible("1 of 6 put right")
}
