// Another window never costs her a change without her being told.
import json
import test_tabs { BrowserTab, css, wait }
import ./helpers { cross_out, heading, open_page, swing, tamper }
import ./rules/bookmark { Bookmark }
import ./rules/helpers as rules { hide, plan_of }

with test_tabs

const notice = "The game moved on in another window, so your last change wasn't kept."
const accepted = "Accepted. Today looks exactly the same."

fn notices(tab: BrowserTab) -> List<Text> { tab.texts(css(".toast > span")) }

fn saved(tab: BrowserTab) -> Text {
  tab.stored(:local, "bookmark") else panic("nothing is saved")
}

fn hide_letter(tab: BrowserTab) {
  swing(tab, "Swing back")
  tamper(tab, "The furled umbrella", "Hide a letter in Mr Finch's umbrella")
}

test "she's told when another window's save puts back the letter that she has just crossed out" {
  set_time_limit(120s)
  first = open_page(browser: "tab")
  hide_letter(first)
  second = open_page(browser: "tab")
  higher = Bookmark { ..json.decode<Bookmark>(saved(second)), highest: :week }
  first.click("Notebook")
  first.click("Cross it out: Hide a letter in Mr Finch's umbrella, an hour ago")
  expect notices(first).has(accepted)

  // This is the second window's save, which it made before it had heard of the first's.
  second.store(:local, "bookmark", json.encode(higher))
  wait(1s)
  expect notices(first) == [notice] and notices(second).is_empty()
  for tab in [first, second] {
    expect tab.is_visible("1 of 6 put right") and tab.is_enabled("A week ago")
    tab.reload()
    expect tab.is_visible("1 of 6 put right") and tab.is_enabled("A week ago")
  }
}

test "a tab that missed a save says that it dropped her change, until she asks for another" {
  set_time_limit(120s)
  tab = open_page()
  swing(tab, "Swing back")
  tab.click("The furled umbrella")
  other_game = Bookmark { plan: plan_of([hide(:savings, :bottom_sack)]), highest: :week }
  tab.store(:local, "bookmark", json.encode(other_game), is_heard: false)
  swing(tab, "Hide a letter in Mr Finch's umbrella")
  expect heading(tab) == "Today" and tab.is_visible("1 of 6 put right")
  expect saved(tab) == json.encode(other_game) and notices(tab) == [notice]
  wait(10s)
  swing(tab, "Swing back")
  expect notices(tab) == [notice]

  tamper(tab, "The furled umbrella", "Hide a letter in Mr Finch's umbrella")
  expect notices(tab) == [accepted] and tab.is_visible("2 of 6 put right")
}

test "undoing her change later in another window, or starting over there, brings no notice" {
  set_time_limit(120s)
  (first, second) = (open_page(), open_page())
  hide_letter(first)
  wait(5s)
  if each(true, false) {
    cross_out(second, :umbrella)
  } else {
    for button in ["Notebook", "Start over", "Undo it all"] { second.click(button) }
  }

  wait(1s)
  for tab in [first, second] {
    expect tab.is_visible("0 of 6 put right") and not notices(tab).has(notice)
  }
}
