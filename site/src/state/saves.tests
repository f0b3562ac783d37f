// Saving in one tab. tabs.tests has what happens with two.
import test_tabs { css, wait }
import ../helpers {
  be_refused, heading, hide_letter, in_notebook, make_change, open_page, open_save, open_still_page,
  outlook, press_start_over, saved_text, saving_presses, swing, tamper,
}
import ../rules/helpers as rules { deed, hide }

with test_tabs

test "her changes and her height outlast a reload" {
  tab = open_page()
  hide_letter(tab)
  swing(tab, "Pump higher")
  tab.reload()
  expect heading(tab) == "Today"
  expect not tab.is_disabled("A week ago") and tab.is_disabled("A year ago")
  swing(tab, "An hour from now")
  expect outlook(tab) == "Biscuit is safe"
}

test "a change and a new height are kept even if she reloads in mid-air" {
  tab = open_page()
  tab.click("Swing back")
  wait(1s)
  expect tab.count(css(".leaf[aria-busy=true]")) == 1
  tab.reload()
  swing(tab, "An hour ago")
  tab.click("The furled umbrella")
  tab.click("Hide a letter in Mr Finch's umbrella")
  tab.reload()
  expect tab.is_visible("1 of 6 put right")
}

test "the saved game's text has just these fields, and opens whole" {
  set_time_limit(120s)
  tab = open_still_page()
  hide_letter(tab)
  press_start_over(tab)
  swing(tab, "Swing back")
  be_refused(tab, deed(:gate))
  for change in [hide(:seeds, :umbrella), hide(:letter, :umbrella)] { make_change(tab, change) }
  text = `{"plan":{"acts":[["umbrella",{"hide":"letter"}]]},"highest":"hour","seen":["sunflowers"],`
    + `"kept":[{"chance":"gate","act":"do_deed"}],"restarts":1,"alterations":[["umbrella",2]]}`
  expect saved_text(tab) == text

  opened = open_save(text, browser: "other")
  expect opened.is_visible("1 of 6 put right")
  opened.click("Notebook")
  expect opened.is_visible("Surprises seen: 1 of 10")
  expect opened.texts(css(".kept p")) == ["Shut the gate"]
}

fn outlook_from_saved(text: Str) -> Text {
  tab = open_page(browser: text)
  tab.store(:local, "bookmark", text)
  tab.reload()
  swing(tab, "Pump higher")
  outlook(tab)
}

test "a saved change is dropped if it would show today, or can't be read" {
  expect outlook_from_saved(`{"plan":{"acts":[["umbrella",{"hide":"letter"}]]}}`)
    == "Biscuit is safe"
  expect outlook_from_saved(`{"plan":{"acts":[["gate","do_deed"]]}}`) == "Biscuit is lost"
  expect outlook_from_saved("torn") == "Biscuit is lost"
}

test "with no room to save, she can still play and start over" {
  tab = open_page()
  hide_letter(tab)
  tab.set_storage_full(true)
  swing(tab, "Pump higher")
  swing(tab, "Swing back")
  tamper(tab, "The bottom flour sack", "Hide savings in the bottom flour sack")
  expect tab.is_visible("2 of 6 put right")

  press_start_over(tab)
  expect tab.is_visible("0 of 6 put right")
}

test "a change that couldn't be saved is saved at her next swing, once there's room" {
  set_time_limit(120s)
  tab = open_page()
  tab.set_storage_full(true)
  hide_letter(tab)
  tab.set_storage_full(false)
  swing(tab, "Drag feet")
  tab.reload()
  expect tab.is_visible("1 of 6 put right")
}

test "whatever couldn't be saved outlasts a reload, after one swing with room for it" {
  set_time_limit(120s)
  last = each(0..saving_presses.size)
  tab = open_page()
  tab.set_frame_rate(1)
  tab.set_storage_full(true)
  for button in saving_presses[..last + 1] { swing(tab, button) }
  tab.set_storage_full(false)
  swing(tab, "Drag feet")
  pages = "dialog .swing, dialog .surprises li"
  played = in_notebook(tab, pages)
  tab.reload()
  expect in_notebook(tab, pages) == played
}

test "a game that's played after a saved one was dropped is kept" {
  tab = open_page()
  tab.store(:local, "bookmark", each("torn", `{"plan":{"acts":[["gate","do_deed"]]}}`))
  tab.reload()
  hide_letter(tab)
  tab.reload()
  expect tab.is_visible("1 of 6 put right")
}
