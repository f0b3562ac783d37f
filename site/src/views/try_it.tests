import json
import test_tabs { BrowserTab, css, wait }
import ../helpers {
  be_refused, go_to, heading, in_notebook, is_in_sight, make_change, open_game, open_page, phones,
  press_start_over, saved_text, swing, wait_for_swing,
}
import ../rules/bookmark { Bookmark }
import ../rules/helpers as rules { deed, hide, plan_of, take_back }
import ../rules/plan { Plan }

with test_tabs

const seeds = "Hide seeds inside the new wall"
const try_seeds = "Try it: Hide seeds inside the new wall"
const kept_label = "Relabel the capsule for 100 years Would break A bench stands in the playground."

fn freed(tab: BrowserTab) -> List<Text> { tab.texts(css(".freed p")) }

// She has been refused the wall's seeds, and has just wedged the van.
fn open_freed_game() -> BrowserTab {
  tab = open_game(Plan {})
  be_refused(tab, hide(:seeds, :wall))
  make_change(tab, deed(:van))
  tab
}

test "a freed refusal is named where she lands, and Try it leaves the change to her" {
  set_time_limit(120s)
  tab = open_game(Plan {})
  tab.set_reduced_motion(each(false, true))
  for change in [hide(:seeds, :wall), hide(:seeds, :wall), deed(:label)] { be_refused(tab, change) }
  make_change(tab, deed(:van))
  expect heading(tab) == "Ten years from now" and freed(tab) == [seeds]

  swing(tab, try_seeds)
  expect heading(tab) == "Thirty years ago" and tab.is_focused("The half-built wall")
  expect tab.texts(css(".open .acts button:not(.blocked)")) == ["A letter", "Savings", "Seeds"]
  expect in_notebook(tab, ".standing > p") == ["Wedge the milk van's wheel"]

  swing(tab, seeds)
  expect freed(tab).is_empty() and in_notebook(tab, ".kept") == [kept_label]
  be_refused(tab, take_back(:van))
  expect in_notebook(tab, ".kept") == [kept_label]
}

test "once she moves on only the notebook offers it, in every tab, until it's blocked again" {
  set_time_limit(120s)
  tab = open_freed_game()
  go_to(tab, :front(:ten_years))
  expect freed(tab) == [seeds]
  go_to(tab, :rest)
  go_to(tab, :front(:ten_years))
  expect freed(tab).is_empty()
  would_work = ["{seeds} Would work now Try it"]
  expect in_notebook(tab, ".kept") == would_work
  tab.reload()
  second = open_page()
  expect in_notebook(tab, ".kept") == would_work and in_notebook(second, ".kept") == would_work

  make_change(tab, take_back(:van))
  for either in [tab, second] {
    expect in_notebook(either, ".kept") == ["{seeds} Would break No willow grows by the brook."]
  }

  press_start_over(tab)
  expect saved_text(tab) == json.encode(Bookmark { restarts: 1 })
  expect in_notebook(tab, ".kept").is_empty() and in_notebook(second, ".kept").is_empty()
}

test "a change names only what it has freed, and not what would already work or is still blocked" {
  set_time_limit(120s)
  tab = open_freed_game()
  for change in [deed(:label), hide(:letter, :capsule)] { be_refused(tab, change) }
  make_change(tab, hide(:savings, :old_clock))
  expect freed(tab) == ["Relabel the capsule for 100 years"]
  make_change(tab, deed(:label))
  expect freed(tab) == ["Hide a letter in the time capsule"]

  // This has one fact less against it once the label is back.
  be_refused(tab, hide(:letter, :old_clock))
  make_change(tab, take_back(:label))
  expect heading(tab) == "Sixty years from now" and freed(tab).is_empty()
}

test "if she pumps in mid-air, the higher future names what was freed" {
  tab = open_game(Plan {})
  be_refused(tab, hide(:seeds, :wall))
  go_to(tab, :back(:ten_years))
  tab.set_reduced_motion(false)
  for button in ["The milk van", "Wedge the milk van's wheel"] { tab.click(button) }
  swing(tab, "Pump higher")
  expect heading(tab) == "Thirty years from now" and freed(tab) == [seeds]
  swing(tab, "Drag feet")
  expect freed(tab).is_empty()
}

test "nothing is picked if she changes course on the way back" {
  tab = open_freed_game()
  tab.set_reduced_motion(false)
  for button in [try_seeds, "Swing forward"] { tab.click(button) }
  swing(tab, "Swing back")
  expect heading(tab) == "Thirty years ago" and tab.count(css(".open")) == 0
}

test "on a phone, the notebook's Try it works by keyboard from anywhere, and shows the choices" {
  set_time_limit(120s)
  size = phones[each(0..phones.size)]
  tab = open_freed_game()
  tab.resize(size.0, size.1)
  expect is_in_sight(tab, try_seeds, size)
  for mark in ["Today", "Thirty years ago", "Sixty years ago"] {
    swing(tab, mark)
    tab.press_in("Notebook", "enter")
    tab.press("tab")
    expect tab.is_focused("Cross it out: Wedge the milk van's wheel, ten years ago")
    tab.press("tab")
    expect tab.is_focused(try_seeds) and not tab.overflows_horizontally(css("dialog"))
    tab.press("enter")
    wait_for_swing(tab)
    expect heading(tab) == "Thirty years ago" and tab.count(css("dialog")) == 0
    expect tab.is_focused("The half-built wall") and is_in_sight(tab, css(".acts button"), size)
  }
}

test "Try it in a tab that missed Start over picks nothing, and gains no height" {
  tab = open_freed_game()
  tab.store(:local, "bookmark", "\{}", is_heard: false)
  swing(tab, try_seeds)
  expect heading(tab) == "Today" and tab.is_disabled("An hour ago")
}
