import json
import test_tabs { BrowserTab, css, wait }
import ../helpers {
  be_refused, cross_out, go_to, heading, in_notebook, is_in_sight, make_change, open_game,
  open_page, outlook, phones, saved_text, swing, wait_for_swing,
}
import ../rules/bookmark { Bookmark }
import ../rules/helpers as rules { deed, hide, plan_of, solution }
import ../rules/plan { Chance, Plan }

with test_tabs

const cross_out_letter = "Cross it out: Hide a letter in Mr Finch's umbrella, an hour ago"

fn standing(tab: BrowserTab) -> List<Text> { in_notebook(tab, ".standing > p") }

fn secrets_today(tab: BrowserTab) -> List<Text> {
  go_to(tab, :rest)
  tab.click("Secrets")
  tab.texts(css(".secrets :is(li, p)"))
}

test "a gift that's crossed out is gone, isn't kept as a refusal, and can be hidden again" {
  set_time_limit(120s)
  tab = open_game(Plan {})
  tab.set_reduced_motion(each(false, true))
  make_change(tab, hide(:letter, :umbrella))
  go_to(tab, :back(:hour))
  cross_out(tab, :umbrella)
  expect tab.count(css("dialog")) == 0
  expect heading(tab) == "An hour from now" and outlook(tab) == "Biscuit is lost"
  expect in_notebook(tab, ".cause")[0].lower_ascii() == "an hour ago nothing altered"
  expect in_notebook(tab, ".kept, .standing").is_empty()
  expect secrets_today(tab) == ["No gifts lie hidden at this time."]

  make_change(tab, hide(:letter, :umbrella))
  expect outlook(tab) == "Biscuit is safe"
}

test "crossing out one of two leaves the other, after a reload and in a second tab too" {
  set_time_limit(120s)
  tab = open_game(Plan {})
  second = open_page()
  for change in [hide(:letter, :book), hide(:savings, :clock)] { make_change(tab, change) }
  go_to(tab, :back(:ten_years))
  cross_out(tab, :clock)
  expect heading(tab) == "Ten years from now" and outlook(tab) == "The library is a ruin"
  letter = "Hide a letter in Mr Finch's library book Nothing rests on it yet Trail Cross it out"
  expect in_notebook(tab, ".standing") == [letter]

  tab.reload()
  for either in [tab, second] {
    expect in_notebook(either, ".standing") == [letter]
      and either.is_enabled("Sixty years from now")
  }
}

test "crossing out a deed blocks the refusal that it had freed, which is still kept" {
  set_time_limit(120s)
  tab = open_game(Plan {})
  be_refused(tab, hide(:seeds, :wall))
  make_change(tab, deed(:van))
  expect tab.count(css(".freed")) == 1
  if each(true, false) { go_to(tab, :back(:ten_years)) }
  expect in_notebook(tab, ".kept") == ["Hide seeds inside the new wall Would work now Try it"]
  cross_out(tab, :van)
  expect heading(tab) == "Ten years from now" and standing(tab).is_empty()
  expect tab.count(css(".freed")) == 0
  expect in_notebook(tab, ".kept")
    == ["Hide seeds inside the new wall Would break No willow grows by the brook."]
}

test "crossing out one change of the whole plan undoes the ending, and the other nine stand" {
  set_time_limit(120s)
  tab = open_game(Plan {})
  for change in solution() { make_change(tab, change) }
  all_ten = standing(tab)
  go_to(tab, :back(:year))
  cross_out(tab, :caravan)
  expect heading(tab) == "A year from now" and outlook(tab) == "The green is a car park"
  expect all_ten.size == 10
  expect standing(tab) == all_ten.filter(words => words != "Hide seeds under the caravan")
  expect secrets_today(tab).size == 6
  go_to(tab, :front(:sixty_years))
  expect outlook(tab) == "The motorway has come"
  for mark in ["Sixty years from now", "Sixty years ago"] {
    swing(tab, mark)
    expect tab.texts(css(".next li")) == ["The green is a car park"]
    expect tab.count(css(".hints")) == 0
  }

  go_to(tab, :back(:year))
  for button in ["A hint", "Another hint", "The answer"] { tab.click(button) }
  expect tab.texts(css(".hints p"))[2..] == ["A year ago, hide seeds under the caravan."]
}

test "a surprise stays seen once its cause is crossed out" {
  set_time_limit(120s)
  tab = open_game(Plan {})
  make_change(tab, hide(:savings, :umbrella))
  expect tab.has_text(css(".happenings"), "bicycle")
  expect in_notebook(tab, "dialog > h3").map(it => it.lower_ascii()) == ["surprises seen: 1 of 10"]
  go_to(tab, :back(:hour))
  cross_out(tab, :umbrella)
  expect heading(tab) == "An hour from now" and not tab.has_text(css(".happenings"), "bicycle")
  if each(false, true) { tab.reload() }
  tab.click("Notebook")
  expect tab.is_visible("Surprises seen: 1 of 10")
}

test "on a phone, the keyboard crosses a change out, and then works the swing at once" {
  set_time_limit(120s)
  size = phones[each(0..phones.size)]
  tab = open_game(plan_of([hide(:letter, :umbrella)]))
  tab.resize(size.0, size.1)
  tab.press("left")
  wait_for_swing(tab)
  for key in ["tab", "tab", "enter", "tab", "tab"] { tab.press(key) }
  expect tab.is_focused(cross_out_letter) and is_in_sight(tab, cross_out_letter, size)
  expect not tab.overflows_horizontally(css("html, dialog, .cross-out"))
  tab.press(each("enter", "space"))
  wait_for_swing(tab)
  expect tab.count(css("dialog")) == 0 and outlook(tab) == "Biscuit is lost"
  expect not tab.overflows_horizontally(css("html"))
  tab.press("up")
  expect heading(tab) == "A week from now"
}

test "each standing change has a button with a name of its own" {
  set_time_limit(120s)
  tab = open_game(plan_of(solution()))
  tab.click("Notebook")
  names = solution().map(change => {
    tab.attribute(css("#standing-{change.chance.name} .cross-out"), "aria-label")
  })

  expect Set.of(names).size == 10 and tab.count(css(".cross-out")) == 10
  expect names[7] == "Cross it out: Hide savings in the library clock, thirty years ago"
}

test "a change that keeps today the same is refused, and she and her notebook stay as they were" {
  set_time_limit(120s)
  tab = open_game(plan_of(solution()))
  mark = each("Today", "Ten years ago")
  swing(tab, mark)
  saved = saved_text(tab)
  for (chance, fact) in [
    (Chance.van, "A tall willow leans over the brook."),
    (Chance.old_clock, "There's no bench in the playground."),
    (Chance.label, "A Save Our Roof banner hangs on the library."),
  ] {
    cross_out(tab, chance)
    expect tab.texts(css(".would-be span")) == [fact]
    tab.click("Try something else")
    expect tab.is_focused(css("#standing-{chance.name} .cross-out"))
    expect tab.count(css(".standing")) == 10 and tab.count(css(".kept")) == 0
    tab.press("escape")
    expect heading(tab) == mark and saved_text(tab) == saved
  }

  // Once nothing rests on the van, it can go.
  for chance in [Chance.wall, :van] { cross_out(tab, chance) }
  expect standing(tab).size == 8
}

test "from any other stop she ends at the change's own future, and passes no surprise" {
  set_time_limit(120s)
  plan = plan_of([hide(:letter, :umbrella), deed(:paint)])
  tab = open_game(plan)
  tab.set_reduced_motion(each(false, true))
  for mark in ["Today", "An hour ago", "Thirty years from now", "Sixty years ago"] {
    tab.store(:local, "bookmark", json.encode(Bookmark { plan, highest: :sixty_years }))
    swing(tab, mark)
    cross_out(tab, :paint)
    expect heading(tab) == "Thirty years from now" and tab.count(css("dialog")) == 0
    expect standing(tab) == ["Hide a letter in Mr Finch's umbrella"]
    expect in_notebook(tab, ".surprises li").is_empty()
  }
}

test "in mid-air it's saved at once, and whatever she presses next, the swing goes on working" {
  set_time_limit(120s)
  (button, title) = each(
    ("Sound", "An hour from now"),
    ("Pump higher", "A week from now"),
    ("Swing back", "An hour ago"),
  )
  tab = open_game(plan_of([hide(:letter, :umbrella), hide(:savings, :clock)]))
  tab.set_reduced_motion(false)
  tab.click("Sixty years from now")
  wait(1s)
  for name in ["Notebook", "Cross it out: Hide savings in the library clock, ten years ago"] {
    tab.click(name)
  }

  for name in ["Notebook", cross_out_letter, button] { tab.click(name) }
  alterations = Map.of([Chance.clock, :umbrella], chance => (chance, 1))
  expect saved_text(tab) == json.encode(Bookmark { highest: :sixty_years, alterations })
  wait_for_swing(tab)
  expect heading(tab) == title
  make_change(tab, hide(:letter, :umbrella))
  expect outlook(tab) == "Biscuit is safe"
}

test "a tab that has missed a save crosses nothing out, and its notebook catches up" {
  set_time_limit(120s)
  tab = open_game(plan_of([deed(:van)]))
  tab.click("Notebook")
  plan = plan_of([deed(:van), hide(:seeds, :wall)])
  other_game = json.encode(Bookmark { plan, highest: :sixty_years })
  tab.store(:local, "bookmark", other_game, is_heard: false)
  swing(tab, "Cross it out: Wedge the milk van's wheel, ten years ago")
  expect saved_text(tab) == other_game and heading(tab) == "Today"
  expect tab.texts(css(".standing b")) == ["Keeps today the same", "Needed for"]
}

test "two tabs with the notebook open can each cross a change out" {
  set_time_limit(120s)
  first = open_game(plan_of([hide(:letter, :umbrella), hide(:seeds, :caravan), deed(:van)]))
  second = open_page()
  for tab in [first, second] { tab.click("Notebook") }
  first.click(cross_out_letter)
  second.click("Cross it out: Hide seeds under the caravan, a year ago")
  for tab in [second, first] {
    wait_for_swing(tab)
    expect standing(tab) == ["Wedge the milk van's wheel"]
  }
}
