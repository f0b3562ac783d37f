import test_tabs { BrowserTab, css }
import ../helpers { go_to, is_in_sight, make_change, open_game, open_page, open_trail, phones }
import ../rules/helpers as rules { all_stops, deed, hide, plan_of, solution }
import ../rules/plan { Act, Chance, Plan }
import ../rules/swing { Stop }

with test_tabs

// A trail's two dates, the words for its finding, and what it says of today.
fn read_trail(tab: BrowserTab, chance: Chance) -> List<Text> {
  tab.texts(css("#standing-{chance.name} .trail :is(b, .news, .today)"))
}

fn stops_showing(tab: BrowserTab, secret: Str) -> List<Stop> {
  all_stops().filter(stop => {
    go_to(tab, stop)
    tab.texts(css(".secrets li")).has(secret)
  })
}

test "a trail follows her changes as they now stand, and Secrets agrees with it" {
  set_time_limit(120s)
  tab = open_game(Plan {})
  tab.click("Secrets")
  make_change(tab, hide(:savings, :capsule))
  tab.click("Notebook")
  open_trail(tab, :capsule)
  expect read_trail(tab, :capsule) == [
    "60 years ago",
    "10 years ago",
    "The librarian finds your savings, and puts them in the library's fund.",
    "No longer hidden today",
  ]
  tab.press("escape")
  expect stops_showing(tab, "Savings in the time capsule")
    == [Stop.back(:sixty_years), :back(:thirty_years), :back(:ten_years)]

  make_change(tab, hide(:savings, :old_clock))
  make_change(tab, deed(:label))
  tab.click("Notebook")
  open_trail(tab, :capsule)
  expect read_trail(tab, :capsule) == [
    "60 years ago",
    "In 40 years",
    "She finds her own savings, and buys the playground a slide.",
    "Still hidden today",
  ]
  expect tab.count(css("#standing-label [aria-expanded]")) == 0
  tab.press("escape")
  expect stops_showing(tab, "Savings in the time capsule") == all_stops()[..12]
}

test "the clock's two lots of savings each have a trail of their own" {
  tab = open_game(plan_of(solution()))
  tab.click("Notebook")
  tab.click("Trail of savings in the library clock, 10 years ago")
  tab.click("Trail of savings in the library clock, 30 years ago")
  expect read_trail(tab, :clock)[..2] == ["10 years ago", "In 9 years"]
  expect read_trail(tab, :old_clock)[..2] == ["30 years ago", "10 years ago"]
}

test "a game that was saved before there were trails has them" {
  tab = open_page()
  acts = `[["van","do_deed"],["wall",{"hide":"seeds"}]]`
  tab.store(:local, "bookmark", `{"plan":{"acts":` + acts + `},"highest":"thirty_years","seen":[]}`)
  tab.reload()
  expect tab.is_enabled("Thirty years ago") and tab.is_disabled("Sixty years ago")
  tab.click("Notebook")
  expect tab.texts(css(".standing > p"))
    == ["Wedge the milk van's wheel", "Hide seeds inside the new wall"]
  open_trail(tab, :wall)
  expect read_trail(tab, :wall) == [
    "30 years ago",
    "In 8 years",
    "The sun reaches your seeds, and a willow takes root in the bank.",
    "Still hidden today",
  ]
}

test "on a phone, the keyboard opens and shuts a trail, and both of its close-ups fit" {
  size = phones[each(0..phones.size)]
  tab = open_game(plan_of(solution()))
  tab.resize(size.0, size.1)
  tab.click("Notebook")
  tab.press("tab")
  tab.press("enter")
  expect tab.count(css(".trail canvas")) == 2 and is_in_sight(tab, css(".trail canvas"), size)
  expect not tab.overflows_horizontally(css("dialog"))
  tab.press("space")
  expect tab.count(css(".trail")) == 0
}

test "each trail comes into sight as it opens, down to the last, and its button stays in sight" {
  set_time_limit(120s)
  size = each(phones[0], phones[1], (1280, 800))
  tab = open_game(plan_of(solution()))
  tab.resize(size.0, size.1)
  tab.click("Notebook")
  frame = tab.bounding_box(css("dialog"))
  for change in plan_of(solution()).changes() {
    if change.act != Act.do_deed {
      for key in ["tab", "enter"] { tab.press(key) }
      parts = tab.bounding_boxes(css("#standing-{change.chance.name} :is(:focus, canvas, .today)"))
      expect (change, parts.size) == (change, 4)
      for box in parts {
        is_in_frame = box.y >= frame.y and box.y + box.height <= frame.y + frame.height
        expect (change, is_in_frame) == (change, true)
      }
    }

    tab.press("tab")
  }

  expect not tab.overflows_horizontally(css("dialog"))
}
