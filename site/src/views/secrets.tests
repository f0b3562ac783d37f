import test_tabs { BrowserTab, TestColor, css, wait }
import ../helpers {
  be_refused, colors, go_to, heading, make_change, open_game, open_page, press_start_over,
  wait_for_swing,
}
import ../paint/helpers as spots { gift_in, spot_of }
import ../rules/helpers as rules { all_stops, deed, hide, plan_of, solution }
import ../rules/plan { Gift, Nook, Plan }
import ../rules/swing { Stop }

with test_tabs

// Each point of the picture where a standing gift can be. The sack and the book have two.
const places: List<(Nook, F64, F64)> = [
  (:umbrella, 78, 546), (:bottom_sack, 452, 570), (:bottom_sack, 500, 510), (:caravan, 846, 546),
  (:book, 194, 542), (:book, 132, 380), (:wall, 1318, 524), (:clock, 1107, 216),
  (:capsule, 1228, 872),
]

fn pixels(tab: BrowserTab) -> List<TestColor> {
  wait(1s)
  colors(tab, places.map(((_, x, y)) => (x, y)))
}

// The gifts that glow in the picture, in words.
fn glowing(tab: BrowserTab) -> List<Text> {
  var found = List<Text>()
  for i, pixel in pixels(tab) {
    if gift_in(pixel) is some(gift) { found.push("{gift.label} {places[i].0.place}") }
  }

  found
}

fn listed(tab: BrowserTab) -> List<Text> { tab.texts(css(".secrets li")) }

test "the picture and the list show the same gifts at each of the 13 stops" {
  set_time_limit(120s)
  tab = open_game(plan_of(solution()))
  expect glowing(tab).is_empty() and not tab.is_visible(css(".secrets"))
  tab.click("Secrets")
  var counts = List<Int>()
  for stop in all_stops() {
    go_to(tab, stop)
    expect (stop, glowing(tab).sorted()) == (stop, listed(tab).sorted())
    expect tab.is_visible("No gifts lie hidden at this time.") == listed(tab).is_empty()
    counts.push(listed(tab).size)
  }

  expect counts == [1, 3, 4, 5, 6, 7, 7, 6, 5, 4, 1, 1, 0]
  go_to(tab, :back(:ten_years))
  expect listed(tab) == [
    "A letter in Mr Finch's library book", "Seeds inside the new wall",
    "Savings in the library clock", "A letter in the time capsule",
  ]
}

// From grown Wren's hair down to her boots, and out to her hands.
fn pixels_of_wren(tab: BrowserTab) -> List<TestColor> {
  wait(1s)
  hair = spot_of(:wren_grown)
  offsets = [(0.0, 0.0), (0.0, 30.0), (0.0, 90.0), (-32.0, 100.0), (32.0, 100.0), (11.0, 160.0)]
  colors(tab, offsets.map(((x, y)) => (hair.x + x, hair.y + y)))
}

test "neither the capsule's gift nor its glow covers grown Wren" {
  set_time_limit(120s)
  gift = each(Gift.letter, :savings, :seeds)
  tab = open_game(plan_of(solution() + [hide(gift, :capsule)]))
  for stop in [Stop.front(:ten_years), :front(:thirty_years)] {
    go_to(tab, stop)
    plain = pixels_of_wren(tab)
    tab.click("Secrets")
    expect glowing(tab) == ["{gift.label} in the time capsule"] and pixels_of_wren(tab) == plain
    tab.click("Secrets")
  }
}

test "nothing glows until she hangs still" {
  tab = open_game(plan_of([hide(:savings, :clock)]))
  tab.set_reduced_motion(false)
  tab.click("Secrets")
  expect glowing(tab) == ["Savings in the library clock"]
  tab.click("Pump higher")
  expect glowing(tab).is_empty() and listed(tab).is_empty()
  wait_for_swing(tab)
  expect glowing(tab) == ["Savings in the library clock"]
}

test "with Secrets off, today's picture is a new game's, whatever she's changed or been refused" {
  set_time_limit(120s)
  tab = open_game(Plan {})
  first_picture = pixels(tab)
  tab.click("Secrets")
  for change in solution() { make_change(tab, change) }
  be_refused(tab, deed(:gate))
  go_to(tab, :rest)
  expect glowing(tab).size == 7
  tab.click("Secrets")
  expect pixels(tab) == first_picture
}

test "Secrets is off after a reload, and after Start over in either tab" {
  set_time_limit(120s)
  tab = open_game(plan_of(solution()))
  tab.click("Secrets")
  tab.store(:local, "bookmark", `{"highest":"sixty_years"}`)
  expect tab.is_checked("Secrets")
  match each(0..3) {
    0 => tab.reload()
    1 => tab.store(:local, "bookmark", "\{}")
    else => press_start_over(tab)
  }

  expect not tab.is_checked("Secrets") and not tab.is_visible(css(".secrets"))
}

test "a refusal and its close-ups are the same with Secrets on" {
  tab = open_game(plan_of([hide(:savings, :old_clock), hide(:seeds, :clock), deed(:label)]))
  refusals = [false, true].map(is_on => {
    if is_on { tab.click("Secrets") }
    make_change(tab, hide(:letter, :old_clock))

    // The clock's place is near the top of the first close-up, and its glow would reach in.
    box = tab.bounding_box(css(".comparison:first-of-type .is canvas"))
    clock = tab.color_at(css(".comparison:first-of-type .is canvas"), box.width * 0.44, 2)
    words = tab.texts(css("dialog"))
    tab.press("escape")
    (words, clock)
  })

  expect glowing(tab) == ["Savings in the library clock"] and refusals[0] == refusals[1]
}

test "the keyboard works the switch, and the arrow keys still work the swing from there" {
  tab = open_page()
  tab.press("tab")
  expect tab.is_focused("Secrets")
  tab.press("space")
  tab.press("up")
  wait_for_swing(tab)
  expect heading(tab) == "An hour from now" and tab.is_visible("No gifts lie hidden at this time.")
}
