import test_tabs { BrowserTab, wait }
import ../helpers { colors, go_to, open_game }
import ../rules/helpers as rules { all_stops, deed, hide, plan_of, solution }
import ../rules/history { street_at }
import ../rules/plan { Plan }
import ../rules/street { Sight, Street }
import ../rules/swing { Stop }
import ./helpers as spots { has_paint_of, should_show, spot_of }

// The street left alone, the street saved, and enough wrong gifts to bring about every other sight.
fn games() -> List<Plan> {
  late_capsule = [hide(:savings, :old_clock), deed(:label)]
  [
    Plan {},
    plan_of(solution()),
    plan_of(
      late_capsule + [
        hide(:savings, :umbrella), hide(:seeds, :bottom_sack), hide(:letter, :caravan),
        hide(:letter, :book), deed(:paint), hide(:seeds, :capsule),
      ]
    ),
    plan_of(
      late_capsule + [
        hide(:seeds, :umbrella), hide(:letter, :bottom_sack), hide(:savings, :caravan),
        hide(:seeds, :clock), hide(:savings, :capsule),
      ]
    ),
    plan_of(late_capsule + [deed(:van), hide(:seeds, :wall), hide(:letter, :capsule)]),
  ]
}

test "these games have every sight in them" {
  var seen = Set<Sight>()
  for plan in games() {
    for stop in all_stops() { seen.extend(street_at(plan, stop.time()).sights.values()) }
  }

  expect seen == Set.of(Sight.all)
}

// The sights that the picture has but shouldn't, or should have but doesn't.
fn misdrawn(tab: BrowserTab, street: Street, stop: Stop) -> List<Sight> {
  pixels = colors(tab, Sight.all.map(sight => (spot_of(sight).x, spot_of(sight).y)))
  Sight.all.filter(sight => {
    has_paint_of(pixels[Int(sight)], sight, street, stop) != should_show(sight, street)
  })
}

test "each stop's picture has the sights of its own time, and no others" with test_tabs {
  set_time_limit(180s)
  plan = games()[each(0..games().size)]
  tab = open_game(plan)
  for stop in all_stops() {
    go_to(tab, stop)
    wait(1s)
    expect (stop, misdrawn(tab, street_at(plan, stop.time()), stop)) == (stop, [])
  }
}

test "the dial's tag leaves all three placards clear" with test_tabs {
  set_time_limit(120s)
  plan = plan_of(solution().filter(change => change.chance != :caravan))
  (tab, stop) = (open_game(plan), Stop.front(:sixty_years))
  go_to(tab, stop)
  wait(1s)

  // These are on the blank card, above and below each word, and at the end that's nearest the tag.
  for (x, y) in [(74, 609), (74, 641), (190, 609), (190, 641), (306, 609), (306, 641), (348, 640)] {
    pixel = colors(tab, [(F64(x), F64(y))])[0]
    expect (x, y, has_paint_of(pixel, :placards, street_at(plan, stop.time()))) == (x, y, true)
  }
}
