import test_tabs { BrowserTab, css }
import ../helpers { go_to, make_change, open_game }
import ../rules/calendar { Reach, describe }
import ../rules/helpers as rules {
  all_changes, plan_of, reachable_timelines, risky_chances, solution,
}
import ../rules/history { street_at }
import ../rules/plan { Plan }
import ../rules/prospects { consequences, trouble_at }
import ../rules/street { Sight }
import ../rules/timeline { Refusal, first_today }
import ./helpers as spots { has_paint_of, spot_of }

// Whether a close-up of a sight's feature has that sight in it. Its spot has to be well inside.
fn shows(tab: BrowserTab, canvas: Str, sight: Sight, street: Street) -> Bool {
  (x, y, across) = frame_of(sight.feature)
  down = across * close_up_height / close_up_width
  spot = spot_of(sight)
  from_left = (spot.x - (x - across / 2.0).clamp(0.0, width - across)) / across
  from_top = (spot.y - (y - down / 2.0).clamp(0.0, height - down)) / down
  expect (sight, 0.03 < from_left < 0.97 and 0.03 < from_top < 0.97) == (sight, true)

  box = tab.bounding_box(css(canvas))
  has_paint_of(
    tab.color_at(css(canvas), from_left * box.width, from_top * box.height),
    sight,
    street,
  )
}

// One refusal for each different way that today could be spoiled, with the changes that came first.
fn different_refusals() -> List<(Plan, Refusal)> {
  var found = List<(Plan, Refusal)>()
  for timeline in reachable_timelines(risky_chances()) {
    for change in all_changes() {
      var altered = copy timeline
      refusal = altered.alter(change) else continue
      if not found.any(((_, other)) => other.would_be == refusal.would_be) {
        found.push((timeline.plan, refusal))
      }
    }
  }

  found
}

const refusal_count = 18

expect different_refusals().size == refusal_count

test "every refusal's two pictures differ in each fact that would break" with test_tabs {
  set_time_limit(120s)
  (plan, refusal) = different_refusals()[each(0..refusal_count)]
  tab = open_game(plan)
  make_change(tab, refusal.change)
  expect tab.texts(css("dialog hgroup p"))
    == ["{refusal.change.describe()}? The swing won't allow it."]
  expect tab.texts(css("dialog .happenings li"))
    == consequences(plan, refusal.change).map(moment => "{describe(moment.time)}. {moment.words}")
  expect tab.count(css(".comparison")) == refusal.broken.size
  for i, feature in refusal.broken {
    sights = [first_today(), refusal.would_be].filter_map(street => street.look(feature))
    for (side, caption, street) in [
      (".is", "today", first_today()),
      (".would-be", "it would be", refusal.would_be),
    ] {
      figure = ".comparison:nth-of-type({i + 1}) {side}"
      expect tab.texts(css("{figure} b")).map(text => text.lower_ascii()) == [caption]
      expect tab.texts(css("{figure} span")) == [street.fact(feature)]
      expect sights.filter(sight => shows(tab, "{figure} canvas", sight, street))
        == sights.filter(sight => street.has(sight))
    }
  }
}

test "on a phone, each future's close-up shows its trouble until that's put right" with test_tabs {
  set_time_limit(120s)
  is_saved = each(false, true)
  plan = if is_saved { plan_of(solution()) } else { Plan {} }
  tab = open_game(plan)
  tab.resize(390, 800)
  for reach in Reach.all {
    go_to(tab, :front(reach))
    street = street_at(plan, reach.minutes)
    expect (reach, shows(tab, ".leaf canvas", trouble_at(reach), street)) == (reach, not is_saved)
  }
}
