import json
import test_tabs { BrowserTab, TestColor, css }
import ../helpers { go_to, make_change, open_game, open_trail }
import ../rules/bookmark { Bookmark }
import ../rules/calendar { Reach, describe }
import ../rules/helpers as rules {
  all_changes, deed, hide, plan_of, reachable_timelines, risky_chances, solution,
}
import ../rules/history { street_at }
import ../rules/plan { Gift, Plan }
import ../rules/prospects { trouble_at }
import ../rules/secrets as hidden { trails }
import ../rules/story { consequences }
import ../rules/street { Sight }
import ../rules/timeline { Refusal, first_today }
import ./helpers as spots { gift_in, has_paint_of, spot_of }

// The pixel of a close-up that shows a point of the picture, which has to be well inside its frame.
fn pixel_at(tab: BrowserTab, canvas: Str, frame: (F64, F64, F64), point: (F64, F64)) -> TestColor {
  (x, y, across) = frame
  down = across * close_up_height / close_up_width
  from_left = (point.0 - (x - across / 2.0).clamp(0.0, width - across)) / across
  from_top = (point.1 - (y - down / 2.0).clamp(0.0, height - down)) / down
  expect (point, 0.03 < from_left < 0.97 and 0.03 < from_top < 0.97) == (point, true)

  box = tab.bounding_box(css(canvas))
  tab.color_at(css(canvas), from_left * box.width, from_top * box.height)
}

// Whether a close-up of a sight's feature has that sight in it.
fn shows(tab: BrowserTab, canvas: Str, sight: Sight, street: Street) -> Bool {
  spot = spot_of(sight)
  has_paint_of(pixel_at(tab, canvas, frame_of(sight.feature), (spot.x, spot.y)), sight, street)
}

// One refusal for each different way that today could be spoiled, with the changes that came first.
fn different_refusals() -> List<(Plan, Refusal)> {
  var found = List<(Plan, Refusal)>()
  for timeline in reachable_timelines(risky_chances()) {
    for change in all_changes() {
      var altered = copy timeline
      refusal = altered.alter(change) else continue
      if not found.any(((_, other)) => other.would_be == refusal.would_be) {
        found.push((timeline.plan, refusal))
      }
    }
  }

  found
}

const refusal_count = 18

expect different_refusals().size == refusal_count

test "every refusal's two pictures differ in each fact that would break" with test_tabs {
  set_time_limit(120s)
  (plan, refusal) = different_refusals()[each(0..refusal_count)]
  tab = open_game(plan)
  make_change(tab, refusal.change)
  expect tab.texts(css("dialog hgroup p"))
    == ["{refusal.change.describe()}? The swing won't allow it."]
  expect tab.texts(css("dialog .happenings li"))
    == consequences(plan, refusal.change).map(moment => "{describe(moment.time)}. {moment.words}")
  expect tab.count(css(".comparison")) == refusal.broken.size
  for i, feature in refusal.broken {
    sights = [first_today(), refusal.would_be].filter_map(street => street.look(feature))
    for (side, caption, street) in [
      (".is", "today", first_today()),
      (".would-be", "it would be", refusal.would_be),
    ] {
      figure = ".comparison:nth-of-type({i + 1}) {side}"
      expect tab.texts(css("{figure} b")).map(text => text.lower_ascii()) == [caption]
      expect tab.texts(css("{figure} span")) == [street.fact(feature)]
      expect sights.filter(sight => shows(tab, "{figure} canvas", sight, street))
        == sights.filter(sight => street.has(sight))
    }
  }
}

test "on a phone, each future's close-up shows its trouble until that's put right" with test_tabs {
  set_time_limit(120s)
  is_saved = each(false, true)
  plan = if is_saved { plan_of(solution()) } else { Plan {} }
  tab = open_game(plan)
  tab.resize(390, 800)
  for reach in Reach.all {
    go_to(tab, :front(reach))
    street = street_at(plan, reach.minutes)
    expect (reach, shows(tab, ".leaf canvas", trouble_at(reach), street)) == (reach, not is_saved)
  }
}

// Each open trail shows its gift in its place, and then what it became, or else the empty place.
fn expect_trails_drawn(tab: BrowserTab, plan: Plan) {
  for trail in trails(plan) {
    (secret, figure) = (trail.secret, "#standing-{trail.secret.chance.name}")
    (then, later) = (street_at(plan, secret.hidden_at()), street_at(plan, trail.found_at))
    frame = frame_around(:place(secret.nook), then)
    hiding = pixel_at(tab, "{figure} .hiding canvas", frame, place_of(secret.nook, then))
    expect (secret, gift_in(hiding)) == (secret, some(secret.gift))

    canvas = "{figure} .finding canvas"
    if trail.sight is some(sight) {
      spot = spot_of(sight)
      pixel = pixel_at(tab, canvas, frame_around(:sight(sight), later), (spot.x, spot.y))
      expect (sight, has_paint_of(pixel, sight, later)) == (sight, true)
    } else {
      place = frame_around(:place(secret.nook), later)
      pixel = pixel_at(tab, canvas, place, place_of(secret.nook, later))
      expect (secret, gift_in(pixel)) == (secret, none)
    }
  }
}

test "every gift's trail shows it in its place, and then what it became" with test_tabs {
  set_time_limit(120s)
  gift = each(Gift.letter, :savings, :seeds)
  plan = plan_of(solution().map(change => {
    if change.act == :do_deed or change.chance == :old_clock {
      change
    } else {
      hide(gift, change.chance)
    }
  }))

  tab = open_game(plan)
  tab.click("Notebook")
  for trail in trails(plan) { open_trail(tab, trail.secret.chance) }
  expect tab.count(css(".trail")) == 8
  expect_trails_drawn(tab, plan)
}

test "an open trail is painted afresh when another tab changes how it ends" with test_tabs {
  early = plan_of([hide(:savings, :capsule), hide(:savings, :old_clock)])
  tab = open_game(early)
  tab.click("Notebook")
  for trail in trails(early) { open_trail(tab, trail.secret.chance) }
  expect_trails_drawn(tab, early)

  // The capsule's place is plain turf again.
  box = tab.bounding_box(css("#standing-capsule .finding canvas"))
  turf = tab.color_at(css("#standing-capsule .finding canvas"), box.width / 2.0, box.height / 2.0)
  expect turf.g > turf.r + 30 and turf.g > turf.b + 30

  late = early.after(deed(:label))
  tab.store(:local, "bookmark", json.encode(Bookmark { plan: late, highest: :sixty_years }))
  expect_trails_drawn(tab, late)
}
