import test_tabs { TestColor, css, wait }
import ../helpers {
  colors, go_to, make_change, open_game, open_page, open_still_page, outlook, picture_scale,
  pin_for, swing,
}
import ../paint/helpers as spots { spot_of }
import ../rules/calendar { Reach }
import ../rules/helpers as rules { solution }
import ../rules/history { street_at }
import ../rules/plan { Plan }
import ../rules/street { Sight }
import ../rules/swing as stops { Stop }
import ./clues { clue }

with test_tabs

// The gate, the awning, the green, the roof, the willow, the bench and the motorway.
const landmarks: List<(F64, F64)> = [
  (323, 548), (422, 462), (730, 530), (1020, 340), (1560, 360), (290, 790), (500, 180),
]

test "the whole story: every future is redrawn, and today is the same picture" {
  set_time_limit(180s)
  tab = open_still_page()
  today = colors(tab, landmarks)
  for _ in 0..6 { tab.click("Pump higher") }
  wait(10s)
  ruin = colors(tab, landmarks)

  headlines = solution().map(change => {
    make_change(tab, change)
    outlook(tab)
  })

  expect headlines == [
    "Biscuit is safe", "The bakery is open", "The green is in flower", "The library is a ruin",
    "The library is saved", "The library is saved", "The bank holds", "The bank holds",
    "The motorway has come", "Linnet Street is saved",
  ]
  expect tab.is_visible("6 of 6 put right")
  wait(1s)
  for i, color in colors(tab, landmarks) { expect color != ruin[i] }

  swing(tab, "Ten years from now")
  wait(1s)
  expect colors(tab, [(422, 462), (1020, 342)]) == [
    TestColor { r: 217, g: 64, b: 47, a: 255 },   // The new awning is scarlet.
    TestColor { r: 63, g: 179, b: 154, a: 255 },  // The roof is copper.
  ]

  swing(tab, "Sixty years from now")
  swing(tab, "Let the swing slow down")
  expect tab.texts(css(".rule")) == ["The end. You've seen 0 of the street's 10 surprises."]
  expect tab.texts(css(".next")) == ["10 changes to the past, and today is exactly the same."]
  wait(1s)
  expect colors(tab, landmarks) == today
}

test "on the way back, the future closes up and today shows through" {
  set_time_limit(120s)
  tab = open_page()
  shop_front = [(445.0, 477.0)]
  wait(1s)
  open_shop = colors(tab, shop_front)
  swing(tab, "Pump higher")
  swing(tab, "Pump higher")
  wait(1s)
  shutters = colors(tab, shop_front)
  expect shutters != open_shop

  // The two ends of the week's swing are lit, at 37 degrees to either side.
  gold = TestColor { r: 255, g: 209, b: 102, a: 255 }
  expect colors(tab, [(577, 890), (1023, 890)]) == [gold, gold]

  tab.set_frame_rate(20)
  wait(1s)
  tab.click("Swing back")
  wait(200ms)
  expect colors(tab, shop_front) == shutters
  wait(600ms)
  expect colors(tab, shop_front) == open_shop
}

test "with less motion, no frame shows a stop that she's only passing" {
  set_time_limit(120s)
  (from, button, to) = each(
    (Stop.rest, "Pump higher", Stop.front(:hour)),
    (Stop.front(:year), "Pump higher", Stop.front(:ten_years)),
    (Stop.front(:year), "Drag feet", Stop.front(:week)),
    (Stop.back(:year), "Sixty years ago", Stop.back(:sixty_years)),
  )
  tab = open_game(Plan {})
  sky_and_grass = [(20.0, 2.0), (500.0, 950.0)]
  pictures = [to, from].map(stop => {
    go_to(tab, stop)
    wait(1s)
    colors(tab, sky_and_grass)
  })

  tab.click(button)
  for _ in 0..16 {
    expect pictures.has(colors(tab, sky_and_grass))
    wait(250ms)
  }

  expect colors(tab, sky_and_grass) == pictures[0]
}

test "at every height, the two ends are mirror images in the picture and on the ruler" {
  set_time_limit(120s)
  tab = open_game(Plan {})
  expect tab.texts(css(".mark")).join(", ")
    == "60 yr, 30 yr, 10 yr, 1 yr, 1 wk, 1 hr, Today, 1 hr, 1 wk, 1 yr, 10 yr, 30 yr, 60 yr"
  hand = TestColor { r: 233, g: 180, b: 140, a: 255 }
  bead = TestColor { r: 255, g: 209, b: 102, a: 255 }
  for i, degrees in [26.0, 37.0, 48.0, 59.0, 70.0, 81.0] {
    (across, down) = (degrees.to_radians().sin(), degrees.to_radians().cos())
    (back, front) = (Stop.back(Reach.all[i]), Stop.front(Reach.all[i]))
    for (stop, other_end, side) in [(back, front, -1.0), (front, back, 1.0)] {
      go_to(tab, stop)
      wait(1s)
      expect colors(tab, [
        (800.0 + side * 213.0 * across, 580.0 + 213.0 * down),
        (800.0 - 371.0 * across, 565.0 + 371.0 * down),
        (800.0 + 371.0 * across, 565.0 + 371.0 * down),
      ]) == [hand, bead, bead]
      expect tab.attribute(css("[aria-current=time]"), "aria-label") == title_of(stop)
      expect tab.attribute(css(".mirror"), "aria-label") == title_of(other_end)
    }
  }
}

// A sight that's at or beside each thing, in the picture of its own time.
table sight_near(chance: Chance) -> Sight {
  :gate or :letterbox        => :dog_home
  :umbrella or :old_umbrella => :finch_old
  :top_sack or :bottom_sack  => :sacks
  :grass or :sign            => :council_sign
  :caravan                   => :caravan_jacked
  :book                      => :finch_reading
  :slate                     => :slate_loose
  :clock or :old_clock       => :clock_open
  :van                       => :van_parked
  :paint                     => :finch_man
  :wall or :bank             => :wall_half_built
  :sapling                   => :elm_sapling
  :label or :capsule         => :capsule_pit
}

test "each pin stands by its thing, and opens it" {
  set_time_limit(120s)
  tab = open_game(Plan {})
  scale = picture_scale(tab)
  for reach in Reach.all {
    go_to(tab, :back(reach))
    for chance in chances_at(reach) {
      label = pin_for(chance)
      (picture, pin) = (tab.bounding_box(css("#street")), tab.bounding_box(label))
      spot = spot_of(sight_near(chance))
      across = (pin.x - picture.x) / scale - spot.x
      down = (pin.y - picture.y) / scale - spot.y
      expect street_at(Plan {}, -reach.minutes).has(sight_near(chance))
      expect (chance, across.abs() < 125.0 and down.abs() < 125.0) == (chance, true)

      tab.click(label)
      expect tab.attribute(css(".open .thing"), "id") == "chance-{chance.name}"
      expect tab.texts(css(".clue")) == [clue(chance).replace("\n", " ").trim()]
    }
  }
}

test "random play never breaks the page" {
  set_time_limit(120s)
  open_still_page().run_random_steps(80)
}
