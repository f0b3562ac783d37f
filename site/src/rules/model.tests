// The puzzle as a reader would explain it, with no history in it. The proofs take the replay's
// account of the street on trust, so these tests hold it to this one.
import ./calendar { Reach, today }
import ./dependents { Dependents, dependents_of }
import ./game { Game }
import ./helpers { all_changes, all_stops, reachable_timelines, risky_chances, safe_nooks }
import ./history { street_at, world_at }
import ./plan { Act, Chance, Change, Gift, Plan }
import ./prospects { is_rescued, troubles_in_her_way }
import ./secrets { secrets_at, trails }
import ./story { consequences }
import ./street { Feature, Sight }
import ./swing { Stop }
import ./timeline { Timeline }

fn holds(plan: Plan, chance: Chance, gift: Gift) -> Bool { plan.acts.get(chance) == Act.hide(gift) }

// What today shows of a change, unless another change covers it up.
table giveaway(chance: Chance, act: Act) -> Feature? {
  :gate                       | _               => :gate
  :sign                       | _               => :sign
  :slate                      | _               => :roof
  :sapling                    | _               => :elm
  :label                      | _               => :bench
  :letterbox or :old_umbrella | :hide(:letter)  => :gate
  :letterbox or :old_umbrella | :hide(:savings) => :bicycle
  :letterbox or :old_umbrella | :hide(:seeds)   => :sunflowers
  :top_sack                   | :hide(:letter)  => :bunting
  :top_sack                   | :hide(:savings) => :bakery
  :top_sack                   | :hide(:seeds)   => :window_boxes
  :grass or :wall or :bank    | :hide(:letter)  => :kite
  :grass or :wall or :bank    | :hide(:savings) => :birdhouse
  :grass                      | :hide(:seeds)   => :green
  :wall or :bank              | :hide(:seeds)   => :willow
  :old_clock or :capsule      | :hide(:letter)  => :banner
  :old_clock or :capsule      | :hide(:seeds)   => :roses
  _                           | _               => none
}

fn is_covered_up(plan: Plan, chance: Chance) -> Bool {
  match chance {
    :wall => plan.acts.has(:van)
    :capsule => plan.acts.has(:label)
    :label => holds(plan, :old_clock, :savings)
    else => false
  }
}

fn giveaways(plan: Plan) -> List<Feature> {
  Feature.all.filter(feature => {
    plan.acts.any((chance, act) => {
      giveaway(chance, act) == feature and not is_covered_up(plan, chance)
    })
  })
}

fn rescues(plan: Plan, reach: Reach) -> Bool {
  match reach {
    :hour => holds(plan, :umbrella, :letter)
    :week => holds(plan, :bottom_sack, :savings)
    :year => holds(plan, :caravan, :seeds)
    :ten_years => is_in_library(plan, :letter) and is_in_library(plan, :savings)
    :thirty_years => holds(plan, :wall, :seeds)
    :sixty_years => holds(plan, :capsule, :letter) and Reach.all[..5].all(low => rescues(plan, low))
  }
}

fn is_in_library(plan: Plan, gift: Gift) -> Bool {
  holds(plan, :book, gift) or holds(plan, :clock, gift)
}

fn left_alone(stop: Stop) -> List<Sight> {
  lately: List<Sight> = [:town, :finch_old, :dog_home, :tarpaulin, :wall_whole, :elm_great, :bench]
  this_week = lately + [:council_sign, :caravan_settled, :rent_overdue]
  ruined: List<Sight> = [
    :town, :bench, :wren_grown, :cottage_boarded, :bakery_closed, :car_park, :roof_fallen,
    :clock_stopped, :wall_tumbled,
  ]

  // A later sight takes the place of an earlier one of the same feature.
  match stop {
    :back(:sixty_years) => [:dawn, :finch_boy, :elm_sapling, :capsule_pit]
    :back(:thirty_years) => [:town, :finch_man, :elm_young, :wall_half_built, :clock_open]
    :back(:ten_years) => [
      :town, :finch_reading, :elm_great, :wall_whole, :clock_open, :slate_loose, :van_parked,
    ]
    :back(:year) => lately + [:council_sign, :caravan_jacked]
    :back(:week) => this_week + [:sacks]
    :back(:hour) => this_week
    :rest => this_week + [:clouding]
    :front(:hour) => this_week + [:storm, :dog_lost]
    :front(:week) => this_week + [:dog_lost, :bakery_closed]
    :front(:year) => lately + [:dog_lost, :bakery_closed, :car_park]
    :front(:ten_years) => ruined + [:elm_great]
    :front(:thirty_years) => ruined + [:towers, :elm_dead, :flood, :storm]
    :front(:sixty_years) => ruined + [:towers, :elm_dead, :flood, :flyover, :dusk, :wren_old]
  }
}

// The first swing that shows what was in a nook, and what comes of a letter, savings and seeds.
data Harvest { chance: Chance, from: Reach, sights: List<Sight?> }

const harvests: List<Harvest> = [
  Harvest { chance: :umbrella, from: :hour, sights: [:gate_shut, :bicycle, :sunflowers] },
  Harvest {
    chance: :bottom_sack,
    from: :week,
    sights: [:bunting, :bakery_thriving, :window_boxes],
  },
  Harvest { chance: :caravan, from: :year, sights: [:kite, :birdhouse, :poppies] },
  Harvest { chance: :book, from: :ten_years, sights: [:roof_appeal, none, :roses] },
  Harvest { chance: :clock, from: :ten_years, sights: [:roof_appeal, none, :roses] },
  Harvest { chance: :wall, from: :ten_years, sights: [:kite, :birdhouse, :willow_young] },
  Harvest { chance: :capsule, from: :sixty_years, sights: [:placards, :slide, :cherry] },
]

// The street from one stop, for changes that have been accepted.
fn sights_by_hand(plan: Plan, stop: Stop) -> Map<Feature, Sight> {
  var sights = left_alone(stop), gone = List<Sight>()
  if plan.acts.has(:van) and stop == :back(:ten_years) { sights.push(:van_wedged) }
  if plan.acts.has(:paint) and stop is :back(:ten_years | :thirty_years) { sights.push(:pink_door) }
  if stop is :front(reach) {
    for harvest in harvests {
      if Int(harvest.from) > Int(reach) { continue }
      if harvest.chance == :capsule and not plan.acts.has(:label) { continue }
      if plan.acts.get(harvest.chance) is some(:hide(gift))
          and harvest.sights[Int(gift)] is some(sight) {
        sights.push(sight)
      }
    }

    if Int(reach) < Int(Reach.ten_years) {
      if rescues(plan, :hour) { sights.push(:dog_home) }
    } else if rescues(plan, :hour) {
      sights.extend([:puppies, if reach == :ten_years { :finch_old } else { :finch_heir }])
      gone.push(:cottage_boarded)
    } else {
      // Mr Finch rides away on it.
      gone.push(:bicycle)
    }

    if Int(reach) >= Int(Reach.ten_years) and rescues(plan, :ten_years) {
      sights.push(:copper_roof)
      gone.extend([:roof_appeal, :clock_stopped])
    }

    if Int(reach) >= Int(Reach.thirty_years) and rescues(plan, :thirty_years) {
      sights.push(:willow_grown)
      gone.push(:flood)
    }

    if reach == :sixty_years and rescues(plan, :sixty_years) {
      sights.push(:party)
      gone.push(:placards)
    }
  }

  var street = Map<Feature, Sight>()
  for sight in sights {
    if not gone.has(sight) { street[sight.feature] = sight }
  }

  street
}

fn expect_scenes_by_hand(timeline: Timeline) {
  game = Game(timeline: timeline)
  for stop in all_stops() {
    expect game.scene(stop).sights == sights_by_hand(timeline.plan, stop)
  }

  for reach in Reach.all {
    expect is_rescued(timeline.plan, reach) == rescues(timeline.plan, reach)
  }

  is_ready = holds(timeline.plan, :capsule, :letter)
  expect troubles_in_her_way(timeline.plan)
    == Reach.all[..5].filter(reach => is_ready and not rescues(timeline.plan, reach))
}

// The last stop at which a standing gift is still hidden.
fn last_hidden(plan: Plan, chance: Chance) -> Stop {
  match chance {
    :umbrella => :rest
    :bottom_sack => :front(:hour)
    :caravan => :front(:week)
    :book | :clock | :wall => :front(:year)
    :old_clock => :back(:thirty_years)
    :capsule => if plan.acts.has(:label) { :front(:thirty_years) } else { :back(:ten_years) }
    else => panic("no gift can stand there")
  }
}

fn expect_secrets_by_hand(plan: Plan) {
  gifts = plan.changes().filter(change => change.act != Act.do_deed)
  found = trails(plan)
  expect found.size == gifts.size
  for trail in found {
    (chance, gift) = (trail.secret.chance, trail.secret.gift)
    expect holds(plan, chance, gift) and chance.opening == :hide_in(trail.secret.nook)
    expect trail.is_hidden_at(today) == (last_hidden(plan, chance).time() >= 0)
    if trail.sight is some(sight) { expect street_at(plan, trail.found_at).has(sight) }
    harvest = harvests.first_where(harvest => harvest.chance == chance)
    expect trail.sight
      == if harvest is some(it) and trail.is_hidden_at(today) { it.sights[Int(gift)] } else { none }
  }

  for stop in all_stops() {
    shown = secrets_at(plan, stop.time()).sorted_by(secret => Int(secret.chance))
    expect shown == world_at(plan, stop.time()).hidden.sorted_by(secret => Int(secret.chance))
    expect shown.map(secret => secret.chance) == gifts.map(gift => gift.chance).filter(chance => {
      -chance.reach.minutes <= stop.time() <= last_hidden(plan, chance).time()
    })
  }
}

fn dependents_by_hand(plan: Plan, chance: Chance) -> Dependents {
  without = Plan { acts: plan.acts.filter((other, _) => other != chance) }
  if not giveaways(without).is_empty() { return :today_itself(giveaways(without)) }
  lost = Reach.all.filter(reach => rescues(plan, reach) and not rescues(without, reach))
  if lost.is_empty() { :nothing } else { :rescues(lost) }
}

fn expect_verdicts_by_hand(timeline: Timeline) {
  for change in all_changes() {
    var altered = copy timeline
    broken = altered.alter(change)?.broken else []
    expect broken == giveaways(timeline.plan.after(change))
    expect timeline.broken_by(change) == broken
    expect broken.is_empty() or not consequences(timeline.plan, change).is_empty()
  }
}

test "every scene, secret and dependent is as it should be, for each of the 81,920 sets of changes that can stand" {
  set_time_limit(120s)
  (risky, safe) = (reachable_timelines(risky_chances()), reachable_timelines(safe_nooks))
  expect risky.size == 80 and safe.size == 1024
  start = risky[each(0..80)]
  for filled in safe {
    var timeline = copy start
    for change in filled.plan.changes() { expect timeline.alter(change) is none }
    expect_scenes_by_hand(timeline)
    expect_secrets_by_hand(timeline.plan)
    for chance, _ in timeline.plan.acts {
      expect dependents_of(timeline, chance) == dependents_by_hand(timeline.plan, chance)
    }
  }
}

test "every change gets its verdict after any others, and every refusal has something to tell" {
  for timeline in reachable_timelines(risky_chances()) { expect_verdicts_by_hand(timeline) }
}

test "what's in the safe nooks makes no difference to a verdict" (changes: List<Change>) {
  var timeline = Timeline()
  for change in changes {
    if change.act is some(act) and not change.chance.allows(act) { continue }
    _ = timeline.alter(change)
  }

  expect_verdicts_by_hand(timeline)
}
