import ./calendar { today }
import ./helpers { hide, plan_of, solution }
import ./plan { Change }
import ./street { Sight, surprises }
import ./timeline { Timeline }

fn sights(plan: Plan, time: Int) -> Set<Sight> { Set.of(street_at(plan, time).sights.values()) }

test "today, as it first was" {
  expected: List<Sight> = [
    :clouding, :town, :finch_old, :dog_home, :rent_overdue, :caravan_settled, :council_sign,
    :tarpaulin, :wall_whole, :elm_great, :bench,
  ]
  expect sights(Plan {}, today) == Set.of(expected)
}

test "left alone, the street goes wrong a little more at each reach" {
  wrongs: List<Sight> = [:dog_lost, :bakery_closed, :car_park, :roof_fallen, :flood, :flyover]
  for i, reach in Reach.all {
    street = street_at(Plan {}, reach.minutes)
    expect street.has(wrongs[i])
    expect not wrongs[i + 1..].any(wrong => street.has(wrong))
  }
}

test "a letter waits in the umbrella until the next rain" {
  late = plan_of([hide(:letter, :umbrella)])
  expect not street_at(late, 39).has(:gate_shut) and street_at(late, 40).has(:gate_shut)
  early = plan_of([hide(:letter, :old_umbrella)])
  expect not street_at(early, -3 * day - 1).has(:gate_shut)
  expect street_at(early, -3 * day).has(:gate_shut)
}

fn roof(changes: [Change]) -> Sight? { street_at(plan_of(changes), 10 * year).look(:roof) }

test "the roof needs both the warning and the money, in either nook" {
  expect roof([hide(:letter, :book)]) == Sight.roof_fallen
  expect roof([hide(:savings, :book), hide(:savings, :clock)]) == Sight.roof_fallen
  expect roof([hide(:letter, :book), hide(:savings, :clock)]) == Sight.copper_roof
  expect roof([hide(:savings, :book), hide(:letter, :clock)]) == Sight.copper_roof

  // Savings that were found before the bench was bought have been spent on it.
  expect roof([hide(:letter, :book), hide(:savings, :old_clock)]) == Sight.roof_fallen
}

test "each chance is taken at the very time that its swing reaches" {
  visits: List<Event> = [
    :visit_hour, :visit_week, :visit_year, :visit_ten_years, :visit_thirty_years,
    :visit_sixty_years,
  ]
  expect visits.map(visit => visit.time) == Reach.all.map(reach => -reach.minutes)
}

test "a change leaves alone all that came before it" (changes: List<Change>, change: Change) {
  plan = plan_of(changes)
  just_before = -change.chance.reach.minutes - 1
  expect world_at(plan.after(change), just_before) == world_at(plan, just_before)
}

test "every surprise can be seen from the swing, by changing one thing in a saved street" {
  var seen = Set<Sight>()
  for chance in Chance.all {
    for act in chance.acts() {
      plan = plan_of(solution() + [Change { chance, act }])
      if Timeline.of(plan) is none { continue }
      for time in [-chance.reach.minutes, chance.reach.minutes] {
        seen.extend(surprises.filter(sight => street_at(plan, time).has(sight)))
      }
    }
  }

  expect seen == Set.of(surprises)
}
