import ./calendar { describe, today }
import ./helpers { all_stops, deed, hide, plan_of, solution }
import ./plan { Chance }
import ./street { Sight }

fn counts(plan: Plan) -> List<Int> { all_stops().map(stop => secrets_at(plan, stop.time()).size) }

expect counts(Plan {}) == List.filled(13, 0)
expect counts(plan_of(solution())) == [1, 3, 4, 5, 6, 7, 7, 6, 5, 4, 1, 1, 0]

test "the clock's older savings are found an hour before she hides the next" {
  hidden = secrets_at(plan_of(solution()), -Reach.ten_years.minutes)
  expect hidden.map(secret => secret.chance) == [Chance.book, :wall, :clock, :capsule]
}

test "a gift is hidden from the very minute that she hides it, until the minute before it's found" {
  plan = plan_of([hide(:letter, :umbrella)])
  expect [-61, -60, 39, 40].map(time => secrets_at(plan, time).size) == [0, 1, 1, 0]
}

test "a trail follows her other changes" {
  early = trails(plan_of([hide(:savings, :capsule)]))[0]
  expect (describe(early.found_at), early.sight, early.is_hidden_at(today))
    == ("10 years ago", none, false)

  late = trails(plan_of([hide(:savings, :capsule), hide(:savings, :old_clock), deed(:label)]))[1]
  expect (describe(late.found_at), late.is_hidden_at(today)) == ("In 40 years", true)
  expect late.sight == Sight.slide
}
