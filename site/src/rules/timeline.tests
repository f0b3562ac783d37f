import ./helpers { deed, hide, plan_of, solution, take_back }
import ./plan { Chance }
import ./story { consequences }

// The facts that a change would break after those before it, which all have to be accepted.
fn broken_by(change: Change, after: [Change] = []) -> List<Feature> {
  var timeline = Timeline()
  for earlier in after { expect timeline.alter(earlier) is none }
  timeline.alter(change)?.broken else []
}

table first_try(chance: Chance) -> List<List<Feature>> {
  :gate                       => [[:gate]]
  :letterbox or :old_umbrella => [[:gate], [:bicycle], [:sunflowers]]
  :top_sack                   => [[:bunting], [:bakery], [:window_boxes]]
  :grass                      => [[:kite], [:birdhouse], [:green]]
  :sign                       => [[:sign]]
  :slate                      => [[:roof]]
  :old_clock or :capsule      => [[:banner], [], [:roses]]
  :wall or :bank              => [[:kite], [:birdhouse], [:willow]]
  :sapling                    => [[:elm]]
  :label                      => [[:bench]]
  :van or :paint              => [[]]
  :umbrella or :bottom_sack or :caravan or :book or :clock => [[], [], []]
}

test "every first change is accepted or refused as the story means it to be" {
  for chance in Chance.all {
    expect chance.acts().map(act => broken_by(Change { chance, act })) == first_try(chance)
  }
}

test "the wall keeps its seeds only while the van is wedged" {
  expect broken_by(hide(:seeds, :wall), after: [deed(:van)]).is_empty()
  expect broken_by(take_back(:van), after: [deed(:van), hide(:seeds, :wall)]) == [Feature.willow]
}

test "the capsule can stay buried once something else pays for the bench" {
  paid = [hide(:savings, :old_clock), deed(:label)]
  expect broken_by(hide(:letter, :capsule), after: paid).is_empty()
  expect broken_by(take_back(:old_clock), after: paid) == [Feature.bench]
  expect broken_by(hide(:seeds, :old_clock), after: paid) == [Feature.roses, Feature.bench]
}

test "a saved plan is taken only if it leaves today alone" {
  expect Timeline.of(plan_of(solution())) is not none
  expect Timeline.of(plan_of([deed(:label)])) is none
}

test "every refusal has something to tell, and no play is a dead end" (picks: List<(Chance, u8)>) {
  var timeline = Timeline(), undoing = List<Change>()
  for (chance, pick) in picks {
    change = Change { chance, act: chance.acts().get(pick % 4) }
    before = Change { chance, act: timeline.plan.act(chance) }
    if timeline.alter(change) is none {
      undoing.push(before)
    } else {
      expect not consequences(timeline.plan, change).is_empty()
    }
  }

  for change in reverse undoing { expect timeline.alter(change) is none }
  expect timeline.plan == Plan {}
}
