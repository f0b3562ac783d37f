import ./helpers { all_stops, deed, hide, plan_of, solution, take_back }

fn swing_to(edit game: Game, goal: Stop) {
  game.advance(goal)
  while game.swing.stop != goal { game.advance(goal) }
}

test "a refusal doesn't use up the swing, but an accepted change does" {
  var game = Game()
  swing_to(edit game, :back(:hour))
  expect game.alter(deed(:gate)) is :refused(_)
  expect game.alter(hide(:seeds, :umbrella)) is :accepted
  expect game.alter(hide(:letter, :umbrella)) is :out_of_reach

  swing_to(edit game, :back(:hour))
  expect game.alter(hide(:letter, :umbrella)) is :accepted
}

test "nothing is altered from today, from the front or from another time" {
  var game = Game()
  for stop in [Stop.rest, :front(:hour), :back(:week)] {
    swing_to(edit game, stop)
    expect game.alter(hide(:letter, :umbrella)) is :out_of_reach
  }
}

test "a change that makes no sense or no difference doesn't use up the swing" {
  var game = Game()
  swing_to(edit game, :back(:hour))
  for change in [deed(:umbrella), hide(:seeds, :gate), take_back(:umbrella)] {
    expect game.alter(change) is :out_of_reach
  }

  expect not game.has_altered
}

test "the street is saved by all ten changes, and by no nine of them" {
  left_out = each(0..=10)
  var game = Game()
  for i, change in solution() {
    if i == left_out { continue }
    swing_to(edit game, :back(change.chance.reach))
    _ = game.alter(change)
  }

  expect game.scene(:front(:sixty_years)).has(:party) == (left_out == 10)
  expect game.scene(:rest) == Game().scene(:rest)
}

fn ask(edit game: Game, change: Change) -> Verdict {
  swing_to(edit game, :back(change.chance.reach))
  game.alter(change)
}

test "a refusal is kept once, until she makes that change, and a refused taking back isn't" {
  var game = Game()
  seeds = hide(:seeds, :wall)
  for change in [seeds, seeds, deed(:label), deed(:van), hide(:letter, :wall)] {
    _ = ask(edit game, change)
  }

  expect game.kept == Set.of([seeds, deed(:label)])
  expect ask(edit game, seeds) is :accepted
  expect ask(edit game, take_back(:van)) is :refused(_)
  expect ask(edit game, take_back(:wall)) is :accepted
  expect game.kept.keys() == [deed(:label)]
}

test "from any stop, each change of the whole plan is crossed out alone, unless today rests on it" {
  stop = all_stops()[each(0..13)]
  timeline = Timeline.of(plan_of(solution())) else panic("the plan shows today")
  var start = Game(timeline: timeline, highest: :sixty_years, kept: [deed(:gate)])
  swing_to(edit start, stop)
  for change in solution() {
    var game = copy start
    verdict = game.cross_out(change.chance)
    if change.chance is :van | :old_clock | :label {
      expect verdict is :refused(_) and game == start
    } else {
      expect verdict is :accepted and game.swing.stop == :back(change.chance.reach)
      expect game.timeline.plan.changes() == timeline.plan.changes().filter(it => it != change)
      expect game.kept.keys() == [deed(:gate)] and game.swing.highest == Reach.sixty_years
      expect game.alter(change) is :out_of_reach and ask(edit game, change) is :accepted
    }
  }
}

test "crossing out gains no height, and needs a change that stands" {
  plan = plan_of([hide(:letter, :umbrella), hide(:savings, :bottom_sack)])
  var game = Game(timeline: Timeline.of(plan) else panic("the plan shows today"), highest: :hour)
  expect game.cross_out(:bottom_sack) is :out_of_reach and game.cross_out(:gate) is :out_of_reach
  expect game.swing.stop == :rest
  expect game.cross_out(:umbrella) is :accepted and game.swing.highest == Reach.hour
}
