import ./calendar { hour, week, year }

// The times at which she stops on the way to `goal`.
fn travel(edit swing: Swing, goal: Stop) -> List<Int> {
  var times = List<Int>()
  while swing.stop != goal {
    swing.advance(goal)
    times.push(swing.stop.time())
    if times.size > 13 { panic("she never arrives") }
  }

  times
}

test "the first pumps reach an hour, then a week, then years" {
  var swing = Swing()
  expect travel(edit swing, :front(:ten_years))
    == [-hour, hour, -week, week, -year, year, -10 * year, 10 * year]
  expect swing.highest == Reach.ten_years
}

test "a swing is finished before she pumps or stops" {
  var swing = Swing()
  expect travel(edit swing, :back(:hour)) == [-hour]
  expect travel(edit swing, :back(:week)) == [hour, -week]
  expect travel(edit swing, :rest) == [week, 0]
}

test "she goes straight back to a height that she has reached before" {
  var swing = Swing(highest: Reach.thirty_years)
  expect travel(edit swing, :front(:ten_years)) == [-10 * year, 10 * year]
  expect swing.highest == Reach.thirty_years
}

test "every goal is reached, whatever came before" (goals: List<Stop>) {
  var swing = Swing()
  for goal in goals {
    _ = travel(edit swing, goal)
    expect swing.stop == goal
  }
}

expect Stop.rest.pumped() == Stop.front(:hour)
expect Stop.back(:week).pumped() == Stop.front(:year)
expect Stop.front(:sixty_years).pumped() is none
expect Stop.back(:week).slowed() == Stop.front(:hour)
expect Stop.front(:hour).slowed() == Stop.rest
expect Stop.rest.slowed() is none
