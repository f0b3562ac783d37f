import ./helpers { deed, hide, plan_of, solution, take_back }

test "a game is resumed with its changes and its height, and the swing at rest" {
  bookmark = Bookmark { plan: plan_of(solution()), highest: :sixty_years }
  game = json.decode<Bookmark>(json.encode(bookmark)).resume()
  expect bookmark.next(game) == bookmark and game.swing.stop == :rest
}

test "changes that would show today, or that make no sense, aren't resumed" {
  for change in [deed(:gate), deed(:umbrella)] {
    game = Bookmark { plan: plan_of([change]), highest: :week }.resume()
    expect Bookmark {}.next(game) == Bookmark {}
  }
}

test "only real surprises are resumed, once each, and none with a game that's dropped" {
  seen: List<Sight> = [:roses, :kite, :flood, :roses]
  expect Bookmark { seen }.surprises_seen() == [Sight.roses, Sight.kite]
  expect Bookmark { plan: plan_of([deed(:gate)]), seen }.surprises_seen().is_empty()
}

test "only refusals that she could try again are resumed, once each, and the rest of the game is" {
  (plan, seeds) = (plan_of([deed(:van)]), hide(:seeds, :wall))
  kept: List<Change> = [
    seeds,
    deed(:van),
    take_back(:van),
    deed(:wall),
    deed(:label),
    seeds,
    deed(:gate),
  ]
  saved = Bookmark { plan, highest: :thirty_years, kept }
  expect saved.next(saved.resume())
    == Bookmark { plan, highest: :thirty_years, kept: [seeds, deed(:gate)] }
  expect Bookmark { plan: plan_of([deed(:gate)]), highest: :thirty_years, kept }.resume().kept
    .is_empty()
}

test "a game that was saved before refusals were kept opens whole" {
  acts = `[["van","do_deed"],["wall",{"hide":"seeds"}]]`
  saved = json.decode<Bookmark>(`{"plan":{"acts":` + acts + `},"highest":"thirty_years","seen":[]}`)
  expect saved.next(saved.resume()) == Bookmark {
    plan: plan_of([deed(:van), hide(:seeds, :wall)]),
    highest: :thirty_years,
    kept: [],
  }
}

test "any bookmark reads back as it was saved" (bookmark: Bookmark) {
  expect json.decode<Bookmark>(json.encode(bookmark)) == bookmark
}

test "a game that was saved before alterations were counted opens whole" {
  saved = json.decode<Bookmark>(
    `{"plan":{"acts":[["van","do_deed"]]},"highest":"thirty_years","seen":["kite"],`
      + `"kept":[{"chance":"gate","act":"do_deed"}]}`
  )
  expect saved.next(saved.resume(), seen: saved.surprises_seen()) == Bookmark {
    plan: plan_of([deed(:van)]),
    highest: :thirty_years,
    seen: [:kite],
    kept: [deed(:gate)],
  }
}

test "she can play on, and start over, whatever the counts have been edited to" (count: Int) {
  saved = Bookmark { restarts: count, alterations: Map.of([Chance.van], chance => (chance, count)) }
  plan = plan_of([deed(:van)])
  expect saved.next(Bookmark { plan }.resume()).plan == plan
  expect saved.started_over().alterations.is_empty()
}
