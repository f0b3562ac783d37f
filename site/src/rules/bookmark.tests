import ./helpers { deed, plan_of, solution }

test "a game is resumed with its changes and its height, and the swing at rest" {
  bookmark = Bookmark { plan: plan_of(solution()), highest: :sixty_years }
  game = json.decode<Bookmark>(json.encode(bookmark)).resume()
  expect Bookmark.of(game) == bookmark and game.swing.stop == :rest
}

test "changes that would show today, or that make no sense, aren't resumed" {
  for change in [deed(:gate), deed(:umbrella)] {
    expect Bookmark.of(Bookmark { plan: plan_of([change]), highest: :week }.resume()) == Bookmark {}
  }
}

test "only real surprises are resumed, once each, and none with a game that's dropped" {
  seen: List<Sight> = [:roses, :kite, :flood, :roses]
  expect Bookmark { seen }.surprises_seen() == [Sight.roses, Sight.kite]
  expect Bookmark { plan: plan_of([deed(:gate)]), seen }.surprises_seen().is_empty()
}

test "any bookmark reads back as it was saved" (bookmark: Bookmark) {
  expect json.decode<Bookmark>(json.encode(bookmark)) == bookmark
}
