import ./calendar { describe }
import ./helpers { deed, hide, plan_of, solution }

fn outline(changes: [Change], reach: Reach) -> List<(Text, Bool)> {
  diary(plan_of(changes), reach).map(happening => (describe(happening.time), happening.is_hers))
}

test "a diary begins where the lower swing's left off" {
  expect outline([], :hour) == [("In 40 minutes", false), ("In 50 minutes", false)]
  expect outline([hide(:seeds, :bottom_sack)], :week) == [("In 5 days", true), ("In 6 days", false)]
}

test "left alone, the diaries tell each moment of the future once, in order" {
  expect Reach.all.map(reach => outline([], reach).map(moment => moment.0).join(", ")) == [
    "In 40 minutes, In 50 minutes",
    "In 5 days, In 6 days",
    "In 8 months, In 11 months",
    "In 3 years, In 8 years, In 9 years, In 10 years",
    "In 15 years, In 30 years",
    "In 59 years",
  ]
}

fn last_words(changes: [Change], reach: Reach) -> Text {
  diary(plan_of(changes), reach).last()?.words else ""
}

test "a trouble that's half mended says what's still missing" {
  expect last_words([hide(:letter, :book)], :ten_years).ends_with("had no money to mend it.")
  expect last_words([hide(:savings, :book)], :ten_years).ends_with("but nobody knew of the rot.")
  expect last_words([], :ten_years).ends_with("and there was no money to mend it.")
  expect last_words(solution()[1..], :sixty_years).ends_with("too much of the street is lost.")
  expect last_words(solution()[..9], :sixty_years).ends_with("until the diggers come.")
}

test "Biscuit fathers the puppies" {
  story = diary(plan_of([hide(:letter, :umbrella)]), :ten_years)
  expect story[0].words.ends_with("Biscuit has fathered puppies.")
}

test "a diary also follows this swing's changes, however early they come to light" {
  expect outline([deed(:van), hide(:seeds, :wall)], :thirty_years)
    == [("In 8 years", true), ("In 15 years", false), ("In 30 years", true)]
  expect outline([hide(:savings, :old_clock)], :thirty_years)[0] == ("10 years ago", true)
}

test "a refusal's consequences tell how the change would be noticed" {
  expect consequences(Plan {}, hide(:letter, :old_umbrella)).map(happening => happening.words) == [
    "There's a shower, and Mr Finch opens his umbrella. He reads your letter twice, and goes to shut his gate.",
  ]
}
