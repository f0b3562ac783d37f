// The clues tell her when things will happen, so they're held to the history.
import ../rules/calendar { day, month, year }
import ../rules/helpers as rules { deed, hide, plan_of, solution }
import ../rules/history { street_at, world_at }

// When a letter that's hidden here would be found.
fn time_found(chance: Chance) -> Int {
  story = world_at(plan_of([hide(:letter, chance)]), 60 * year).story
  finding = story.first_where(entry => entry.words.lower_ascii().contains("your letter"))
  finding?.time else panic("the letter is never found")
}

fn wait_in(chance: Chance) -> Int { time_found(chance) + chance.reach.minutes }

fn in_years(minutes: Int) -> Int { (minutes + year / 2) / year }

test "each clue's length of time is the history's" {
  expect clue(:letterbox).contains("every half hour") and wait_in(:letterbox) == 30
  expect clue(:clock).contains("for nineteen years") and in_years(wait_in(:clock)) == 19
  expect clue(:old_clock).contains("for twenty years") and in_years(wait_in(:old_clock)) == 20
  expect clue(:label).contains("Open in 50 years") and in_years(wait_in(:capsule)) == 50
  expect clue(:bank).contains("by spring") and month < wait_in(:bank) < year

  // There's a third sack between these two.
  expect clue(:top_sack).contains("every five or six days")
  expect 5 * day <= (time_found(:bottom_sack) - time_found(:top_sack)) / 2 <= 6 * day

  expect clue(:paint).contains("every twenty-five years")
  pink = plan_of([deed(:paint)])
  repainted = 25 * year - Chance.paint.reach.minutes
  expect street_at(pink, repainted - day).has(:pink_door)
  expect not street_at(pink, repainted).has(:pink_door)
}

test "no clue says that a thing is still as it was, when it's shown after she has altered it" {
  expect not clue(:label).contains("It says “Open in 50 years”")
  expect not clue(:paint).contains("He's about to do his door")
}

test "the winning game's things and changes have these names" {
  expect solution().map(change => "{change.chance.thing}: {change.describe()}") == [
    "The furled umbrella: Hide a letter in Mr Finch's umbrella",
    "The bottom flour sack: Hide savings in the bottom flour sack",
    "Under the caravan: Hide seeds under the caravan",
    "Mr Finch's library book: Hide a letter in Mr Finch's library book",
    "The library clock: Hide savings in the library clock",
    "The milk van: Wedge the milk van's wheel",
    "The half-built wall: Hide seeds inside the new wall",
    "The library clock: Hide savings in the library clock",
    "The capsule's label: Relabel the capsule for 100 years",
    "The time capsule: Hide a letter in the time capsule",
  ]
}
