import test_tabs { css }
import ../helpers { go_to, make_change, open_game, open_page, press_start_over, swing, tamper }
import ../rules/calendar { day, year }
import ../rules/helpers as rules {
  deed, hide, plan_of, reachable_timelines, risky_chances, safe_nooks,
}
import ../rules/history { street_at }
import ../rules/plan { Chance, Change, Gift, Plan }
import ../rules/prospects { is_rescued }

with test_tabs

test "hints come one at a time, belong to one trouble, and go once it's mended" {
  tab = open_page()
  swing(tab, "Pump higher")
  tab.click("A hint")
  swing(tab, "Pump higher")
  expect tab.count(css(".hints p")) == 0

  swing(tab, "An hour ago")
  expect tab.is_visible("To put right: Biscuit is lost")
  tab.click("Another hint")
  tab.click("The answer")
  expect tab.texts(css(".hints p"))[2] == "An hour ago, hide a letter in the umbrella."
  expect tab.count(css(".hints button")) == 0

  tamper(tab, "The furled umbrella", "Hide a letter in Mr Finch's umbrella")
  expect tab.count(css(".hints")) == 0
}

// The words by which an answer could name each thing.
table words_for(chance: Chance) -> Str {
  :umbrella or :old_umbrella => "umbrella"
  :clock or :old_clock       => "clock"
  :top_sack                  => "top sack"
  :bottom_sack               => "bottom sack"
  :capsule                   => "in the capsule"
  _                          => chance.name
}

// The changes that a reader would make, from an answer's words alone. Where a step gives no time
// and could mean two things, it goes on from the step before.
fn steps_in(answer: Str) -> List<Change> {
  var steps = List<Change>()
  for step in answer.lower_ascii().replace("and last", ". last").split_text(". ") {
    var chances = Chance.all.filter(chance => step.contains(words_for(chance)))
    if Reach.all.first_where(reach => step.contains("{reach.span} ago")) is some(reach) {
      chances.retain(chance => chance.reach == reach)
    } else if chances.size > 1 and steps.last() is some(last) {
      chances.retain(chance => chance.reach == last.chance.reach)
    }

    expect (step, chances.size) == (step, 1)
    named = Gift.all.first_where(gift => step.contains("hide {gift.phrase}"))
    steps.push(if named is some(gift) { hide(gift, chances[0]) } else { deed(chances[0]) })
  }

  steps
}

test "a reader who does just what each answer says puts each trouble right" {
  set_time_limit(120s)
  tab = open_game(Plan {})
  for i, reach in Reach.all {
    go_to(tab, :front(reach))
    expect tab.is_visible("{i} of 6 put right")
    for button in ["A hint", "Another hint", "The answer"] { tab.click(button) }
    hints = tab.texts(css(".hints p"))
    expect hints == hints_for(reach)
    for change in steps_in(hints[2]) {
      make_change(tab, change)
      expect tab.count(css("dialog")) == 0
    }

    expect tab.count(css(".outlook.rescued")) == 1
  }

  expect tab.is_visible("6 of 6 put right")
}

test "the answers work whatever she has tried first, and all but the last work on their own" {
  answers = Reach.all.map(reach => steps_in(hints_for(reach)[2]))
  for start in reachable_timelines(risky_chances()) + reachable_timelines(safe_nooks) {
    var together = copy start
    for i, reach in Reach.all {
      var alone = copy start
      for change in answers[i] {
        expect together.alter(change) is none and alone.alter(change) is none
      }

      expect is_rescued(together.plan, reach)
      expect is_rescued(alone.plan, reach) or reach == :sixty_years
    }
  }
}

test "a game that's started over doesn't give away the answers that the last one asked for" {
  tab = open_page()
  swing(tab, "Pump higher")
  for button in ["A hint", "Another hint", "The answer"] { tab.click(button) }
  press_start_over(tab)
  swing(tab, "Pump higher")
  expect tab.texts(css(".hints p")) == [] and tab.is_visible("A hint")
}

test "the hints' lengths of time are the history's" {
  seeds = plan_of([deed(:van), hide(:seeds, :wall)])
  expect hints_for(:thirty_years)[0].contains("eight years from now")
  expect street_at(seeds, 8 * year - day).look(:willow) is none
  expect street_at(seeds, 8 * year).has(:willow_young)

  expect hints_for(:ten_years)[1].contains("in the next ten years")
  for chance in [Chance.book, :clock] {
    expect street_at(plan_of([hide(:letter, chance)]), 10 * year).has(:roof_appeal)
  }
}
