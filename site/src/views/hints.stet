// Three hints for each trouble, which are given one at a time. The last gives the answer.
import icons { Icon }
import ../rules/calendar { Reach }
import ../rules/prospects { troubles_in_her_way }
import ../state/play
import ../state/reading
import ./script { headline }

// A trouble's hints, and then `children`. The last hints tell how to get Wren ready, so once she
// is, the troubles that are left take the place of both.
pub view Help(reach: Reach, children: view()) {
  live troubles_left = if reach == :sixty_years { troubles_in_her_way(play.plan) } else { [] }

  if @troubles_left.is_empty() {
    <Hints reach={reach}/>
    children()
  } else {
    <div class="next">
      <p>"Wren is ready. Left to put right:"</p>
      <ul class="facts">
        for trouble in @troubles_left { <li>{headline(trouble, false)}</li> }
      </ul>
    </div>
  }
}

view Hints(reach: Reach) {
  live count = reading.hints_given.get(reach) else 0
  live all = hints_for(reach)

  <div class="hints" tabindex="-1">
    <div aria-live="polite">
      for hint in @all[..@count] { <p>{hint}</p> }
    </div>
    if @count < @all.size {
      <button class="ghost small" on.click={reading.give_hint(reach)}>
        <Icon name={icons.lightbulb}/>
        if @count == 0 { "A hint" } else if @count == 1 { "Another hint" } else { "The answer" }
      </button>
    }
  </div>
}

fn hints_for(reach: Reach) -> List<Text> {
  match reach {
    :hour => [
      "Mr Finch has to be told about the gate, but not until after today.",
      "What will he open once it starts to rain?",
      "An hour ago, hide a letter in the umbrella.",
    ]
    :week => [
      "Rosa needs money, some time between today and rent day.",
      "Which sack is still unopened today?",
      "A week ago, hide savings in the bottom sack.",
    ]
    :year => [
      "The council wouldn't pave a meadow. But the green has to be bare today.",
      "Seeds can wait a long time in the dark.",
      "A year ago, hide seeds under the caravan.",
    ]
    :ten_years => [
      "This takes two changes, so it takes two swings.",
      "The librarian needs both a warning and money. What will she open in the next ten years?",
      "Ten years ago, hide a letter in the book. Then go back, and hide savings in the clock.",
    ]
    :thirty_years => [
      "A new tree has to start after today. What comes down by the brook eight years from now?",
      "The wall would keep seeds safe, if nothing knocked it over first. Try a lower swing.",
      "Ten years ago, wedge the milk van. Then thirty years ago, hide seeds in the wall.",
    ]
    :sixty_years => [
      "Save the rest of the street. Then write to Wren, in a capsule that stays shut for longer.",
      "The capsule's coins paid for the bench. Could other money reach the library in time?",
      "Thirty years ago, hide savings in the clock. Then change the capsule's label, and last "
        + "of all hide a letter in the capsule.",
    ]
  }
}
