// The leaf for today, which is how the story opens and how it ends.
import ../rules/street { Feature, surprises }
import ../state/play

pub view Present() {
  live features = Feature.all.filter(feature => play.today.look(feature) is not none)
  live is_over = play.rescued.has(:sixty_years)
  live count = play.plan.acts.size

  if @is_over { <Ending/> } else { <Opening/> }
  <details>
    <summary>"What she can see today"</summary>
    <ul class="facts">
      for feature in @features { <li>{play.today.fact(feature)}</li> }
    </ul>
  </details>
  <p class="next">
    if @count == 0 {
      "Pump higher to begin." <span class="wide-only">" The arrow keys work too."</span>
    } else {
      "{@count.with_noun("change", "changes")} to the past, and today is exactly the same."
    }
  </p>
}

view Opening() {
  <p class="prose">
    "Wren is nine, and has just found out something about the swing on Linnet Street. "
    "At the back of its arc it's an hour ago. At the front it's an hour from now. "
    "And she has hardly begun to pump."
  </p>
  <p class="prose">"The further ahead she sees, the worse her street looks."</p>
  <p class="rule">
    "At the back of each swing you may alter " <b>"one thing"</b> ", so long as "
    <b>"nothing that she can see today"</b> " would change."
  </p>
  <p class="prose">"In her pockets are letters, her savings and some seeds."</p>
}

view Ending() {
  <p class="prose">
    "The ropes creak, and Wren's boots find the ground. It's four o'clock. The gate is open, "
    "the rent is due, and there's a tarpaulin on the library roof."
  </p>
  <p class="prose">
    "Nothing has changed at all. But there are seeds in the wall and savings in the flour, and "
    "under her feet is a letter with her name on it."
  </p>
  <p class="prose">"It looks like rain. She waves to Mr Finch, and goes home for tea."</p>
  <p class="rule">
    <b>"The end. "</b> "You've seen {play.seen.size} of the street's {surprises.size} surprises."
  </p>
}
