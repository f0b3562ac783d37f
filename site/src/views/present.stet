// The leaf for today, which is also how the story opens.
import ../play
import ../rules/street { Feature }

pub view Present() {
  live features = Feature.all.filter(feature => play.today.look(feature) is not none)

  <p class="prose">
    "Wren is nine, and has just found out something about the swing on Linnet Street. "
    "At the back of its arc it's an hour ago. At the front it's an hour from now. "
    "And she has hardly begun to pump."
  </p>
  <p class="prose">"The further ahead she sees, the worse her street looks."</p>
  <p class="rule">
    "At the back of each swing you may alter " <b>"one thing"</b> ", so long as "
    <b>"nothing that she can see today"</b> " would change."
  </p>
  <p class="prose">"In her pockets are letters, her savings and some seeds."</p>
  <details>
    <summary>"What she can see today"</summary>
    <ul class="facts">
      for feature in @features { <li>{play.today.fact(feature)}</li> }
    </ul>
  </details>
  <p class="next">
    "Pump higher to begin." <span class="wide-only">" The arrow keys work too."</span>
  </p>
}
