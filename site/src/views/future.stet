// The leaf for the front of a swing.
import icons { Icon }
import ../rules/calendar { Reach }
import ../rules/prospects { trouble_at }
import ../rules/story { diary }
import ../state/flight
import ../state/play
import ../state/reading
import ./close_up { CloseUp }
import ./happenings { Happenings }
import ./hints { Help }
import ./script { headline, rescued_scene, troubled_scene }
import ./try_it { TryIt }

pub view Future(reach: Reach) {
  live is_rescued = play.rescued.has(reach)
  live happenings = diary(play.plan, reach)

  if not reading.freed.is_empty() {
    <section class="freed">
      <h3>"Refused before, and would work now"</h3>
      for change in reading.freed key change {
        <div><p>{change.describe()}</p><TryIt change={change}/></div>
      }
    </section>
  }

  <section class="outlook" class.rescued={@is_rescued}>
    <h3>
      <Icon name={if @is_rescued { icons.sun } else { icons.cloud_rain }}/>
      {headline(reach, @is_rescued)}
    </h3>
    <p>
      {if @is_rescued { rescued_scene(reach) } else { troubled_scene(reach) }}
    </p>
  </section>

  // On a phone the street is too small to show this.
  <div class="narrow-only">
    <CloseUp street={play.scene} subject={:feature(trouble_at(reach).feature)}/>
  </div>
  <h3>"How it came about"</h3>
  <Happenings happenings={@happenings}/>
  if not @is_rescued {
    <Help reach={reach}>
      <p class="next">"Swing back {reach.span}, and see what you can do."</p>
    </Help>
  } else if reach.higher() is some(higher) {
    <p class="next">"Pump higher to see {higher.span} ahead."</p>
  } else {
    <button class="primary" on.click={flight.swing_to(:rest)}>"Let the swing slow down"</button>
  }
}
