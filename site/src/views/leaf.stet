// The storybook's leaf beside the picture, which tells of the time that she's swinging to.
import ../state/flight
import ../state/play
import ../state/reading
import ./future { Future }
import ./past { Past }
import ./present { Present }
import ./secrets { SecretList }
import ./words { title_of }

pub view Leaf() {
  <article
    class="leaf light"
    aria-busy={flight.is_moving}
    aria-labelledby="leaf-title"
    tabindex="0"
  >
    <h2 id="leaf-title" aria-live="polite">{title_of(flight.goal)}</h2>
    if flight.is_moving {
      <p class="prose rushing">"The wind goes past her ears…"</p>
    } else {
      if reading.shows_secrets { <SecretList/> }
      match play.stop {
        :rest => <Present/>
        :back(reach) => <Past reach={reach}/>
        :front(reach) => <Future reach={reach}/>
      }
    }
  </article>
}
