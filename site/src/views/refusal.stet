// Shows why a change was refused: the fact of today that would break, and how.
import widgets/dialog
import ../rules/story { consequences }
import ../rules/street { Feature, Street }
import ../rules/timeline { Refusal }
import ../state/play
import ../state/reading
import ./close_up { CloseUp }
import ./happenings { Happenings }

pub view RefusalDialog(refusal: Refusal) {
  <dialog.Dialog
    class="refusal light"
    aria-labelledby="refusal-title"
    on.close={reading.dismiss_refusal()}
  >
    <hgroup>
      <h2 id="refusal-title" tabindex="-1" autofocus>"She would see that today"</h2>
      <p>"{refusal.change.describe()}? The swing won't allow it."</p>
    </hgroup>
    for feature in refusal.broken {
      <div class="comparison">
        <Fact class="is" caption="Today" street={play.today} feature={feature}/>
        <Fact class="would-be" caption="It would be" street={refusal.would_be} feature={feature}/>
      </div>
    }
    <Happenings happenings={consequences(play.plan, refusal.change)}/>
    <footer>
      <button class="primary" on.click={reading.dismiss_refusal()}>"Try something else"</button>
    </footer>
  </dialog.Dialog>
}

view Fact(caption: Str, street: Street, feature: Feature, ...figure) {
  <figure ...>
    <CloseUp street={street} subject={:feature(feature)}/>
    <figcaption><b>{caption}</b><span>{street.fact(feature)}</span></figcaption>
  </figure>
}
