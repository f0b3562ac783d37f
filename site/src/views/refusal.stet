// Shows why a change was refused: the fact of today that would break, and how.
import widgets/dialog
import ../play
import ../rules/prospects { consequences }
import ../rules/timeline { Refusal }
import ./happenings { Happenings }

pub view RefusalDialog(refusal: Refusal) {
  <dialog.Dialog
    class="refusal light"
    aria-labelledby="refusal-title"
    on.close={play.dismiss_refusal()}
  >
    <hgroup>
      <h2 id="refusal-title">"She would see that today"</h2>
      <p>"{refusal.change.describe()}? The swing won't allow it."</p>
    </hgroup>
    for feature in refusal.broken {
      <div class="comparison">
        <figure class="is">
          <figcaption><b>"Today"</b><span>{play.today.fact(feature)}</span></figcaption>
        </figure>
        <figure class="would-be">
          <figcaption><b>"It would be"</b><span>{refusal.would_be.fact(feature)}</span></figcaption>
        </figure>
      </div>
    }
    <Happenings happenings={consequences(play.plan, refusal.change)}/>
    <footer>
      <button class="primary" autofocus on.click={play.dismiss_refusal()}>
        "Try something else"
      </button>
    </footer>
  </dialog.Dialog>
}
