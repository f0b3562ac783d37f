// Shows why a change was refused: the fact of today that would break, and how.
import browser
import widgets/dialog
import ../paint/close_up { close_up_height, close_up_width, paint_close_up }
import ../paint/pen { Pen }
import ../play
import ../rules/street { Feature, Street }
import ../rules/prospects { consequences }
import ../rules/timeline { Refusal }
import ./happenings { Happenings }

pub view RefusalDialog(refusal: Refusal) {
  <dialog.Dialog
    class="refusal light"
    aria-labelledby="refusal-title"
    on.close={play.dismiss_refusal()}
  >
    <hgroup>
      <h2 id="refusal-title">"She would see that today"</h2>
      <p>"{refusal.change.describe()}? The swing won't allow it."</p>
    </hgroup>
    for feature in refusal.broken {
      <div class="comparison">
        <CloseUp class="is" caption="Today" street={play.today} feature={feature}/>
        <CloseUp
          class="would-be"
          caption="It would be"
          street={refusal.would_be}
          feature={feature}
        />
      </div>
    }
    <Happenings happenings={consequences(play.plan, refusal.change)}/>
    <footer>
      <button class="primary" autofocus on.click={play.dismiss_refusal()}>
        "Try something else"
      </button>
    </footer>
  </dialog.Dialog>
}

view CloseUp(caption: Str, street: Street, feature: Feature, ...figure) {
  <figure ...>
    <canvas
      width="{close_up_width}"
      height="{close_up_height}"
      aria-hidden="true"
      on.mount={
        if element.get_context("2d") is some(context) {
          paint_close_up(Pen { context }, street, feature)
        }
      }
    ></canvas>
    <figcaption><b>{caption}</b><span>{street.fact(feature)}</span></figcaption>
  </figure>
}
