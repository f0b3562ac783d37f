// The notices that tell her of an accepted change, a lost one and a surprise.
import widgets/toasts
import ../rules/street { Sight }

pub action tell_of_acceptance() {
  restart if running

  await show_until_stopped("Accepted. Today looks exactly the same.", :success, 3s)
}

// This stays until it's dismissed or taken down, and no "Accepted" is left beside it.
pub action tell_of_loss() {
  restart if running

  tell_of_acceptance.stop()
  words = "The game moved on in another window, so your last change wasn't kept."
  await show_until_stopped(words, :warning, 0s)
}

pub live is_telling_of_loss = tell_of_loss.running

pub fn take_down_loss() { tell_of_loss.stop() }

pub fn tell_of_surprise(sight: Sight) { toasts.show("A surprise! {sight.fact}") }

// Only a toast that has a button goes when its action is stopped. So this gives it a blank one,
// which notices.css hides.
fn show_until_stopped(words: Str, kind: toasts.Kind, duration: Duration) {
  _ = await toasts.show_with_button(words, "", kind: kind, duration: duration)
}
