// The saved game, which every tab of the browser shares.
import storage
import ../rules/bookmark { Bookmark }
import ../rules/plan { Chance }
import ./flight
import ./play
import ./reading
import ./receipts

// Another tab's save is resumed, whether the slot hears of it or finds it by reading again.
live slot = storage.slot("bookmark", Bookmark {}, on.outside_change: resume())

pub live bookmark = @slot.value

// A tab that was frozen may have missed another's save, and mustn't play on or write over it.
// Returns whether this one had.
pub fn resume_if_behind() -> Bool {
  known = copy @bookmark
  @slot.read_again()  // This calls `resume` if it finds a save.
  @bookmark != known
}

// Puts the whole page at the saved game, with the swing at rest.
fn resume() {
  play.take_up(@bookmark)
  flight.come_to_rest()
  reading.shut_all_but_secrets()

  // A game with no height is a fresh one. The count of restarts wouldn't show that of a save that
  // has been erased, or dropped because it would show today. The receipts go by that count for the
  // case that the height can't show, where another tab has started over and then played on.
  if play.game.swing.highest is none {
    reading.show_secrets(false)
    receipts.discard_all()
  } else {
    receipts.check_against(@bookmark)
  }
}

pub fn start_over() {
  @slot.set(@bookmark.started_over())
  resume()
}

pub fn save() {
  if not resume_if_behind() { write(next_bookmark()) }
}

// Saves a change that has just been accepted. Its receipt is kept first, so that she's told even if
// another tab's save gets in before this one.
pub fn save_change(chance: Chance) {
  latest = next_bookmark()
  receipts.keep(latest, chance)
  if not resume_if_behind() { write(latest) }
}

fn next_bookmark() -> Bookmark { @bookmark.next(play.game, seen: play.seen) }

fn write(latest: Bookmark) {
  if latest == @bookmark and not @slot.has_failed { return }

  // Unlike `set`, this won't erase another tab's save after one of this tab's has failed.
  @slot.change(saved => saved = copy latest)
}
