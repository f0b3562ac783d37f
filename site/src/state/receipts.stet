// Her changes from this tab that still stand, which another tab's save could yet erase.
import ../rules/bookmark { Bookmark }
import ../rules/plan { Chance }
import ../rules/receipt { Receipt }
import ./notices

var held = Map<Chance, Receipt>()

// `saved` is a save that has her change to that thing.
pub fn keep(saved: Bookmark, chance: Chance) { @held[chance] = Receipt.of(saved, chance) }

pub fn discard_all() { @held.clear() }

// Tells her if another tab's save has lost a change, and keeps only the receipts that still stand.
pub fn check_against(saved: Bookmark) {
  for chance, receipt in replace(edit @held, Map()) {
    match receipt.fate(saved) {
      :stands => keep(saved, chance)
      :replaced => {}
      :lost => notices.tell_of_loss()
    }
  }
}
