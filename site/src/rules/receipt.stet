// What has become of a change, once another tab has saved. A browser has no lock on its storage,
// so that tab may not have heard of the change.
import ./bookmark { Bookmark }
import ./game { Game }
import ./plan { Chance, Change }

// A change, and where it came in the life of the saved game.
pub type Receipt { change: Change, restarts: Int, times_altered: Int }

// `replaced` means that she has since altered the same thing again, or started over.
pub type Fate = stands | replaced | lost

// `saved` is the save that altered the thing.
pub fn Receipt.of(saved: Bookmark, chance: Chance) -> Receipt {
  Receipt {
    change: Change { chance, act: saved.plan.act(chance) },
    restarts: saved.restarts,
    times_altered: saved.times_altered(chance),
  }
}

pub fn Receipt.fate(self, saved: Bookmark) -> Fate {
  if (saved.restarts, saved.times_altered(@change.chance)) > (@restarts, @times_altered) {
    :replaced
  } else if saved.plan.act(@change.chance) == @change.act {
    :stands
  } else {
    :lost
  }
}

// Two tabs play on from one save, and hers is written over. Her change is found to be lost just
// when the other's game doesn't have it.
pub proof fn no_loss_goes_unseen(start: Bookmark, hers: Game, other: Game, chance: Chance) {
  require hers.timeline.plan.act(chance) != start.plan.act(chance)

  spec is_kept = other.timeline.plan.act(chance) == hers.timeline.plan.act(chance)
  claim Receipt.of(start.next(hers), chance).fate(start.next(other))
    == if is_kept { Fate.stands } else { Fate.lost }
}

// No save that's made from hers, or from one that follows it, makes her change seem lost.
pub proof fn no_false_alarm(saved: Bookmark, receipt: Receipt, game: Game) {
  spec chance = receipt.change.chance

  require saved.restarts < Int.max_value() and saved.times_altered(chance) < Int.max_value()
  require receipt == Receipt.of(saved, chance) or receipt.fate(saved) == :replaced

  claim receipt.fate(saved.started_over()) == :replaced
  claim receipt == Receipt.of(saved.next(game), chance)
    or receipt.fate(saved.next(game)) == :replaced
  claim receipt.fate(saved.next(game)) != :lost
}
