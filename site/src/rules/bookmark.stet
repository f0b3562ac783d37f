// What's kept between visits.
import json { Json }
import ./calendar { Reach }
import ./game { Game, is_left_to_try }
import ./plan { Change, Plan }
import ./prospects { surprises }
import ./street { Sight }
import ./timeline { Timeline, keeps_today }

pub data Bookmark {
  plan: Plan = Plan {},
  highest: Reach? = none,
  seen: List<Sight> = [],
  kept: List<Change> = [],
}

pub Bookmark is Json

pub fn Bookmark.of(game: Game, seen: [Sight] = []) -> Bookmark {
  claim identical(result.plan, game.timeline.plan) and result.highest == game.swing.highest
  claim every change: Change { result.kept.has(change) == game.kept.has(change) }

  Bookmark { plan: game.timeline.plan, highest: game.swing.highest, seen, kept: game.kept.keys() }
}

// A bookmark may have been edited, so its changes are put to the same test as any others. If they
// fail it, the street starts afresh.
pub fn Bookmark.resume(self) -> Game {
  spec is_sound = keeps_today(@plan) and every chance, act in @plan.acts { chance.allows(act) }

  // She gets back all of her changes and her height, or else none of it.
  claim if is_sound {
    identical(result.timeline.plan, @plan) and result.swing.highest == @highest
  } else {
    result.timeline.plan.acts.is_empty() and result.swing.highest is none
  }

  // Her kept refusals come back with them, and one that makes no sense costs her nothing else.
  claim every change: Change {
    result.kept.has(change)
      == (is_sound and @kept.has(change) and is_left_to_try(change, @plan, @highest))
  }

  claim result.swing.stop == :rest

  timeline = @timeline() else return Game()
  Game(timeline: timeline, highest: @highest, kept: @kept)
}

// Each surprise that she has seen, once. There are none in a street that starts afresh.
pub fn Bookmark.surprises_seen(self) -> List<Sight> {
  if @timeline() is none { return [] }
  Set.of(@seen).keys().filter(sight => surprises.has(sight))
}

fn Bookmark.timeline(self) -> Timeline? {
  if @plan.acts.all((chance, act) => chance.allows(act)) { Timeline.of(@plan) } else { none }
}
