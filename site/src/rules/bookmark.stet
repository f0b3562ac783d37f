// What's kept between visits.
import json { Json }
import ./calendar { Reach }
import ./game { Game, is_left_to_try }
import ./plan { Chance, Change, Plan }
import ./street { Sight, surprises }
import ./timeline { Timeline, keeps_today }

pub data Bookmark {
  plan: Plan = Plan {},
  highest: Reach? = none,
  seen: List<Sight> = [],
  kept: List<Change> = [],
  // How often the game has been started over, and each thing altered since. These tell a save that
  // undoes a change from one that never knew of it.
  restarts: Int = 0,
  alterations: Map<Chance, Int> = Map(),
}

pub Bookmark is Json

// The save of a game that has been played on from this one.
pub fn Bookmark.next(self, game: Game, seen: [Sight] = []) -> Bookmark {
  claim identical(result.plan, game.timeline.plan) and result.highest == game.swing.highest
  claim every change: Change { result.kept.has(change) == game.kept.has(change) }
  claim result.restarts == @restarts
  claim every chance: Chance {
    result.times_altered(chance)
      == if result.plan.act(chance) == @plan.act(chance) {
        @times_altered(chance)
      } else {
        one_more(@times_altered(chance))
      }
  }

  plan = game.timeline.plan
  var alterations = copy @alterations
  for at, chance in Chance.all {
    invariant every other: Chance {
      alterations.get(other)
        == if Int(other) < at and plan.act(other) != @plan.act(other) {
          one_more(@times_altered(other))
        } else {
          @alterations.get(other)
        }
    }

    if plan.act(chance) != @plan.act(chance) {
      alterations[chance] = one_more(@times_altered(chance))
    }
  }

  Bookmark {
    plan,
    highest: game.swing.highest,
    seen,
    kept: game.kept.keys(),
    restarts: @restarts,
    alterations,
  }
}

pub fn Bookmark.started_over(self) -> Bookmark { Bookmark { restarts: one_more(@restarts) } }

pub fn Bookmark.times_altered(self, chance: Chance) -> Int { @alterations.get(chance) else 0 }

// An edited save can have a count that's too high to go up, and she can still play on from it.
fn one_more(count: Int) -> Int { count.checked_add(1) else count }

// A bookmark may have been edited, so its changes are put to the same test as any others. If they
// fail it, the street starts afresh.
pub fn Bookmark.resume(self) -> Game {
  spec is_sound = keeps_today(@plan) and every chance, act in @plan.acts { chance.allows(act) }

  // She gets back all of her changes and her height, or else none of it.
  claim if is_sound {
    identical(result.timeline.plan, @plan) and result.swing.highest == @highest
  } else {
    result.timeline.plan.acts.is_empty() and result.swing.highest is none
  }

  // Her kept refusals come back with them, and one that makes no sense costs her nothing else.
  claim every change: Change {
    result.kept.has(change)
      == (is_sound and @kept.has(change) and is_left_to_try(change, @plan, @highest))
  }

  claim result.swing.stop == :rest

  timeline = @timeline() else return Game()
  Game(timeline: timeline, highest: @highest, kept: @kept)
}

// Each surprise that she has seen, once. There are none in a street that starts afresh.
pub fn Bookmark.surprises_seen(self) -> List<Sight> {
  if @timeline() is none { return [] }
  Set.of(@seen).keys().filter(sight => surprises.has(sight))
}

fn Bookmark.timeline(self) -> Timeline? {
  if @plan.acts.all((chance, act) => chance.allows(act)) { Timeline.of(@plan) } else { none }
}
