// What's kept between visits.
import json { Json }
import ./calendar { Reach }
import ./game { Game }
import ./plan { Plan }
import ./street { Sight }
import ./timeline { Timeline }

pub data Bookmark { plan: Plan = Plan {}, highest: Reach? = none, seen: List<Sight> = [] }
pub Bookmark is Json

pub fn Bookmark.of(game: Game, seen: [Sight] = []) -> Bookmark {
  Bookmark { plan: game.timeline.plan, highest: game.swing.highest, seen }
}

// A bookmark may have been edited, so its changes are put to the same test as any others. If they
// fail it, the street starts afresh.
pub fn Bookmark.resume(self) -> Game {
  makes_sense = @plan.acts.all((chance, act) => chance.allows(act))
  if makes_sense and Timeline.of(@plan) is some(timeline) {
    Game(timeline: timeline, highest: @highest)
  } else {
    Game()
  }
}
