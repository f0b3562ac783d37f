// The swing and the timeline together: what she may alter from where she is, and what she sees.
import ./calendar { Reach }
import ./history { street_at, world_at }
import ./plan { Chance, Change, Plan }
import ./street { Feature, Street }
import ./swing { Stop, Swing }
import ./timeline { Refusal, Timeline, breaks, first_today }

pub type Verdict = accepted | refused(Refusal) | out_of_reach

pub type Game {
  pub readonly swing: Swing,
  pub readonly timeline: Timeline,
  // Whether this swing's one change has been made.
  pub readonly has_altered: Bool = false,
  // The refusals that the notebook keeps. Why they were refused isn't kept, since that can change.
  pub readonly kept: Set<Change> = Set(),
}
  // No swing begins with its change used up.
  claim if @has_altered { @swing.stop is :back(_) }

  // She can always go back and ask for a kept change again.
  claim every change in @kept { is_left_to_try(change, @timeline.plan, @swing.highest) }

// Whether it's a gift or deed that suits its thing, doesn't stand, and is at a height she's
// reached.
pub fn is_left_to_try(change: Change, plan: Plan, highest: Reach?) -> Bool {
  act = change.act else return false
  change.chance.allows(act)
    and plan.act(change.chance) != act
    and change.chance.reach.minutes <= (highest?.minutes else 0)
}

pub fn Game.new(
  take timeline: Timeline = Timeline(),
  highest: Reach? = none,
  kept: [Change] = [],
) -> Game {
  claim result.swing.stop == :rest and result.swing.highest == highest
  claim identical(result.timeline, old timeline)
  claim every change: Change {
    result.kept.has(change)
      == (kept.has(change) and is_left_to_try(change, result.timeline.plan, highest))
  }

  left = kept.filter(change => is_left_to_try(change, timeline.plan, highest))
  Game { swing: Swing(highest: highest), timeline, kept: Set.of(left) }
}

pub fn Game.advance(edit self, goal: Stop) {
  claim identical(@timeline, old @timeline) and identical(@kept, old @kept)

  // The next change has to wait until she has left the back of this swing.
  claim if old @swing.stop is :back(reach) { @swing.stop == :front(reach) }

  // There's no other way into the future, and each swing has a change of its own.
  claim if @swing.stop is :front(reach) { old @swing.stop == :back(reach) }
  claim not @has_altered

  @swing.advance(goal)
  @has_altered = false
}

pub fn Game.can_alter(self, change: Change) -> Bool {
  // At the back of a fresh swing, she can always take up a chance of that time that she hasn't yet.
  claim if @swing.stop == :back(change.chance.reach)
      and not @has_altered
      and @timeline.plan.act(change.chance) is none
      and change.act is some(act) {
    result == change.chance.allows(act)
  }

  // She can swap or take back a change too, but can't spend the swing on leaving it as it is.
  claim if @swing.stop == :back(change.chance.reach)
      and not @has_altered
      and (if change.act is some(act) { change.chance.allows(act) }) {
    result == (change.act != @timeline.plan.act(change.chance))
  }

  if change.act is some(act) and not change.chance.allows(act) { return false }
  @swing.stop == :back(change.chance.reach)
    and not @has_altered
    and change.act != @timeline.plan.act(change.chance)
}

pub fn Game.alter(edit self, change: Change) -> Verdict {
  spec before = old @timeline.plan

  // She alters only at the back of a swing, only what's there at that time, and only once.
  claim if result is :accepted {
    @swing.stop == :back(change.chance.reach) and not old @has_altered and @has_altered
  } else {
    identical(self, Game { ..old self, kept: @kept })
  }

  // A refused gift or deed is kept until she makes that change, and nothing else is.
  claim every other: Change {
    @kept.has(other)
      == if other == change and result is not :out_of_reach {
        result is :refused(_) and change.act is not none
      } else {
        (old @kept).has(other)
      }
  }

  // A saved game is dropped whole if one of its changes makes no sense, so no such change gets in.
  claim if result is :accepted and change.act is some(act) { change.chance.allows(act) }

  // One thing is altered, and all her other changes stand.
  claim if result is :accepted {
    every chance: Chance {
      @timeline.plan.act(chance)
        == if chance == change.chance { change.act } else { before.act(chance) }
    }
  }

  // The verdict that the reader is given is the timeline's own.
  claim if result is :refused(refusal) {
    not refusal.broken.is_empty() and every feature: Feature {
      refusal.broken.has(feature) == breaks(before, change, feature)
    }
  }

  claim if result is :refused(refusal) {
    refusal.change == change and refusal.would_be == street_at(before.after(change), 0)
  }

  claim (result is :out_of_reach) == not (old self).can_alter(change)
  claim @swing == old @swing

  if not @can_alter(change) { return :out_of_reach }
  if @timeline.alter(change) is some(refusal) {
    if change.act is not none { @kept.add(change) }
    return :refused(refusal)
  }

  @kept.swap_remove(change)
  @has_altered = true
  :accepted
}

// Takes a standing change back from wherever she is, as the one change of a new swing to its time.
// If that isn't accepted, the swing isn't made.
pub fn Game.cross_out(edit self, chance: Chance) -> Verdict {
  spec before = old @timeline.plan
  spec undo = Change { chance, act: none }

  // Any standing change at a height that she has reached gets a verdict, wherever she is.
  claim (result is :out_of_reach)
    == (before.act(chance) is none or not (old @swing).has_reached(chance.reach))

  // It's refused just when today would show it, and for the very facts that would break.
  claim result is :out_of_reach or every feature: Feature {
    (result is :refused(refusal) and refusal.broken.has(feature)) == breaks(before, undo, feature)
  }

  claim if result is :refused(refusal) {
    not refusal.broken.is_empty()
      and refusal.change == undo
      and refusal.would_be == street_at(before.after(undo), 0)
  }

  // It goes at the back of a swing to its own time, and uses that swing up.
  claim if result is :accepted {
    @timeline.plan.act(chance) is none and @swing.stop == :back(chance.reach) and @has_altered
  } else {
    identical(self, old self)
  }

  // It costs her no other change, no kept refusal and no height, and gains her none either.
  claim every other: Chance {
    other == chance or @timeline.plan.act(other) == before.act(other)
  }

  claim every change: Change { @kept.has(change) == (old @kept).has(change) }
  claim @swing.highest == old @swing.highest

  if not @swing.has_reached(chance.reach) { return :out_of_reach }
  var game = copy self
  if game.swing.stop is :back(reach) { game.advance(:front(reach)) }
  game.advance(:back(chance.reach))
  verdict = game.alter(Change { chance, act: none })
  if verdict is :accepted { self = game }
  verdict
}

// Whether a change was refused before, and would be again.
pub fn Game.is_still_blocked(self, change: Change) -> Bool {
  claim result
    == (@kept.has(change) and any feature: Feature { breaks(@timeline.plan, change, feature) })

  @kept.has(change) and @timeline.would_refuse(change)
}

// The kept refusals that an earlier timeline would have refused, and that would work now.
pub fn Game.freed_since(self, earlier: Timeline) -> List<Change> {
  claim every change: Change {
    result.has(change)
      == (@kept.has(change) and earlier.would_refuse(change) and not @timeline.would_refuse(change))
  }

  @kept.keys().filter(change => earlier.would_refuse(change) and not @timeline.would_refuse(change))
}

// The street as it looks from a stop. It's worked out afresh from all the accepted changes.
pub fn Game.scene(self, stop: Stop) -> Street {
  // It's the street of that stop's own time, which is as far ahead at the front as it's behind at
  // the back.
  claim result == match stop {
    :rest => world_at(@timeline.plan, 0).street
    :back(reach) => world_at(@timeline.plan, -reach.minutes).street
    :front(reach) => world_at(@timeline.plan, reach.minutes).street
  }

  // At rest she can't tell that anything has been altered.
  claim if stop == :rest and first_today() returns first {
    every feature: Feature { result.sights.get(feature) == first.sights.get(feature) }
  }

  street_at(@timeline.plan, stop.time())
}
