// What rests on each of her changes, which the notebook tells her.
import ./calendar { Reach }
import ./plan { Chance, Change }
import ./prospects { is_rescued }
import ./street { Feature }
import ./timeline { Timeline, breaks }

// What rests on a standing change: facts of today, or else the rescues of these futures.
pub type Dependents = today_itself(List<Feature>) | rescues(List<Reach>) | nothing

// What taking back that change alone would do.
pub fn dependents_of(timeline: Timeline, chance: Chance) -> Dependents {
  spec plan = timeline.plan
  spec undo = Change { chance, act: none }

  // It keeps today the same just when the swing would refuse, and for the very same facts.
  claim every feature: Feature {
    (result is :today_itself(facts) and facts.has(feature)) == breaks(plan, undo, feature)
  }

  claim if result is :today_itself(facts) { not facts.is_empty() }

  // Otherwise it's needed for just the troubles that would return.
  claim result is :today_itself(_) or every reach: Reach {
    (result is :rescues(needs) and needs.has(reach))
      == (is_rescued(plan, reach) and not is_rescued(plan.after(undo), reach))
  }

  claim if result is :rescues(needs) { not needs.is_empty() }

  taking_back = Change { chance, act: none }
  broken = timeline.broken_by(taking_back)
  if not broken.is_empty() { return :today_itself(broken) }
  without = timeline.plan.after(taking_back)
  lost =
    Reach.all.filter(reach => is_rescued(timeline.plan, reach) and not is_rescued(without, reach))
  if lost.is_empty() { :nothing } else { :rescues(lost) }
}
