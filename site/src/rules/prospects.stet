// What the accepted changes have done to the future.
import ./calendar { Reach, today }
import ./history { street_at, world_at }
import ./plan { Chance, Change, Plan }
import ./street { Feature, Sight }
import ./timeline { Timeline, breaks }

// What goes wrong by the front of each swing, if nothing is done.
pub table trouble_at(reach: Reach) -> Sight {
  :hour         => :dog_lost
  :week         => :bakery_closed
  :year         => :car_park
  :ten_years    => :roof_fallen
  :thirty_years => :flood
  :sixty_years  => :flyover
}

pub fn is_rescued(plan: Plan, reach: Reach) -> Bool {
  not street_at(plan, reach.minutes).has(trouble_at(reach))
}

// The troubles that let the motorway through, though Wren is ready for it. There are none if she
// isn't ready, or if she wins.
pub fn troubles_in_her_way(plan: Plan) -> List<Reach> {
  if not street_at(plan, Reach.sixty_years.minutes).has(:placards) { return [] }
  Reach.all.filter(reach => reach != :sixty_years and not is_rescued(plan, reach))
}

// What rests on a standing change: facts of today, or else the rescues of these futures.
pub type Dependents = today_itself(List<Feature>) | rescues(List<Reach>) | nothing

// What taking back that change alone would do.
pub fn dependents_of(timeline: Timeline, chance: Chance) -> Dependents {
  spec plan = timeline.plan
  spec undo = Change { chance, act: none }

  // It keeps today the same just when the swing would refuse, and for the very same facts.
  claim every feature: Feature {
    (result is :today_itself(facts) and facts.has(feature)) == breaks(plan, undo, feature)
  }

  claim if result is :today_itself(facts) { not facts.is_empty() }

  // Otherwise it's needed for just the troubles that would return.
  claim result is :today_itself(_) or every reach: Reach {
    (result is :rescues(needs) and needs.has(reach))
      == (is_rescued(plan, reach) and not is_rescued(plan.after(undo), reach))
  }

  claim if result is :rescues(needs) { not needs.is_empty() }

  taking_back = Change { chance, act: none }
  broken = timeline.broken_by(taking_back)
  if not broken.is_empty() { return :today_itself(broken) }
  without = timeline.plan.after(taking_back)
  lost =
    Reach.all.filter(reach => is_rescued(timeline.plan, reach) and not is_rescued(without, reach))
  if lost.is_empty() { :nothing } else { :rescues(lost) }
}

// The sights that rescue nothing, but that only her changes can bring about.
pub const surprises: List<Sight> = [
  :bicycle, :sunflowers, :bunting, :window_boxes, :kite, :birdhouse, :roses, :pink_door, :slide,
  :cherry,
]

// One moment of the story. It's hers if it wouldn't have gone this way without her.
pub data Happening { key time: Int, words: Text, is_hers: Bool }

// What has happened by the front of a swing: all that's new since the front of the swing below, and
// anything earlier that comes of the changes made at the back of this one.
pub fn diary(plan: Plan, reach: Reach) -> List<Happening> {
  since = reach.lower()?.minutes else today
  first_story = story_until(Plan {}, reach.minutes)
  story_without = story_until(without_changes_at(plan, reach), reach.minutes)
  story_until(plan, reach.minutes)
    .filter(moment => moment.time > since or not story_without.has(moment))
    .map(moment => Happening { ..moment, is_hers: not first_story.has(moment) })
}

// What would happen before today with a change that doesn't happen without it. That's how a refused
// change would be noticed.
pub fn consequences(plan: Plan, change: Change) -> List<Happening> {
  story = story_until(plan, today)
  story_until(plan.after(change), today).filter(moment => not story.has(moment))
}

fn story_until(plan: Plan, time: Int) -> List<Happening> {
  var moments = Map<Int, Text>()
  for entry in world_at(plan, time).story {
    edit words = moments.get_or_insert(entry.time, "")
    words.add(if words.is_empty() { entry.words } else { " {entry.words}" })
  }

  moments.map((at, words) => Happening { time: at, words, is_hers: false })
}

fn without_changes_at(plan: Plan, reach: Reach) -> Plan {
  Plan { acts: plan.acts.filter((chance, _) => chance.reach != reach) }
}
