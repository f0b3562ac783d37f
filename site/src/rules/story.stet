// The history in words: how a future came about, and how a refused change would be noticed.
import ./calendar { Reach, today }
import ./history { world_at }
import ./plan { Change, Plan }

// One moment of the story. It's hers if it wouldn't have gone this way without her.
pub data Happening { key time: Int, words: Text, is_hers: Bool }

// What has happened by the front of a swing: all that's new since the front of the swing below, and
// anything earlier that comes of the changes made at the back of this one.
pub fn diary(plan: Plan, reach: Reach) -> List<Happening> {
  since = reach.lower()?.minutes else today
  first_story = story_until(Plan {}, reach.minutes)
  story_without = story_until(without_changes_at(plan, reach), reach.minutes)
  story_until(plan, reach.minutes)
    .filter(moment => moment.time > since or not story_without.has(moment))
    .map(moment => Happening { ..moment, is_hers: not first_story.has(moment) })
}

// What would happen before today with a change that doesn't happen without it. That's how a refused
// change would be noticed.
pub fn consequences(plan: Plan, change: Change) -> List<Happening> {
  story = story_until(plan, today)
  story_until(plan.after(change), today).filter(moment => not story.has(moment))
}

fn story_until(plan: Plan, time: Int) -> List<Happening> {
  var moments = Map<Int, Text>()
  for entry in world_at(plan, time).story {
    edit words = moments.get_or_insert(entry.time, "")
    words.add(if words.is_empty() { entry.words } else { " {entry.words}" })
  }

  moments.map((at, words) => Happening { time: at, words, is_hers: false })
}

fn without_changes_at(plan: Plan, reach: Reach) -> Plan {
  Plan { acts: plan.acts.filter((chance, _) => chance.reach != reach) }
}
