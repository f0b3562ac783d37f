import ./calendar { Reach }
import ./plan { Chance, Change, Gift, Plan }
import ./swing { Stop }
import ./timeline { Timeline }

pub fn hide(gift: Gift, chance: Chance) -> Change { Change { chance, act: :hide(gift) } }

pub fn deed(chance: Chance) -> Change { Change { chance, act: :do_deed } }

pub fn take_back(chance: Chance) -> Change { Change { chance, act: none } }

pub fn plan_of(changes: [Change]) -> Plan {
  var plan = Plan {}
  for change in changes { plan = plan.after(change) }
  plan
}

// One way to save the whole street, in an order that's accepted.
pub fn solution() -> List<Change> {
  [
    hide(:letter, :umbrella),
    hide(:savings, :bottom_sack),
    hide(:seeds, :caravan),
    hide(:letter, :book),
    hide(:savings, :clock),
    deed(:van),
    hide(:seeds, :wall),
    hide(:savings, :old_clock),
    deed(:label),
    hide(:letter, :capsule),
  ]
}

// From the furthest past to the furthest future.
pub fn all_stops() -> List<Stop> {
  Reach.all.reversed().map(reach => Stop.back(reach))
    + [Stop.rest]
    + Reach.all.map(reach => Stop.front(reach))
}

// Every change that makes sense, including the taking back of one.
pub fn all_changes() -> List<Change> {
  Chance.all.flat_map(chance => {
    chance.acts().map(act => Change { chance, act }) + [take_back(chance)]
  })
}

// Every timeline that she can get to by accepted changes, if she only touches these chances.
pub fn reachable_timelines(chances: [Chance]) -> List<Timeline> {
  changes = all_changes().filter(change => chances.has(change.chance))
  var found: List<Timeline> = [Timeline()]
  var known = Set<List<Change>>()
  known.add([])
  var next = 0
  while next < found.size {
    for change in changes {
      var timeline = copy found[next]
      if timeline.alter(change) is none and known.add(timeline.plan.changes()) {
        found.push(timeline)
      }
    }

    next += 1
  }

  found
}

// These nooks stay shut until after today, whatever else she does. Their 1,024 fillings can be
// left out of a search for what today would show.
pub const safe_nooks: List<Chance> = [:umbrella, :bottom_sack, :caravan, :book, :clock]

pub fn risky_chances() -> List<Chance> { Chance.all.filter(chance => not safe_nooks.has(chance)) }
