// The accepted changes. This is the only place where a change is accepted or refused.
import ./calendar { today }
import ./history { street_at }
import ./plan { Change, Plan }
import ./street { Feature, Street }

// The view from the playground today, before she altered anything.
pub fn first_today() -> Street {
  claim result == street_at(Plan {}, 0)

  street_at(Plan {}, today)
}

pub type Timeline { pub readonly plan: Plan }
  // Whatever has been accepted, every visible fact of today is as it first was.
  claim every feature: Feature {
    street_at(@plan, today).look(feature) == first_today().look(feature)
  }

pub fn Timeline.new() -> Timeline {
  claim result.plan.acts.is_empty()

  Timeline.of(Plan {}) else panic("today differs from itself")
}

pub spec fn keeps_today(plan: Plan) -> Bool {
  every feature: Feature {
    street_at(plan, today).look(feature) == first_today().look(feature)
  }
}

// This is none for a plan that would show today, such as one that was saved and then edited.
pub fn Timeline.of(plan: Plan) -> Timeline? {
  claim (result is not none) == keeps_today(plan)
  claim if result is some(timeline) { identical(timeline.plan, plan) }

  if street_at(plan, today).differences(first_today()).is_empty() {
    Timeline { plan }
  } else {
    none
  }
}

// Why a change was refused. `would_be` is today as the change would have left it.
pub data Refusal { change: Change, would_be: Street, broken: List<Feature> }

pub spec fn breaks(plan: Plan, change: Change, feature: Feature) -> Bool {
  street_at(plan.after(change), today).look(feature) != street_at(plan, today).look(feature)
}

// The facts of today that would break if she asked for a change now. The page says this in advance,
// and it's by the same test that `alter` is proved to apply.
pub fn Timeline.broken_by(self, change: Change) -> List<Feature> {
  claim every feature: Feature { result.has(feature) == breaks(@plan, change, feature) }

  street_at(@plan.after(change), today).differences(first_today())
}

pub fn Timeline.would_refuse(self, change: Change) -> Bool {
  claim result == any feature: Feature { breaks(@plan, change, feature) }

  not @broken_by(change).is_empty()
}

// Accepts the change and returns none, or else says why not.
pub fn Timeline.alter(edit self, change: Change) -> Refusal? {
  // A change is refused if it would break a visible fact of today, and for no other reason.
  claim (result is not none) == any feature: Feature { breaks(old @plan, change, feature) }

  // A refusal names just the facts that would break, and changes nothing.
  claim if result is some(refusal) {
    identical(self, old self)
      and refusal.change == change
      and refusal.would_be == street_at(@plan.after(change), today)
      and every feature: Feature {
        refusal.broken.has(feature) == breaks(@plan, change, feature)
      }
  } else {
    identical(@plan, (old @plan).after(change))
  }

  plan = @plan.after(change)
  would_be = street_at(plan, today)
  broken = would_be.differences(first_today())
  if not broken.is_empty() { return Refusal { change, would_be, broken } }
  @plan = plan
  none
}
