import ./plan { Chance, Change, Gift, Plan }

pub fn hide(gift: Gift, chance: Chance) -> Change { Change { chance, act: :hide(gift) } }

pub fn deed(chance: Chance) -> Change { Change { chance, act: :do_deed } }

pub fn take_back(chance: Chance) -> Change { Change { chance, act: none } }

pub fn plan_of(changes: [Change]) -> Plan {
  var plan = Plan {}
  for change in changes { plan = plan.after(change) }
  plan
}

// One way to save the whole street, in an order that's accepted.
pub fn solution() -> List<Change> {
  [
    hide(:letter, :umbrella),
    hide(:savings, :bottom_sack),
    hide(:seeds, :caravan),
    hide(:letter, :book),
    hide(:savings, :clock),
    deed(:van),
    hide(:seeds, :wall),
    hide(:savings, :old_clock),
    deed(:label),
    hide(:letter, :capsule),
  ]
}
