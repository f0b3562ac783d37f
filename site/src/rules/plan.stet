// What she can alter in the past, and a record of what she has.
import json { Json }
import ./calendar { Reach }

// A place where a thing can lie hidden until something opens it.
pub table Nook | place: Str {
  umbrella     | "in Mr Finch's umbrella"
  letterbox    | "in Mr Finch's letterbox"
  top_sack     | "in the top flour sack"
  bottom_sack  | "in the bottom flour sack"
  grass        | "in the grass on the green"
  caravan      | "under the caravan"
  book         | "in Mr Finch's library book"
  clock        | "in the library clock"
  wall         | "inside the new wall"
  bank         | "in the bank of the brook"
  capsule      | "in the time capsule"
}

pub table Gift | label: Str | phrase: Str {
  letter       | "A letter" | "a letter"
  savings      | "Savings"  | "savings"
  seeds        | "Seeds"    | "seeds"
}

// A chance is either to hide something, or to do the deed that the text names.
pub type Opening = hide_in(Nook) | deed(Text)

// One thing that can be altered at the back of one swing. `thing` is what the page calls it.
pub table Chance | reach: Reach  | thing: Str                | opening: Opening {
  gate           | :hour         | "The garden gate"         | :deed("Shut the gate")
  letterbox      | :hour         | "The letterbox"           | :hide_in(:letterbox)
  umbrella       | :hour         | "The furled umbrella"     | :hide_in(:umbrella)
  old_umbrella   | :week         | "The furled umbrella"     | :hide_in(:umbrella)
  top_sack       | :week         | "The top flour sack"      | :hide_in(:top_sack)
  bottom_sack    | :week         | "The bottom flour sack"   | :hide_in(:bottom_sack)
  grass          | :year         | "The open grass"          | :hide_in(:grass)
  caravan        | :year         | "Under the caravan"       | :hide_in(:caravan)
  sign           | :year         | "The council's sign"      | :deed("Pull up the sign")
  book           | :ten_years    | "Mr Finch's library book" | :hide_in(:book)
  slate          | :ten_years    | "The slipped slate"       | :deed("Nail the slate back")
  clock          | :ten_years    | "The library clock"       | :hide_in(:clock)
  van            | :ten_years    | "The milk van"            | :deed("Wedge the milk van's wheel")
  paint          | :thirty_years | "Mr Finch's paint"        | :deed("Swap the green paint for pink")
  old_clock      | :thirty_years | "The library clock"       | :hide_in(:clock)
  wall           | :thirty_years | "The half-built wall"     | :hide_in(:wall)
  bank           | :thirty_years | "The bank of the brook"   | :hide_in(:bank)
  sapling        | :sixty_years  | "The elm sapling"         | :deed("Pull up the sapling")
  label          | :sixty_years  | "The capsule's label"     | :deed("Relabel the capsule for 100 years")
  capsule        | :sixty_years  | "The time capsule"        | :hide_in(:capsule)
}

pub fn chances_at(reach: Reach) -> List<Chance> {
  Chance.all.filter(chance => chance.reach == reach)
}

pub type Act = hide(Gift) | do_deed

pub fn Chance.allows(self, act: Act) -> Bool { (@opening is :deed(_)) == (act == :do_deed) }

pub fn Chance.acts(self) -> List<Act> {
  if @opening is :deed(_) { [:do_deed] } else { Gift.all.map(gift => Act.hide(gift)) }
}

// What she does with one chance. An `act` of none puts the thing back as it first was.
pub data Change { chance: Chance, act: Act? }

pub fn Change.describe(self) -> Text {
  match (@chance.opening, @act) {
    (:hide_in(nook), some(:hide(gift))) => "Hide {gift.phrase} {nook.place}"
    (:hide_in(nook), _) => "Leave nothing {nook.place}"
    (:deed(deed), some(_)) => deed
    (:deed(deed), none) => "Don't {deed.lower_ascii()}"
  }
}

// The act that stands for each chance that she has taken.
pub data Plan { acts: Map<Chance, Act> = Map() }

pub Plan is Json
pub Chance is Json
pub Act is Json
pub Gift is Json

pub fn Plan.act(self, chance: Chance) -> Act? { @acts.get(chance) }

pub fn Plan.after(self, change: Change) -> Plan {
  // One thing is altered, and no other.
  claim every chance: Chance {
    result.act(chance) == if chance == change.chance { change.act } else { @act(chance) }
  }

  var acts = copy @acts
  if change.act is some(act) {
    acts[change.chance] = act
  } else {
    _ = acts.swap_remove(change.chance)
  }

  Plan { acts }
}

// The changes that stand, from the nearest past to the furthest.
pub fn Plan.changes(self) -> List<Change> {
  // None is left out, and none is made up.
  claim every change: Change {
    result.has(change) == (change.act is not none and @acts.get(change.chance) == change.act)
  }

  Chance.all.filter_map(chance => Change { chance, act: try @act(chance) })
}

test "a second gift replaces the first, and can be taken back" {
  letter = Change { chance: :book, act: :hide(:letter) }
  seeds = Change { chance: :book, act: :hide(:seeds) }
  brick = Change { chance: :van, act: :do_deed }
  plan = Plan {}.after(brick).after(letter).after(seeds)
  expect plan.changes() == [seeds, brick]
  expect plan.after(Change { chance: :book, act: none }).changes() == [brick]
}

expect Change { chance: :wall, act: :hide(:seeds) }.describe() == "Hide seeds inside the new wall"
expect Change { chance: :sign, act: none }.describe() == "Don't pull up the sign"
expect Chance.all.all(chance => chance.acts().all(act => chance.allows(act)))
expect not Chance.gate.allows(:hide(:letter)) and not Chance.book.allows(:do_deed)
