// What the reader has open in this tab. None of it is saved, and no verdict depends on it.
import ../rules/calendar { Reach }
import ../rules/plan { Chance, Change }
import ../rules/timeline { Refusal }

// The thing in the past whose clue and choices are showing.
pub var open_thing: Chance? = none

// This goes up each time that the leaf should scroll to that thing, even if it was open already.
pub var scroll_requests = 0

pub var refusal: Refusal? = none

// The kept refusals that her last change freed, until she moves on from where she landed.
pub var freed = List<Change>()

// How many hints she has asked for about each trouble.
pub var hints_given = Map<Reach, Int>()

pub var shows_secrets = false

// A thing's name in the leaf's list opens or shuts it where it is.
pub fn toggle_thing(chance: Chance) {
  @open_thing = if @open_thing == chance { none } else { chance }
}

// A pin or "Try it" opens a thing from outside the list, where it may be out of sight.
pub fn open_and_scroll_to(chance: Chance) {
  @open_thing = chance
  @scroll_requests += 1
}

pub fn shut_thing() { @open_thing = none }

pub fn show_refusal(refusal: Refusal) { @refusal = refusal }

pub fn dismiss_refusal() { @refusal = none }

pub fn show_freed(changes: [Change]) { @freed = changes }

pub fn give_hint(reach: Reach) { @hints_given.get_or_insert(reach, 0) += 1 }

pub fn show_secrets(is_on: Bool) { @shows_secrets = is_on }

pub fn shut_all_but_secrets() {
  @open_thing = none
  @refusal = none
  @freed.clear()
  @hints_given.clear()
}
