// The game as this tab has it, and the changes that she asks for.
import ../chimes
import ../rules/bookmark { Bookmark }
import ../rules/calendar { Reach }
import ../rules/game { Verdict }
import ../rules/history { street_at }
import ../rules/plan { Chance, Change }
import ../rules/prospects { is_rescued }
import ../rules/secrets { secrets_at }
import ../rules/street { surprises }
import ../rules/swing { Stop }
import ../rules/timeline { Timeline, first_today }
import ./flight
import ./notices
import ./reading
import ./saves

pub var game = saves.bookmark.resume()

// The surprises that she has seen, whether or not their causes still stand.
pub var seen = saves.bookmark.surprises_seen()

pub live stop = @game.swing.stop
pub live plan = @game.timeline.plan
pub live rescued = Reach.all.filter(reach => is_rescued(@plan, reach))

pub live today = @game.scene(:rest)
pub live scene = @game.scene(@stop)

// The hidden gifts that the reader is shown.
pub live secrets = if reading.shows_secrets and not flight.is_moving {
  secrets_at(@plan, @stop.time())
} else {
  []
}

// The views are given the street of each stop's own time, with all of her changes in it.
tested claim @today == first_today()
tested claim @scene == street_at(@game.timeline.plan, @game.swing.stop.time())

// She's never left at the back of a swing whose one change has been used, where no button works.
tested claim not @game.has_altered

// A refusal that's named as freed is still kept, and would still be accepted.
tested claim reading.freed.all(it => @game.kept.has(it) and not @game.is_still_blocked(it))

pub fn take_up(saved: Bookmark) {
  @game = saved.resume()
  @seen = saved.surprises_seen()
}

pub fn advance(goal: Stop) { @game.advance(goal) }

pub fn look_for_surprises() {
  for sight in surprises {
    if not @scene.has(sight) or @seen.has(sight) { continue }
    @seen.push(sight)
    notices.tell_of_surprise(sight)
  }
}

pub fn alter(change: Change) {
  notices.take_down_loss()
  if saves.resume_if_behind() {
    tell_if_not_made(change)
  } else if not flight.is_moving {
    earlier = copy @game.timeline
    answer(@game.alter(change), change.chance, earlier)
  }
}

// Returns whether the change has gone.
pub fn cross_out(chance: Chance) -> Bool {
  notices.take_down_loss()
  if saves.resume_if_behind() {
    tell_if_not_made(Change { chance, act: none })
    return false
  }

  earlier = copy @game.timeline
  verdict = @game.cross_out(chance)

  // She's at the back of a new swing, so any flight that she was on is over.
  if verdict is :accepted { flight.cut_short() }
  answer(verdict, chance, earlier)
  verdict is :accepted
}

// A tab that was behind drops her change. That's no loss if the other tab has made the same one.
fn tell_if_not_made(change: Change) {
  if @plan.act(change.chance) != change.act { notices.tell_of_loss() }
}

// An accepted change sends her forward, to see what came of it.
fn answer(verdict: Verdict, chance: Chance, earlier: Timeline) {
  match verdict {
    :accepted => {
      notices.tell_of_acceptance()
      saves.save_change(chance)
      chimes.accept()
      flight.swing_to(:front(chance.reach))
      reading.show_freed(@game.freed_since(earlier))
    }
    :refused(refused) => {
      reading.show_refusal(refused)
      saves.save()
      chimes.refuse()
    }
    :out_of_reach => {}
  }
}

// Swings back to a kept refusal and opens its thing. Making the change is up to her.
pub fn try_again(change: Change) {
  back = Stop.back(change.chance.reach)
  flight.swing_to(back)
  if flight.goal == back { reading.open_and_scroll_to(change.chance) }
}
