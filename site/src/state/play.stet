// The page's state: the game, and the swing's flight from one stop to the next.
import storage
import ../chimes
import ../rules/bookmark { Bookmark }
import ../rules/calendar { Reach }
import ../rules/game { Verdict }
import ../rules/history { street_at }
import ../rules/plan { Chance, Change }
import ../rules/prospects { is_rescued }
import ../rules/receipt { Receipt }
import ../rules/secrets { secrets_at }
import ../rules/street { surprises }
import ../rules/swing { Stop }
import ../rules/timeline { Timeline, first_today }
import ./notices
import ./reading

const flight_milliseconds = 1500.0

live bookmark = storage.slot("bookmark", Bookmark {}, on.outside_change: resume())

pub var game = @bookmark.value.resume()

// The surprises that she has seen, whether or not their causes still stand.
pub var seen = @bookmark.value.surprises_seen()

// Her changes from this window that still stand, which another window's save could yet erase.
var receipts = Map<Chance, Receipt>()

// She keeps swinging until she gets here.
pub var goal = Stop.rest

// The game is already at the stop that she's flying to. `progress` is 1 once she has got there.
pub var came_from = Stop.rest
pub var progress = 1.0

pub live stop = @game.swing.stop
pub live is_moving = @progress < 1.0 or @stop != @goal

pub live plan = @game.timeline.plan
pub live rescued = Reach.all.filter(reach => is_rescued(@plan, reach))

pub live today = @game.scene(:rest)
pub live scene = @game.scene(@stop)
pub live last_scene = @game.scene(@came_from)

// The hidden gifts that the reader is shown.
pub live secrets = if reading.shows_secrets and not @is_moving {
  secrets_at(@plan, @stop.time())
} else {
  []
}

// The views are given the street of each stop's own time, with all of her changes in it.
tested claim @today == first_today()
tested claim @scene == street_at(@game.timeline.plan, @game.swing.stop.time())
tested claim @last_scene == street_at(@game.timeline.plan, @came_from.time())

// She's never left at the back of a swing whose one change has been used, where no button works.
tested claim not @game.has_altered

// A refusal that's named as freed is still kept, and would still be accepted.
tested claim reading.freed.all(
  change => @game.kept.has(change) and not @game.is_still_blocked(change)
)

pub fn prefers_stillness() -> Bool { Window.matches_media("(prefers-reduced-motion: reduce)") }

pub fn swing_to(to: Stop) {
  // If the game has been played on elsewhere, she may have picked a height that it hasn't reached.
  if catch_up() and to.reach() is some(reach) and not @game.swing.has_reached(reach) { return }
  if to != @goal {
    reading.shut_thing()
    if not @is_moving { reading.show_freed([]) }
  }

  @goal = to
  fly()
}

// Swings back to a kept refusal and picks its thing. Making the change is up to her.
pub fn try_again(change: Change) {
  back = Stop.back(change.chance.reach)
  swing_to(back)
  if @goal == back { reading.open_and_scroll_to(change.chance) }
}

pub fn alter(change: Change) {
  if not ask_for(change) or @is_moving { return }
  earlier = copy @game.timeline
  answer(@game.alter(change), change.chance, earlier)
}

// Returns whether the change has gone.
pub fn cross_out(chance: Chance) -> Bool {
  if not ask_for(Change { chance, act: none }) { return false }
  earlier = copy @game.timeline
  verdict = @game.cross_out(chance)

  // She's at the back of a new swing, so any flight that she was on is over.
  if verdict is :accepted { fly.stop() }
  answer(verdict, chance, earlier)
  verdict is :accepted
}

// Returns false if this window had missed a save, which drops the change.
fn ask_for(change: Change) -> Bool {
  notices.take_down_loss()
  if not catch_up() { return true }
  if @plan.act(change.chance) != change.act { notices.tell_of_loss() }
  false
}

// An accepted change sends her forward, to see what came of it.
fn answer(verdict: Verdict, chance: Chance, earlier: Timeline) {
  match verdict {
    :accepted => {
      @receipts[chance] = Receipt.of(@bookmark.value.next(@game), chance)
      notices.tell_of_acceptance()
      save()
      chimes.accept()
      swing_to(:front(chance.reach))
      reading.show_freed(@game.freed_since(earlier))
    }
    :refused(refused) => {
      reading.show_refusal(refused)
      save()
      chimes.refuse()
    }
    :out_of_reach => {}
  }
}

action fly() {
  skip if running

  // She leaves before the first frame, so that no other move can keep her here.
  if @is_moving { take_off() }
  var last_frame = await Window.next_frame()
  while @is_moving {
    if @progress >= 1.0 { take_off() }
    now = await Window.next_frame()
    step = if prefers_stillness() { 1.0 } else { (now - last_frame) / flight_milliseconds }
    last_frame = now
    @progress = min(@progress + step, 1.0)
    if @progress >= 1.0 { chimes.arrive(@stop) }
  }

  look_around()
}

fn look_around() {
  for sight in surprises {
    if not @scene.has(sight) or @seen.has(sight) { continue }
    @seen.push(sight)
    notices.tell_of_surprise(sight)
  }

  save()
}

fn take_off() {
  @came_from = @stop
  @game.advance(@goal)

  // With less motion she goes the whole way at once, so that no stop on the way is painted.
  if prefers_stillness() {
    while @stop != @goal { @game.advance(@goal) }
    @came_from = @stop
  }

  @progress = 0.0
  save()
}

pub fn start_over() {
  @bookmark.set(@bookmark.value.started_over())
  resume()
}

// A tab that was frozen may have missed another's save, and mustn't write over it. If there is one,
// this resumes it and returns true.
pub fn catch_up() -> Bool {
  known = copy @bookmark.value
  @bookmark.read_again()
  @bookmark.value != known
}

fn save() {
  if catch_up() { return }
  latest = @bookmark.value.next(@game, seen: @seen)
  if latest == @bookmark.value and not @bookmark.has_failed { return }

  // Unlike `set`, this won't erase another tab's save after one of this tab's has failed.
  @bookmark.change(saved => saved = copy latest)
}

// Takes up the saved game with the swing at rest, as when another tab has played on.
fn resume() {
  @game = @bookmark.value.resume()
  @seen = @bookmark.value.surprises_seen()
  @goal = :rest
  @came_from = :rest
  @progress = 1.0
  reading.shut_all_but_secrets()

  // A game with no height has been started over, in this tab or another.
  if @game.swing.highest is none {
    reading.show_secrets(false)
    @receipts.clear()
  }

  for chance, receipt in replace(edit @receipts, Map()) {
    match receipt.fate(@bookmark.value) {
      :stands => @receipts[chance] = Receipt.of(@bookmark.value, chance)
      :replaced => {}
      :lost => notices.tell_of_loss()
    }
  }
}
