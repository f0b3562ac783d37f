// The swing's flight from one stop to the next.
import ../chimes
import ../rules/history { street_at }
import ../rules/swing { Stop }
import ./play
import ./reading
import ./saves

const flight_milliseconds = 1500.0

// She keeps swinging until she gets here.
pub var goal = Stop.rest

// The game is already at the stop that she's flying to. `progress` is 1 once she has got there.
pub var came_from = Stop.rest
pub var progress = 1.0

pub live is_moving = @progress < 1.0 or play.stop != @goal
pub live last_scene = play.game.scene(@came_from)

// The street that she's leaving is that of its own time, with all of her changes in it.
tested claim @last_scene == street_at(play.game.timeline.plan, @came_from.time())

pub fn prefers_stillness() -> Bool { Window.matches_media("(prefers-reduced-motion: reduce)") }

pub fn swing_to(to: Stop) {
  // If the game has been played on elsewhere, she may have picked a height that it hasn't reached.
  was_behind = saves.resume_if_behind()
  if was_behind and to.reach() is some(reach) and not play.game.swing.has_reached(reach) { return }
  if to != @goal {
    reading.shut_thing()
    if not @is_moving { reading.show_freed([]) }
  }

  @goal = to
  fly()
}

// Ends any flight in mid-air, so that the next one takes off at once.
pub fn cut_short() { fly.stop() }

pub fn come_to_rest() {
  @goal = :rest
  @came_from = :rest
  @progress = 1.0
}

action fly() {
  skip if running

  // She leaves before the first frame, so that no other move can keep her here.
  if @is_moving { take_off() }
  var last_frame = await Window.next_frame()
  while @is_moving {
    if @progress >= 1.0 { take_off() }
    now = await Window.next_frame()
    step = if prefers_stillness() { 1.0 } else { (now - last_frame) / flight_milliseconds }
    last_frame = now
    @progress = min(@progress + step, 1.0)
    if @progress >= 1.0 { chimes.arrive(play.stop) }
  }

  play.look_for_surprises()
  saves.save()
}

fn take_off() {
  @came_from = play.stop
  play.advance(@goal)

  // With less motion she goes the whole way at once, so that no stop on the way is painted.
  if prefers_stillness() {
    while play.stop != @goal { play.advance(@goal) }
    @came_from = play.stop
  }

  @progress = 0.0
  saves.save()
}
