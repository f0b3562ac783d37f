// The canvas, and the pins that stand over it at the back of a swing.
import browser
import ../paint/pen { Pen, height, width }
import ../paint/picture { Pose, paint_picture, pose_between }
import ../paint/secrets { paint_secret }
import ../rules/plan { Chance, chances_at }
import ../rules/street { Street }
import ../rules/world { Secret }
import ../state/flight
import ../state/play
import ../state/reading
import ./clues { pin_of }
import ./words { title_of }

// This goes up when the browser restarts its graphics, which wipes the canvas.
var wipes = 0

pub view Stage() {
  <div class="stage">
    <canvas
      id="street"
      width="1600"
      height="1000"
      role="img"
      aria-label="Linnet Street from the swing. {title_of(play.stop)}."
      on.mount={await animate(element)}
    ></canvas>
    if not flight.is_moving and play.stop is :back(reach) {
      for i, chance in chances_at(reach) key chance { <PinButton chance={chance} number={i + 1}/> }
    }
  </div>
}

view PinButton(chance: Chance, number: Int) {
  live pin = pin_of(chance)

  <button
    class="plain pin"
    class.above={@pin.is_above}
    class.altered={play.plan.act(chance) is not none}
    style.left="{100.0 * @pin.x / width}%"
    style.top="{100.0 * @pin.y / height}%"
    aria-label="Look at {number}: {chance.thing}"
    aria-pressed={reading.open_thing == chance}
    on.click={reading.open_and_scroll_to(chance)}
  >
    {number}
  </button>
}

fn animate(canvas: HTMLCanvasElement) {
  pen = Pen { context: canvas.get_context("2d") else return }
  canvas.on_contextrestored(_ => @wipes += 1)
  var painted: (Pose, Street, List<Secret>, F64, Int)? = none
  loop {
    now = await Window.next_frame()
    seconds = if flight.prefers_stillness() { 0.0 } else { now / 1000.0 }
    pose = pose_between(flight.came_from, play.stop, flight.progress)
    far_street = if pose.near == play.stop { play.scene } else { flight.last_scene }

    // For someone who prefers less motion, most frames are the same as the one before.
    frame = (pose, far_street, play.secrets, seconds, @wipes)
    if painted == frame { continue }
    paint_picture(pen, pose, play.today, far_street, seconds)
    for secret in play.secrets { paint_secret(pen, play.scene, secret) }
    painted = frame
  }
}
