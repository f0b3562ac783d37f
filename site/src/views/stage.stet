// The canvas, and the pins that stand over it at the back of a swing.
import ../paint/pen { Pen, height, width }
import ../paint/picture { Pose, paint_picture, pose_between }
import ../paint/secrets { paint_secret }
import ../rules/plan { Chance, chances_at }
import ../rules/street { Street }
import ../rules/world { Secret }
import ../state/flight
import ../state/play
import ../state/reading
import ./canvas { Canvas }
import ./clues { pin_of }
import ./words { title_of }

// All that can differ from one frame of the picture to the next.
data Frame { pose: Pose, far_street: Street, secrets: List<Secret>, seconds: F64 }

fn frame_at(milliseconds: F64) -> Frame {
  pose = pose_between(flight.came_from, play.stop, flight.progress)
  Frame {
    pose,
    far_street: if pose.near == play.stop { play.scene } else { flight.last_scene },
    secrets: play.secrets,
    // With less motion the weather stands still, so most frames are the same and aren't painted.
    seconds: if flight.prefers_stillness() { 0.0 } else { milliseconds / 1000.0 },
  }
}

fn paint_frame(pen: Pen, frame: Frame) {
  paint_picture(pen, frame.pose, play.today, frame.far_street, frame.seconds)
  for secret in frame.secrets { paint_secret(pen, play.scene, secret) }
}

pub view Stage() {
  var frame: Frame? = none

  task animate {
    loop { @frame = frame_at(await Window.next_frame()) }
  }

  <div class="stage">
    <Canvas
      id="street"
      class="street"
      width="{width}"
      height="{height}"
      role="img"
      aria-label="Linnet Street from the swing. {title_of(play.stop)}."
      content={@frame}
      on.paint={if @frame is some(frame) { paint_frame(value, frame) }}
    />
    if not flight.is_moving and play.stop is :back(reach) {
      for i, chance in chances_at(reach) key chance { <PinButton chance={chance} number={i + 1}/> }
    }
  </div>
}

view PinButton(chance: Chance, number: Int) {
  live pin = pin_of(chance)

  <button
    class="plain pin"
    class.above={@pin.is_above}
    class.altered={play.plan.act(chance) is not none}
    style.left="{100.0 * @pin.x / width}%"
    style.top="{100.0 * @pin.y / height}%"
    aria-label="Look at {number}: {chance.thing}"
    aria-pressed={reading.open_thing == chance}
    on.click={reading.open_and_scroll_to(chance)}
  >
    {number}
  </button>
}
