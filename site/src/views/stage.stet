// The canvas, which is painted afresh on every frame.
import browser
import ../paint/pen { Pen }
import ../paint/picture { paint_picture, pose_between }
import ../play
import ./words { title_of }

pub view Stage() {
  <div class="stage">
    <canvas
      id="street"
      width="1600"
      height="1000"
      role="img"
      aria-label="Linnet Street from the swing. {title_of(play.stop)}."
      on.mount={await animate(element)}
    ></canvas>
  </div>
}

fn animate(canvas: HTMLCanvasElement) {
  pen = Pen { context: canvas.get_context("2d") else return }
  loop {
    now = await Window.next_frame()
    seconds = if play.prefers_stillness() { 0.0 } else { now / 1000.0 }
    pose = pose_between(play.came_from, play.stop, play.progress)
    far_street = if pose.near == play.stop { play.scene } else { play.last_scene }
    paint_picture(pen, pose, play.today, far_street, seconds)
  }
}
