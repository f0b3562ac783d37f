import browser
import ../paint/close_up { Subject, close_up_height, close_up_width, paint_close_up }
import ../paint/pen { Pen }
import ../rules/street { Street }

// A still picture of one part of the street. It's painted when it appears, and again if the browser
// restarts its graphics, which wipes it.
pub view CloseUp(street: Street, subject: Subject) {
  <canvas
    class="close-up"
    width="{close_up_width}"
    height="{close_up_height}"
    aria-hidden="true"
    on.mount={
      context = element.get_context("2d") else return
      paint_close_up(Pen { context }, street, subject)
      element.on_contextrestored(_ => paint_close_up(Pen { context }, street, subject))
    }
  ></canvas>
}
