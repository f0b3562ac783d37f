import browser
import ../paint/close_up { close_up_height, close_up_width, paint_close_up }
import ../paint/pen { Pen }
import ../rules/street { Feature, Street }

// A still picture of one feature. It's painted once, when it appears.
pub view CloseUp(street: Street, feature: Feature) {
  <canvas
    class="close-up"
    width="{close_up_width}"
    height="{close_up_height}"
    aria-hidden="true"
    on.mount={
      context = element.get_context("2d") else return
      paint_close_up(Pen { context }, street, feature)
    }
  ></canvas>
}
