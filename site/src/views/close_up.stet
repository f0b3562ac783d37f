import ../paint/close_up { Subject, close_up_height, close_up_width, paint_close_up }
import ../rules/street { Street }
import ./canvas { Canvas }

// A still picture of one part of the street.
pub view CloseUp(street: Street, subject: Subject) {
  <Canvas
    class="close-up"
    width="{close_up_width}"
    height="{close_up_height}"
    aria-hidden="true"
    content={(copy street, subject)}
    on.paint={paint_close_up(value, street, subject)}
  />
}
