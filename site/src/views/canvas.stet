// The one way that the page puts a picture on a canvas and keeps it there.
import browser
import ../paint/pen { Pen }

// `on.paint` has to cover the whole canvas. It's called when the canvas appears, whenever `content`
// changes, and when the browser has restarted its graphics, which wipes it.
pub view Canvas<T: Equal + Copy + Owned>(content: T, on.paint: Pen, ...canvas) {
  var pen: Pen? = none

  task paint {
    run while @pen is some(pen)
    restart on content

    on.paint(pen)
  }

  <canvas
    ...
    on.mount={
      @pen = Pen { context: element.get_context("2d") else return }
      element.on_contextrestored(_ => paint.restart())
    }
  ></canvas>
}
