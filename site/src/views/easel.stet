// A canvas that's painted when it changes size, or when what it shows changes.
import browser
import ../paint/pen { Pen }

// A view passes its canvas to `watch`, and paints from a task that restarts on `resizes`.
pub helper easel() {
  var canvas: HTMLCanvasElement? = none
  pub var resizes = 0

  pub fn watch(element: HTMLCanvasElement) {
    @canvas = element
    ResizeObserver(_ => @resizes += 1).observe(element)
  }

  pub fn fresh_pen() -> Pen? { Pen.on(try @canvas) }
}
