// A canvas that's painted when its size, the screen's density or what it shows changes.
import browser
import ../paint/pen { Pen }

// A view passes its canvas to `watch`, and paints from a task that restarts on `resizes`.
pub helper easel() {
  var canvas: HTMLCanvasElement? = none
  pub var resizes = 0

  task watch_density {
    loop {
      _ = await window.match_media("(resolution: {window.device_pixel_ratio}dppx)").next_change()
      @resizes += 1
    }
  }

  pub fn watch(element: HTMLCanvasElement) {
    @canvas = element
    ResizeObserver(_ => @resizes += 1).observe(element)
  }

  pub fn fresh_pen() -> Pen? { Pen.on(try @canvas) }
}
