// The whole picture of the cart on the road.
import ../rules/playback { Playback }
import ../rules/puzzle { Puzzle }
import ../rules/rolling { settle }
import ../rules/wheel { Wheel }
import ./camera { Camera }
import ./cargo { lantern_swing, paint_oranges }
import ./cart { paint_cart, paint_trestle }
import ./fireworks { paint_fireworks }
import ./highlights { paint_blame }
import ./pen { Pen }
import ./roadway { paint_band, paint_finish, paint_road }
import ./scenery { paint_scenery }
import ./shapes { Point, axle_point, origin, point }
import ./trace { axle_now, number_peaks, paint_trace }
import ./tracks { paint_chalk, paint_tracks }
import ./wheels { paint_gap, paint_hub, paint_letters, paint_wedges }

pub data Scene {
  puzzle: Puzzle,
  wheel: Wheel,
  playback: Playback?,
  outdated: Playback?,
  shows_chalk: Bool,
}

pub fn Scene.paint(self, pen: Pen) {
  axle = @axle()
  camera = Camera(pen.width, pen.height, @puzzle.road, axle.x)
  corner = point(-camera.left * camera.scale, -camera.top * camera.scale)
  pen.at(corner, scale: camera.scale, () => {
    paint_scenery(pen, camera)
    if @playback is some(playback) { paint_fireworks(pen, camera, playback) }
    @paint_course(pen, camera)
    paint_oranges(pen, axle, @puzzle.road, @playback)
    pen.at(axle, () => @paint_vehicle(pen))
    if @shows_chalk { paint_chalk(pen, @wheel) }
    if @playback is some(playback) {
      paint_trace(pen, playback)
      number_peaks(pen, @wheel, playback)
    }

    pen.at(axle, () => {
      paint_letters(pen, @wheel.mounted(), @turned(), 105.0)
      paint_hub(pen)
    })
  })
}

fn Scene.axle(self) -> Point {
  if @playback is some(playback) { return axle_now(playback) }
  @wheel.rim().map(rim => axle_point(settle(rim, @puzzle.road, 0))) else origin
}

fn Scene.paint_course(self, pen: Pen, camera: Camera) {
  paint_finish(pen, @puzzle.road)
  if @wheel.gap() > 0 {
    paint_trestle(pen)
    paint_gap(pen, @wheel)
  }

  paint_road(pen, @puzzle.road, camera)
  paint_tracks(pen, @wheel)
  paint_band(pen, @puzzle.band, camera)
  if @outdated is some(outdated) { pen.faded(0.3, () => paint_trace(pen, outdated)) }
}

// At step 0 it's the middle of degree 0 that points down, and not its edge.
fn Scene.turned(self) -> F64 {
  0.5 + (@playback.map(shown => min(shown.clock, F64(shown.last_step()))) else 0.0)
}

fn Scene.paint_vehicle(self, pen: Pen) {
  paint_cart(pen, @playback.map(lantern_swing) else 0.0)
  paint_wedges(pen, @wheel.mounted(), @turned())
  if @playback is some(playback) { paint_blame(pen, @wheel.mounted(), playback, @turned()) }
}
