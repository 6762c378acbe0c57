// The whole picture of the cart on the road.
import ../rules/puzzle { Puzzle }
import ../rules/rolling { Pose, settle }
import ../rules/wheel { Wheel }
import ./camera { Camera }
import ./cart { paint_cart, paint_trestle }
import ./pen { Pen }
import ./roadway { paint_band, paint_finish, paint_road, paint_tracks }
import ./scenery { paint_scenery }
import ./shapes { axle_point, origin, point }
import ./wheels { paint_gap, paint_hub, paint_wedges }

pub fn paint_street(pen: Pen, puzzle: Puzzle, wheel: Wheel) {
  axle = wheel.rim().map(rim => axle_point(settle(rim, puzzle.road, 0))) else origin
  camera = Camera(pen.width, pen.height, puzzle.road, axle.x)
  pen.at(
    point(-camera.left * camera.scale, -camera.top * camera.scale),
    scale: camera.scale,
    () => {
      paint_scenery(pen, camera)
      paint_finish(pen, puzzle.road)
      if wheel.gap() > 0 {
        paint_trestle(pen)
        paint_gap(pen, wheel)
      }

      paint_road(pen, puzzle.road, camera)
      paint_tracks(pen, wheel)
      paint_band(pen, puzzle.band, camera)
      pen.at(axle, () => {
        paint_cart(pen, 0.0)
        paint_wedges(pen, wheel.mounted(), 0.5, 105.0)
        paint_hub(pen)
      })
    },
  )
}
