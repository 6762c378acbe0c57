// The fairground behind the road. It's kept dark at the axle's height, so that the trace stands
// out.
import browser
import math { pi }
import ./camera { Camera, ground }
import ./colors
import ./pen { Pen }
import ./shapes { Point, around, origin, point, scatter }

const far_shade = "#4a2c66"
const near_shade = "#2a1c4a"
const horizon = -330.0

pub fn paint_scenery(pen: Pen, camera: Camera) {
  paint_sky(pen, camera)
  pen.at(point(4500.0, -880.0), () => paint_ferris_wheel(pen))
  paint_hills(pen, camera)
  for number in camera.in_view(820.0) {
    place = point((F64(number) + 0.4 * scatter(number, 1)) * 820.0, horizon + 10.0)
    pen.at(place, scale: 0.65 + 0.5 * scatter(number, 2), () => paint_tent(pen))
  }

  pen.box(camera.left, horizon, camera.right, ground, near_shade)
  for number in camera.in_view(1700.0) { paint_bunting(pen, F64(number) * 1700.0, camera.top) }
}

fn paint_sky(pen: Pen, camera: Camera) {
  dusk = pen.context.create_linear_gradient(0, camera.top, 0, horizon)
  dusk.add_color_stop(0, "#231a52")
  dusk.add_color_stop(0.55, "#6b3579")
  dusk.add_color_stop(1, "#ee8a6c")
  pen.context.fill_style = dusk
  pen.context.fill_rect(camera.left, camera.top, camera.right - camera.left, ground - camera.top)
  for number in camera.in_view(170.0) {
    star = point(F64(number) * 170.0, camera.top + 700.0 * scatter(number, 3))
    pen.disc(star, 4.0 + 6.0 * scatter(number, 4), colors.faint)
  }
}

fn paint_hills(pen: Pen, camera: Camera) {
  var outline = camera.in_view(120.0).map(number => {
    x = F64(number) * 120.0
    point(x, horizon - 150.0 + 70.0 * (x / 900.0).sin() + 35.0 * (x / 370.0).cos())
  })

  outline.extend([point(camera.right, 0.0), point(camera.left, 0.0)])
  pen.polygon(outline, far_shade)
}

fn paint_ferris_wheel(pen: Pen) {
  pen.line([point(-220.0, 560.0), origin, point(220.0, 560.0)], far_shade, 26.0)
  for degrees in 0..360 by 30 {
    (seat, next) = (around(F64(degrees), 400.0), around(F64(degrees + 30), 400.0))
    pen.line([origin, seat, next], far_shade, 13.0)
  }

  for degrees in 0..360 by 30 { pen.disc(around(F64(degrees), 400.0), 20.0, "#ffd98acc") }
}

fn paint_tent(pen: Pen) {
  pen.box(-230.0, -150.0, 230.0, 0.0, near_shade)
  pen.polygon([point(-290.0, -140.0), point(0.0, -340.0), point(290.0, -140.0)], near_shade)
  pen.polygon([point(0.0, -330.0), point(0.0, -440.0), point(85.0, -405.0)], near_shade)
  pen.polygon([point(-45.0, 0.0), point(0.0, -125.0), point(45.0, 0.0)], "#ffb65e99")
}

fn paint_bunting(pen: Pen, left: F64, top: F64) {
  cord = List.filled_by(13, at => on_cord(left, top, F64(at)))
  pen.line(cord, colors.faint, 6.0)
  for at in 0..12 {
    (from, to) = (on_cord(left, top, F64(at) + 0.15), on_cord(left, top, F64(at) + 0.85))
    tip = point((from.x + to.x) / 2.0, (from.y + to.y) / 2.0 + 105.0)
    pen.faded(0.7, () => pen.polygon([from, to, tip], colors.of_wedge(at % 7)))
  }
}

fn on_cord(left: F64, top: F64, flags: F64) -> Point {
  point(left + 1700.0 * flags / 12.0, top + 130.0 * (pi * flags / 12.0).sin())
}
