// The large picture of the wheel that's being assembled.
import ../rules/wheel { Wheel }
import ./colors
import ./pen { Pen }
import ./shapes { around, point }
import ./wheels { paint_gap, paint_hub, paint_wedges }

// How many millimeters the canvas shows on each side of the axle.
const reach = 800.0
const dial_radius = 760.0

pub fn paint_bench(pen: Pen, wheel: Wheel) {
  middle = point(pen.width / 2.0, pen.height / 2.0)
  pen.at(middle, scale: middle.x / reach, () => {
    paint_dial(pen)
    paint_gap(pen, wheel)
    label_gap(pen, wheel)
    paint_wedges(pen, wheel.mounted(), 0.0, 84.0)
    paint_hub(pen)
  })
}

// The dial has a tick every five degrees, and an arrow at the edge that starts on the road.
fn paint_dial(pen: Pen) {
  for degree in 10..355 by 5 {
    length = if degree % 30 == 0 { 40.0 } else { 14.0 }
    tick = [around(F64(degree), dial_radius - length), around(F64(degree), dial_radius)]
    pen.line(tick, colors.faint, 6.0)
  }

  pen.polygon([point(0.0, 700.0), point(-42.0, 775.0), point(42.0, 775.0)], colors.brass)
}

fn label_gap(pen: Pen, wheel: Wheel) {
  middle = around(F64(wheel.degrees()) + F64(wheel.gap()) / 2.0, 350.0)
  if wheel.gap() >= 30 { pen.write("{wheel.gap()}°", middle, 72.0, colors.cream) }
}
