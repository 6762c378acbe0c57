// The player's wheel, unrolled along the road.
import ../rules/rim { half_stride }
import ../rules/wheel { Wheel }
import ../words { letter }
import ./colors
import ./pen { Pen }
import ./shapes { Point, point, to_mm }

// The stretch that a wedge will roll over, and the surface that it would need there to ride level.
data Track { id: Size, left: F64, right: F64, surface: List<Point> }

fn tracks(wheel: Wheel) -> List<Track> {
  first_radius = wheel.radii().first() else return []
  var all = List<Track>(), x = -half_stride(first_radius)
  for mounted in wheel.mounted() {
    left = to_mm(x)
    var surface = List<Point>()
    for radius in mounted.wedge.radii {
      surface.push(point(to_mm(x + half_stride(radius)), to_mm(radius)))
      x += 2 * half_stride(radius)
    }

    all.push(Track { id: mounted.id, left, right: to_mm(x), surface })
  }

  all
}

pub fn paint_tracks(pen: Pen, wheel: Wheel) {
  for track in tracks(wheel) {
    pen.line([point(track.right, 740.0), point(track.right, 260.0)], colors.faint, 7.0, dash: 24.0)
    pen.box(track.left + 5.0, 740.0, track.right - 5.0, 860.0, colors.of_wedge(track.id))
    pen.write(letter(track.id), point((track.left + track.right) / 2.0, 800.0), 96.0, colors.ink)
  }
}

pub fn paint_chalk(pen: Pen, wheel: Wheel) {
  for track in tracks(wheel) {
    pen.line(track.surface, colors.ink, 46.0)
    pen.line(track.surface, colors.of_wedge(track.id), 26.0)
  }
}
