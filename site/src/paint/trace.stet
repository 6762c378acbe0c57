// The axle's path.
import ../rules/playback { Playback }
import ../rules/wheel { Wheel }
import ./colors
import ./highlights { paint_badge }
import ./pen { Pen }
import ./shapes { Point, axle_point, point, to_mm }
import ./spacing { Disc }

// The clock is usually between two steps.
pub fn axle_now(playback: Playback) -> Point {
  (path, step) = (playback.ride.path, playback.step())
  (from, to) = (axle_point(path[step]), axle_point(path[min(step + 1, playback.last_step())]))
  along = playback.clock - playback.clock.floor()
  point(from.x + (to.x - from.x) * along, from.y + (to.y - from.y) * along)
}

pub fn paint_trace(pen: Pen, playback: Playback) {
  points = playback.ride.path[..playback.last_seen() + 1].map(axle_point)
  pen.line(points, colors.ink, 46.0)
  pen.line(points, colors.level, 22.0)
  for jolt in playback.seen_jolts() {
    // It's joined to the step before, so that even a jolt of one step makes a line.
    part = points[max(0, jolt.steps.first - 1)..min(jolt.steps.last + 1, points.size)]
    pen.line(part, colors.of_lurch(jolt.lurch), 30.0)
  }
}

pub fn number_peaks(pen: Pen, wheel: Wheel, playback: Playback) {
  for at, badge in numbers_on_street(wheel, playback) {
    paint_badge(pen, at, playback.ride.jolts[at], badge)
  }
}

// A listed jolt's number goes by its peak, or just after it if an earlier one is there. While the
// cart's wheel is in the way, it rises above that.
pub fn numbers_on_street(wheel: Wheel, playback: Playback) -> List<Disc> {
  var badges = List<Disc>()
  for jolt in playback.ride.listed_jolts() {
    if jolt.peak > playback.last_seen() { break }
    peak = axle_point(playback.ride.path[jolt.peak])
    away = if jolt.lurch == :bump { -135.0 } else { 135.0 }
    badge = Disc { center: point(peak.x, peak.y + away), radius: 72.0 }
    badges.push(badge.slid(point(5.0, 0.0), badges))
  }

  swept = Disc { center: axle_now(playback), radius: to_mm(wheel.radii().max() else 0) }
  var taken = badges.filter(badge => badge.is_clear_of([swept])) + [swept]
  for edit badge in badges {
    if badge.is_clear_of([swept]) { continue }
    badge = badge.slid(point(0.0, -5.0), taken)
    taken.push(badge)
  }

  badges
}
