// The axle's path.
import ../rules/playback { Playback }
import ./colors
import ./highlights { paint_badge }
import ./pen { Pen }
import ./shapes { Point, axle_point, point }

// The clock is usually between two steps.
pub fn axle_now(playback: Playback) -> Point {
  (path, step) = (playback.ride.path, playback.step())
  (from, to) = (axle_point(path[step]), axle_point(path[min(step + 1, playback.last_step())]))
  along = playback.clock - playback.clock.floor()
  point(from.x + (to.x - from.x) * along, from.y + (to.y - from.y) * along)
}

pub fn paint_trace(pen: Pen, playback: Playback) {
  points = playback.ride.path[..playback.last_seen() + 1].map(axle_point)
  pen.line(points, colors.ink, 46.0)
  pen.line(points, colors.level, 22.0)
  for jolt in playback.seen_jolts() {
    // It's joined to the step before, so that even a jolt of one step makes a line.
    part = points[max(0, jolt.steps.first - 1)..min(jolt.steps.last + 1, points.size)]
    pen.line(part, colors.of_lurch(jolt.lurch), 30.0)
  }
}

pub fn number_peaks(pen: Pen, playback: Playback) {
  for at, jolt in playback.ride.jolts {
    if jolt.peak > playback.last_seen() { break }
    peak = axle_point(playback.ride.path[jolt.peak])
    away = if jolt.lurch == :bump { -135.0 } else { 135.0 }
    paint_badge(pen, at, jolt, point(peak.x, peak.y + away), 72.0)
  }
}
