// Lights up the stretches of rim that are to blame, and numbers the jolts.
import ../rules/blame { Share, shares }
import ../rules/jolts { Jolt }
import ../rules/playback { Playback }
import ../rules/wheel { Mounted }
import ./colors
import ./pen { Pen }
import ./shapes { Point, rim_points }
import ./spacing { Disc }

// Each layer is painted for all the jolts before the next, so that overlapping stretches merge.
pub fn paint_blame(pen: Pen, wedges: [Mounted], playback: Playback, turned: F64) {
  pieces = playback.lit_jolts().flat_map(jolt => {
    lit = jolt.rim.flat_map(part => shares(wedges, part))
    lit.map(share => (points_of(share, turned), colors.of_lurch(jolt.lurch)))
  })

  for (points, color) in pieces { pen.faded(0.2, () => pen.line(points, color, 110.0)) }
  for (points, _) in pieces { pen.line(points, colors.ink, 54.0) }
  for (points, color) in pieces { pen.line(points, color, 38.0) }
}

// Degree 0 is point 1. Taking a point more on each side makes even one degree a line.
fn points_of(share: Share, turned: F64) -> List<Point> {
  points = rim_points(share.mounted.wedge, F64(share.mounted.start) - turned)
  points[share.degrees.first..share.degrees.last + 3]
}

pub fn paint_badge(pen: Pen, at: Int, jolt: Jolt, badge: Disc) {
  Disc { center, radius } = badge
  pen.disc(center, radius, colors.of_lurch(jolt.lurch))
  pen.edge(colors.ink, 10.0)
  pen.write("{at + 1}", center, radius * 1.25, colors.ink)
}
