// The geometry of the pictures. Lengths are in millimeters, and y runs down the screen.
import ../rules/rolling { Pose }
import ../rules/wedge { Wedge, millimeter }

pub data Point { x: F64, y: F64 }

pub const origin = Point { x: 0.0, y: 0.0 }

pub fn point(x: F64, y: F64) -> Point { Point { x, y } }
pub fn Point.plus(self, other: Point) -> Point { point(@x + other.x, @y + other.y) }
pub fn Point.distance_to(self, other: Point) -> F64 { (@x - other.x).hypot(@y - other.y) }
pub fn to_mm(length: Int) -> F64 { F64(length) / F64(millimeter) }
pub fn axle_point(pose: Pose) -> Point { point(to_mm(pose.x), -to_mm(pose.height)) }

// A number from 0 to 1 that looks random, but is the same in every frame.
pub fn scatter(number: Int, salt: Int) -> F64 {
  ((F64(number) * 12.9898 + F64(salt) * 78.233).sin() * 43758.5453).floor_mod(1.0)
}

// Angles begin straight down and run toward the front of the cart, which is the order in which a
// rim meets the road.
pub fn around(degrees: F64, radius: F64) -> Point {
  angle = degrees.to_radians()
  point(radius * angle.sin(), radius * angle.cos())
}

// A wedge's radii are measured in the middles of degrees, so this continues its curve for the half
// degree to each edge.
pub fn edge_radii(wedge: Wedge) -> (F64, F64) {
  (radii, last) = (wedge.radii, wedge.span() - 1)
  (beyond(radii[0], radii[min(1, last)]), beyond(radii[last], radii[max(0, last - 1)]))
}

fn beyond(outer: Int, inner: Int) -> F64 { to_mm(outer + (outer - inner) / 2) }

// The curved side of a wedge whose first edge is at this angle.
pub fn rim_points(wedge: Wedge, start: F64) -> List<Point> {
  (first, last) = edge_radii(wedge)
  var points: List<Point> = [around(start, first)]
  for degree, radius in wedge.radii {
    points.push(around(start + F64(degree) + 0.5, to_mm(radius)))
  }

  points.push(around(start + F64(wedge.span()), last))
  points
}

pub fn wedge_outline(wedge: Wedge, start: F64) -> List<Point> {
  var points = rim_points(wedge, start)
  points.push(origin)
  points
}
