import ./cut { cut }
import ./samples { circle, millimeters, rim_of, square }

test "a square wheel stays within a fifth of a millimeter of level on its own road" {
  path = trace_path(square(), Road { template: square() })
  expect path.size == 721
  expect path.all(pose => pose.height.abs() <= 200)
}

test "on a flat road, a square wheel rocks on its corners" {
  path = trace_path(square(), Road { template: circle(500) })
  expect millimeters(path[0].height).is_near(595.0 - 500.0, 0.5)

  // After 30° it's still on the first corner, and 595 cos 30° is 515.
  expect millimeters(path[30].height).is_near(515.0 - 500.0, 0.5)
  expect (path[30].contact, path[60].contact) == (0, 89)
}

test "a round wheel bridges the notch between two arches" {
  road = Road { template: square() }
  path = trace_path(circle(500), road)

  // On top of an arch it's 500 - 424 too high. The notch is 600 deep, but it can't get down there.
  heights = path.map(pose => pose.height)
  expect millimeters(heights.max() else 0).is_near(75.7, 0.2)
  expect heights.all(height => height > -20_000)
}

test "a small wheel rides low, and takes more turns to finish" {
  path = trace_path(circle(250), Road { template: circle(500) })
  expect path.all(pose => pose.height == -250_000)

  // That's four turns, and a step more since each stride is rounded down.
  expect path.size - 1 == 4 * 360 + 1
}

type Edge = Int where 260 <= it <= 660
type Width = Int where 20 <= it <= 160

// Three different wedges, which make a wheel that has no symmetry to hide a wrong sign.
data Lopsided { edges: [Edge; 3], spans: [Width; 2] }

fn Lopsided.rim(self) -> Rim {
  rim_of([
    cut(@spans[0], @edges[0], @edges[1], :fin(60)),
    cut(@spans[1], @edges[1], @edges[2], :hollow(60)),
    cut(360 - @spans[0] - @spans[1], @edges[2], @edges[0], :spiral),
  ])
}

// This uses floats, and neither the table of sines nor `depth_at`.
fn plain_height(rim: Rim, road: Road, step: Int) -> F64 {
  heights = List.filled_by(360, degree => {
    (radius, angle) = (F64(rim.radii[degree]), F64(degree - step).to_radians())
    radius * angle.cos() - plain_depth(road, F64(rim.distance(step)) + radius * angle.sin())
  })

  heights.max() else panic("a rim has degrees")
}

fn plain_depth(road: Road, x: F64) -> F64 {
  (marks, radii) = (road.template.marks, road.template.radii)
  along = x.floor_mod(F64(marks[360]))
  var step = 0
  while F64(marks[step + 1]) < along { step += 1 }

  share = (along - F64(marks[step])) / F64(marks[step + 1] - marks[step])
  (1.0 - share) * F64(radii[step]) + share * F64(radii[(step + 1) % 360])
}

test "any wheel rests within 0.01 mm of a plain model" (
  wheel: Lopsided,
  template: Lopsided,
  step: u16,
) {
  (rim, road) = (wheel.rim(), Road { template: template.rim() })
  expect F64(settle(rim, road, step).height).is_near(plain_height(rim, road, step), 10.0)
}
