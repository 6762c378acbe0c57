import ./samples { circle, millimeters, square }

test "a square wheel stays within a fifth of a millimeter of level on its own road" {
  path = trace_path(square(), Road { template: square() })
  expect path.size == 721
  expect path.all(pose => pose.height.abs() <= 200)
}

test "on a flat road, a square wheel rocks on its corners" {
  path = trace_path(square(), Road { template: circle(500) })
  expect millimeters(path[0].height).is_near(595.0 - 500.0, 0.5)

  // After 30° it's still on the first corner, and 595 cos 30° is 515.
  expect millimeters(path[30].height).is_near(515.0 - 500.0, 0.5)
  expect (path[30].contact, path[60].contact) == (0, 89)
}

test "a round wheel bridges the notch between two arches" {
  road = Road { template: square() }
  path = trace_path(circle(500), road)

  // On top of an arch it's 500 - 424 too high. The notch is 600 deep, but it can't get down there.
  heights = path.map(pose => pose.height)
  expect millimeters(heights.max() else 0).is_near(75.7, 0.2)
  expect heights.all(height => height > -20_000)
}

test "a small wheel rides low, and takes more turns to finish" {
  path = trace_path(circle(250), Road { template: circle(500) })
  expect path.all(pose => pose.height == -250_000)

  // That's four turns, and a step more since each stride is rounded down.
  expect path.size - 1 == 4 * 360 + 1
}
