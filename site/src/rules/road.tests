import ./cut { cut }
import ./samples { circle, millimeters, rim_of, square }

test "a round wheel's road is flat, and as long as its circumference" {
  road = Road { template: circle(500) }
  expect millimeters(road.period()).is_near(3141.6, 0.5)
  expect road.depth_at(each(-1, 0, 1_234_567, 99_000_000)) == 500_000
}

test "a square wheel's road is a row of catenaries" {
  road = Road { template: square() }
  apothem = 600.0 / 2.0.sqrt()
  arch = 2.0 * apothem * 1.0.asinh()
  expect millimeters(road.period()).is_near(4.0 * arch, 0.5)

  // The start line is half a degree past the corner, which is 5.2 mm.
  for x in 0..=730 by 10 {
    depth = apothem * ((F64(x) + 5.2 - arch / 2.0) / apothem).cosh()
    expect millimeters(road.depth_at(x * 1000)).is_near(depth, 0.2)
  }
}

test "a spiral's road is a straight ramp" {
  road = Road { template: rim_of([cut(180, 400, 600, :spiral), cut(180, 600, 400, :spiral)]) }

  // Its slope is ln 1.5 / π.
  for x in 0..=1400 by 100 {
    fall = road.depth_at((x + 100) * 1000) - road.depth_at(x * 1000)
    expect millimeters(fall).is_near(12.91, 0.02)
  }
}
