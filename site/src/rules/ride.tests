import ./cut { Curve, cut }
import ./routes { route }
import ./samples { circle, millimeters, rim_of, slots_of, square }

// A round wheel, apart from degrees 100 to 159, on a flat road.
fn ride_with(flaw: Curve) -> Ride {
  wedges = [cut(100, 500, 500, :spiral), cut(60, 500, 500, flaw), cut(200, 500, 500, :spiral)]
  roll(rim_of(wedges), Road { template: circle(500) }, 20_000)
}

test "a wheel that isn't the road's own wins if it stays in the band" {
  expect ride_with(:bulge(19)).is_win()
  expect not ride_with(:bulge(21)).is_win()
}

test "a bulge is blamed for one bump in each turn" {
  ride = ride_with(:bulge(80))
  expect ride.jolts.map(jolt => jolt.lurch) == [:bump, :bump]
  expect millimeters(ride.worst_height()).is_near(80.0, 0.1)
  for turn, jolt in ride.jolts {
    expect jolt.rim.size == 1
    expect 100 <= jolt.rim[0].first - 360 * turn <= 129 < jolt.rim[0].last - 360 * turn <= 159
  }
}

test "a hollow is blamed for a drop, and not the corners that the wheel rests on" {
  ride = ride_with(:hollow(120))
  jolt = ride.jolts[0]
  expect jolt.lurch == :drop

  // The wheel tips over a corner, and is 20 mm down after acos(480 / 500), which is 16.3°.
  expect jolt.rim.map(part => (part.first, part.last)) == [(99 + 17, 160 - 17)]

  // It's lowest 29° past the hollow's first radius, which is 496.9 mm, at 500 - 496.9 cos 29°.
  expect millimeters(ride.path[jolt.peak].height).is_near(-65.4, 0.1)
}

test "the step that reaches the flag counts, and a jolt beyond it doesn't" {
  // This square is a little too big, so it gets more out of step at every arch.
  rim = rim_of(List.filled(4, cut(90, 604, 604, :straight)))
  road = Road { template: square() }
  expect rim.distance(716) < 2 * road.period() <= rim.distance(717)
  expect roll(rim, road, 40_000).jolts.map(jolt => jolt.steps.first) == [717]
  expect settle(rim, road, 718).height > 40_300
  expect roll(rim, road, 40_300).is_win()
}

fn ride_on(number: Int, wheel: Str) -> Ride {
  puzzle = route(number).puzzle
  rim = puzzle.wheel(slots_of(wheel)).rim() else panic("the wheel is whole")
  roll(rim, puzzle.road, puzzle.band)
}

fn starts(jolts: [Jolt]) -> List<Int> { jolts.map(jolt => jolt.steps.first) }

test "a jolt that begins at 359° is listed, and one that begins at 360° isn't" {
  expect starts(ride_on(9, "D B I E' F C").listed_jolts()) == [0, 18, 39, 359]
  ride = ride_on(9, "B D' C H I' E'")
  expect starts(ride.jolts) == [0, 37, 52, 156, 348, 360, 463, 488]
  expect starts(ride.listed_jolts()) == [0, 37, 52, 156, 348]
}

test "a listed jolt that runs on past 360° keeps all of its size" {
  heights = List.filled_by(400, step => if step < 350 { 0 } else if step < 380 { 30 } else { 80 })
  path = heights.map(height => Pose { x: 0, height, contact: 0 })
  ride = Ride { jolts: find_jolts(path, 20), path }
  expect ride.listed_jolts().map(jolt => (jolt.steps.first, jolt.steps.last)) == [(350, 399)]
  expect ride.worst_listed_height() == 80
}

test "the worst listed height may be a drop's, and leaves out a later jolt that's larger" {
  ride = ride_on(2, "D B A' C")
  expect (ride.worst_listed_height(), ride.worst_height()) == (111_716, 158_218)
}

test "a wheel whose jolts all come in its second turn has none listed, and still loses" {
  ride = ride_on(49, "F' I' E' B' J' A D H")
  expect starts(ride.jolts) == [489, 614, 714] and not ride.is_win()
  expect ride.listed_jolts().is_empty() and ride.worst_listed_height() is none
}
