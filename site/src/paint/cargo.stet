// The cart's oranges, which spill at each jolt. They're placed by the clock alone, so a replay can
// run backward too.
import ../rules/playback { Playback, steps_per_second }
import ../rules/ride { Ride }
import ../rules/road { Road }
import ../rules/wedge { millimeter }
import ./cart { deck }
import ./colors
import ./pen { Pen }
import ./shapes { Point, axle_point, point, scatter, to_mm }

const radius = 50.0
const steps_between_spills = 45
const gravity = 7000.0

// The pyramid's places, from the top down, which is the order that they empty in.
const pyramid: List<Point> = [0, 1, 2].flat_map(row => {
  List.filled_by(row + 4, at => {
    point(F64(2 * at - row - 3) * radius, deck - radius - F64(2 - row) * radius * 1.73)
  })
})

pub fn paint_oranges(pen: Pen, axle: Point, road: Road, playback: Playback?) {
  spills = playback.map(shown => spill_steps(shown.ride)) else []
  for at, seat in pyramid {
    if playback is some(shown) and spills.get(at) is some(step) and F64(step) < shown.clock {
      launch = axle_point(shown.ride.path[step]).plus(seat)
      paint_orange(pen, flight(launch, at, (shown.clock - F64(step)) / steps_per_second, road))
    } else {
      paint_orange(pen, axle.plus(seat))
    }
  }
}

fn spill_steps(ride: Ride) -> List<Int> {
  var steps = List<Int>()
  for jolt in ride.jolts {
    for step in jolt.steps.first..=jolt.steps.last by steps_between_spills { steps.push(step) }
  }

  steps
}

// Where an orange is after so many seconds. It stays where it lands.
fn flight(launch: Point, orange: Int, seconds: F64, road: Road) -> Point {
  (forward, upward) = (300.0 - 1100.0 * scatter(orange, 5), 1200.0 + 1100.0 * scatter(orange, 6))
  var time = 0.0
  loop {
    time = min(time + 0.02, seconds)
    (x, y) = (launch.x + forward * time, launch.y - upward * time + gravity * time * time / 2.0)
    floor = to_mm(road.depth_at(x.to_int_clamped() * millimeter)) - radius
    if y >= floor or time >= seconds { return point(x, min(y, floor)) }
  }
}

fn paint_orange(pen: Pen, center: Point) {
  pen.disc(center, radius, colors.orange)
  pen.edge("#a8480f", 8.0)
  pen.disc(center.plus(point(14.0, -26.0)), 10.0, "#3f7d3a")
}

// Each rise or fall of the axle gives the lanterns a push, and its swing then dies away.
pub fn lantern_swing(playback: Playback) -> F64 {
  path = playback.ride.path
  var degrees = 0.0
  for step in 1..=playback.step() {
    age = (playback.clock - F64(step)) / steps_per_second
    push = to_mm(path[step].height - path[step - 1].height)
    degrees += 0.4 * push * (9.0 * age).sin() * (-1.8 * age).exp()
  }

  degrees.clamp(-60.0, 60.0)
}
