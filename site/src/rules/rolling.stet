// How any wheel rolls on any road. At each step it turns a degree, moves on by the radius that's
// under its axle, and settles until some part of its rim rests on the road.
import ./rim { Rim, each_step_moves_on }
import ./road { Road }
import ./wedge { full_turn }

const repeats_to_finish = 2
const half_turn = 180
const quarter_turn = 90
const sine_scale = 1_000_000

const sines: List<Int> = List.filled_by(full_turn, degree => {
  (F64(degree).to_radians().sin() * F64(sine_scale)).round().to_int_clamped()
})

// Where the axle is. `height` is above the level line, and `contact` is the degree of the rim that
// the wheel rests on, counted on through the turns as steps are.
pub data Pose { x: Int, height: Int, contact: Int }

pub fn finish_line(road: Road) -> Int {
  // The flag is where the road's own wheel ends its second turn.
  claim result == road.template.distance(720)

  repeats_to_finish * road.period()
}

// The axle's pose at each step from the start line to the finish.
pub fn trace_path(rim: Rim, road: Road) -> List<Pose> {
  claim every step, pose in result { pose == settle(rim, road, step) }
  claim result.size > 0 and result[result.size - 1].x >= finish_line(road)

  // A ride ends at the first step that reaches the flag, so nothing beyond that can lose it.
  claim every step in 0..result.size - 1 { result[step].x < finish_line(road) }
  claim terminates

  var path = List<Pose>()
  loop {
    decreases max(0, finish_line(road) - rim.distance(path.size))

    // The flag gets nearer at every step.
    proof each_step_moves_on(rim, path.size)
    pose = settle(rim, road, path.size)
    path.push(pose)
    if pose.x >= finish_line(road) { return path }
  }
}

pub fn settle(rim: Rim, road: Road, step: Int) -> Pose {
  claim result.x == rim.distance(step)

  // The degree that it rests on is counted in this turn, so a jolt's degrees stay together.
  claim step - 180 <= result.contact < step + 180

  // The wheel doesn't float, and no degree of its rim sinks into the road.
  claim result.height == touching_height(rim, road, step, result.contact)
  claim every degree in step - half_turn..step + half_turn {
    touching_height(rim, road, step, degree) <= result.height
  }

  var contact = step, height = touching_height(rim, road, step, step)
  for degree in step - half_turn..step + half_turn {
    needed = touching_height(rim, road, step, degree)
    if needed > height { (contact, height) = (degree, needed) }
  }

  Pose { x: rim.distance(step), height, contact }
}

// How high the axle is if this degree of the rim just touches the road.
pub fn touching_height(rim: Rim, road: Road, step: Int, degree: Int) -> Int {
  // The degree that's under the axle points straight down.
  claim if degree == step {
    result == rim.radius(step) - road.depth_at(rim.distance(step))
  }

  radius = rim.radius(degree)
  ahead = times_sine(radius, degree - step)
  below = times_sine(radius, degree - step + quarter_turn)
  below - road.depth_at(rim.distance(step) + ahead)
}

fn times_sine(length: Int, degrees: Int) -> Int {
  length * sines[degrees.floor_mod(full_turn)] / sine_scale
}
