// A road is a wheel unrolled. Wherever the axle has got to, the road lies as far below the level
// line as the radius that's under the axle then.
import ./rim { Rim }

// There's no way to make a road but from a wheel's rim.
pub data Road { template: Rim }

// The length of one repeat.
pub fn Road.period(self) -> Int { @template.lap() }

// How far the surface is below the level line, at any distance from the start line.
pub fn Road.depth_at(self, x: Int) -> Int {
  marks = @template.marks
  along = x.floor_mod(@period())
  step = marks.partition_point(mark => mark <= along) - 1
  (near, far) = (@template.radius(step), @template.radius(step + 1))
  near + (far - near) * (along - marks[step]) / (marks[step + 1] - marks[step])
}

pub proof fn the_road_repeats(road: Road, x: Int, later: Int) {
  require later == x + road.period()
  claim road.depth_at(later) == road.depth_at(x)

  prove later.floor_mod(road.period()) == x.floor_mod(road.period())
}

// With its axle on the level line, a road's own wheel just reaches it, at every step of every turn.
pub proof fn the_road_meets_its_wheel(road: Road, step: Int) {
  claim road.depth_at(road.template.distance(step)) == road.template.radius(step)
}

// Between two steps, the road has no spike or pit that its own wheel would have passed over.
pub proof fn the_road_is_smooth(road: Road, step: Int, x: Int) {
  require 0 <= step < 360 and road.template.marks[step] <= x < road.template.marks[step + 1]

  spec near = road.template.radius(step)
  spec far = road.template.radius(step + 1)
  claim min(near, far) <= road.depth_at(x) <= max(near, far)
}
