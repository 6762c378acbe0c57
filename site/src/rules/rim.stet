// The outline of a finished wheel, and how far it travels as it turns.
import ./wedge { Radius, full_turn }

// A rim is the only thing that can roll, and it has exactly one turn of radii. Degree 0 is under
// the axle at the start line, and each step of a ride brings the next degree there. `marks` has how
// far the axle has come at each step of the first turn.
pub type Rim { pub readonly radii: List<Radius>, pub readonly marks: List<Int> }
  claim @radii.size == full_turn and @marks.size == full_turn + 1
  claim @marks[0] == 0 and @marks[full_turn] > 0
  claim every step in 0..full_turn { @marks[step] < @marks[step + 1] }
  claim every step in 0..full_turn {
    is_one_degree(@marks[step + 1] - @marks[step], @radii[step], @radii[(step + 1) % full_turn])
  }

// A degree's arc is 0.0174533 times its mean radius. This allows 3 micrometers for rounding.
spec fn is_one_degree(length: Int, from: Int, to: Int) -> Bool {
  (20_000_000 * length - 174_533 * (from + to)).abs() <= 3 * 20_000_000
}

pub fn Rim.new(take radii: List<Radius>) -> Rim {
  proved require radii.size == full_turn
  claim result.radii == radii

  var marks: List<Int> = [0], distance = 0
  for step in 0..full_turn {
    distance += half_stride(radii[step]) + half_stride(radii[(step + 1) % full_turn])
    marks.push(distance)
  }

  Rim { radii, marks }
}

// How far the axle moves in half a degree, when this radius is under it. 355 / 113 is π.
pub fn half_stride(radius: Radius) -> Int { radius * 355 / (113 * full_turn) }

// Degrees go on counting past a turn, in both directions.
pub fn Rim.radius(self, degree: Int) -> Radius { @radii[degree.floor_mod(full_turn)] }

// How far the axle moves in one turn.
pub fn Rim.lap(self) -> Int { @marks[full_turn] }

// How far the axle is from the start line, after turning this many degrees.
pub fn Rim.distance(self, step: Int) -> Int {
  step.floor_div(full_turn) * @lap() + @marks[step.floor_mod(full_turn)]
}

pub proof fn each_step_moves_on(rim: Rim, step: Size) {
  claim rim.distance(step) < rim.distance(step + 1)
}

// A ride begins on the start line, and each step covers a degree of the rim under the axle.
pub proof fn each_step_covers_a_degree(rim: Rim, step: Size) {
  claim rim.distance(0) == 0
  claim rim.radius(step) == rim.radii[step % 360]
  claim is_one_degree(
    rim.distance(step + 1) - rim.distance(step),
    rim.radius(step),
    rim.radius(step + 1),
  )
}
