// The outline of a finished wheel, and how far it travels as it turns.
import ./wedge { Radius, full_turn }

// A rim is the only thing that can roll, and it has exactly one turn of radii. Degree 0 is under
// the axle at the start line, and each step of a ride brings the next degree there.
pub data Rim { radii: List<Radius> } where radii.size == full_turn

// Degrees go on counting past a turn, in both directions.
pub fn Rim.radius(self, degree: Int) -> Radius { @radii[degree.floor_mod(full_turn)] }

// How far the axle moves in half a degree, when this radius is under it. 355 / 113 is π.
pub fn half_stride(radius: Radius) -> Int {
  claim 1745 <= result <= 6283

  radius * 355 / (113 * full_turn)
}

// How far the axle moves between the middle of this degree and the middle of the next.
pub fn Rim.stride(self, degree: Int) -> Int {
  half_stride(@radius(degree)) + half_stride(@radius(degree + 1))
}
