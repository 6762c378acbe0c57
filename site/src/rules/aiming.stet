// What a pointer on the wheel is pointing at.
import ./wedge { full_turn }
import ./wheel { Wheel }

pub data Polar { degree: Int, radius: Int } where 0 <= degree < full_turn

pub fn wedge_at(wheel: Wheel, spot: Polar) -> Size? {
  mounted = try wheel.mounted().first_where(other => spot.degree < other.end())
  if spot.radius <= mounted.wedge.radii[spot.degree - mounted.start] { mounted.id } else { none }
}

// How a wedge was picked up from the wheel: where its middle was, and the pointer's angle.
pub data Grab { middle: Int, angle: F64 }

pub fn grab(wheel: Wheel, id: Size, angle: F64) -> Grab? {
  Grab { middle: middle_in(wheel, id, try wheel.position(id)), angle }
}

// The middle moves round by as many degrees as the pointer has. It's the turn that's rounded, and
// not the two angles, so that equal turns count the same wherever they begin.
pub fn Grab.middle_at(self, angle: F64) -> Int {
  @middle + (angle - @angle).round().to_int_clamped()
}

// Finds the position that brings a wedge's middle nearest to a degree. On a tie, that's its own if
// it can be, and else the earliest.
pub fn position_near(wheel: Wheel, id: Size, degree: Int) -> Size {
  var best: Size = wheel.position(id) else 0
  for at in 0..=wheel.slots.count(slot => slot.id != id) {
    least = degrees_apart(middle_in(wheel, id, best), degree)
    if degrees_apart(middle_in(wheel, id, at), degree) < least { best = at }
  }

  best
}

// The degree that a wedge's middle is in, if it comes after the first `at` others.
fn middle_in(wheel: Wheel, id: Size, at: Size) -> Int {
  others = wheel.slots.filter(slot => slot.id != id)
  others[..at].sum(slot => wheel.wedges[slot.id].span()) + wheel.wedges[id].span() / 2
}

fn degrees_apart(a: Int, b: Int) -> Int {
  min((a - b).floor_mod(full_turn), (b - a).floor_mod(full_turn))
}
