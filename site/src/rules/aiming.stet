// What a pointer on the wheel is pointing at.
import ./wedge { are_wide, full_turn }
import ./wheel { Wheel, all_but, total_span }

pub data Polar { degree: Int, radius: Int } where 0 <= degree < full_turn

pub fn wedge_at(wheel: Wheel, spot: Polar) -> Size? {
  mounted = try wheel.mounted().first_where(other => spot.degree < other.end())
  if spot.radius <= mounted.wedge.radii[spot.degree - mounted.start] { mounted.id } else { none }
}

// How a wedge was picked up from the wheel: where its middle was, and the pointer's angle.
pub data Grab { middle: Int, angle: F64 }

pub fn grab(wheel: Wheel, id: Size, angle: F64) -> Grab? {
  claim (result is not none) == wheel.has(id)
  claim if result is some(grabbed) and wheel.position(id) is some(own) {
    grabbed.middle == wheel.mounted()[own].start + wheel.wedges[id].span() / 2
  }

  own = try wheel.position(id)
  prove all_but(id, wheel.slots[..own]) == wheel.slots[..own]
  Grab { middle: middle_in(wheel, id, own), angle }
}

// The middle moves round by as many degrees as the pointer has. It's the turn that's rounded, and
// not the two angles, so that equal turns count the same wherever they begin.
pub fn Grab.middle_at(self, angle: F64) -> Int {
  @middle + (angle - @angle).round().to_int_clamped()
}

// Finds the position that brings a wedge's middle nearest to a degree. On a tie, that's its own if
// it can be, and else the earliest.
pub fn position_near(wheel: Wheel, id: Size, degree: Int) -> Size {
  spec last = all_but(id, wheel.slots).size
  claim result <= last
  claim every at in 0..=last {
    miss(wheel, id, result, degree) <= miss(wheel, id, at, degree)
  }

  claim if wheel.position(id) is some(own)
      and miss(wheel, id, own, degree) == miss(wheel, id, result, degree) {
    result == own
  } else {
    every at in 0..result {
      miss(wheel, id, result, degree) < miss(wheel, id, at, degree)
    }
  }

  others = wheel.slots.filter(slot => slot.id != id).size
  misses = List.filled_by(others + 1, at => degrees_apart(middle_in(wheel, id, at), degree))
  prove every at in 0..=last { misses[at] == miss(wheel, id, at, degree) }
  least = misses.min() else panic("there's always a position")
  if wheel.position(id) is some(own) and misses[own] == least { return own }
  misses.find(least) else panic("the least is one of them")
}

// How far round a wedge's middle would be from a degree, the shorter way, at this position.
spec fn miss(wheel: Wheel, id: Size, at: Int, degree: Int) -> Int {
  middle = total_span(wheel.wedges, all_but(id, wheel.slots)[..at]) + wheel.wedges[id].span() / 2
  ((middle - degree + 180).floor_mod(360) - 180).abs()
}

// A wedge that's moved 10° or less keeps its place. Across the arrow, the turn is out by 360°.
pub proof fn a_nudge_changes_nothing(wheel: Wheel, id: Size, angle: F64, turn: Int) {
  require are_wide(wheel.wedges)
  require -10 <= turn <= 10 or 350 <= turn.abs() <= 370
  claim if grab(wheel, id, angle) is some(grabbed) {
    if position_near(wheel, id, grabbed.middle + turn) returns at { wheel.position(id) == some(at) }
  }

  own = wheel.position(id) else return
  grabbed = grab(wheel, id, angle) else return
  others = all_but(id, wheel.slots)
  at = position_near(wheel, id, grabbed.middle + turn)

  // Two positions differ by the wedges between them, which is 20° or more either way round.
  prove total_span(wheel.wedges, others) <= 340
  (low, high) = (min(own, at), max(own, at))
  prove others == others[..low] + others[low..high] + others[high..]
  prove others[..high] == others[..low] + others[low..high]
  prove low == high or 20 <= total_span(wheel.wedges, others[low..high]) <= 340
}

// The degree that a wedge's middle is in, if it comes after the first `at` others.
fn middle_in(wheel: Wheel, id: Size, at: Size) -> Int {
  claim result
    == total_span(wheel.wedges, all_but(id, wheel.slots)[..at]) + wheel.wedges[id].span() / 2

  others = wheel.slots.filter(slot => slot.id != id)
  others[..at].sum(slot => wheel.wedges[slot.id].span()) + wheel.wedges[id].span() / 2
}

fn degrees_apart(a: Int, b: Int) -> Int {
  claim result == ((a - b + 180).floor_mod(360) - 180).abs()

  min((a - b).floor_mod(full_turn), (b - a).floor_mod(full_turn))
}
