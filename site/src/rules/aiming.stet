// What a pointer on the wheel is pointing at.
import ./wedge { full_turn }
import ./wheel { Wheel }

pub data Polar { degree: Int, radius: Int } where 0 <= degree < full_turn

pub fn wedge_at(wheel: Wheel, spot: Polar) -> Size? {
  mounted = try wheel.mounted().first_where(other => spot.degree < other.end())
  if spot.radius <= mounted.wedge.radii[spot.degree - mounted.start] { mounted.id } else { none }
}

// Finds the position that brings a wedge's middle nearest to a degree. It doesn't depend on where
// the wedge is now, so a dragged wedge can't flicker between two places.
pub fn position_near(wheel: Wheel, id: Size, degree: Int) -> Size {
  var middle = wheel.wedges[id].span() / 2
  var best: Size = 0, least = degrees_apart(middle, degree)
  for at, other in wheel.slots.filter(slot => slot.id != id) {
    middle += wheel.wedges[other.id].span()
    if degrees_apart(middle, degree) < least {
      (best, least) = (at + 1, degrees_apart(middle, degree))
    }
  }

  best
}

fn degrees_apart(a: Int, b: Int) -> Int {
  min((a - b).floor_mod(full_turn), (b - a).floor_mod(full_turn))
}
