// A wedge is a slice of a wheel. The rules measure lengths in whole micrometers and angles in whole
// degrees, so that their sums are exact.

pub const full_turn = 360
pub const millimeter = 1000
pub const shortest_radius = 200 * millimeter
pub const longest_radius = 720 * millimeter

pub type Radius = Int where shortest_radius <= it <= longest_radius
pub type Span = Int where 1 <= it <= full_turn

// A wedge has one radius for each degree, measured in that degree's middle. So it can only span
// whole degrees.
pub data Wedge { radii: List<Radius> } where 1 <= radii.size <= full_turn

pub fn Wedge.span(self) -> Span { @radii.size }

pub fn Wedge.flipped(self) -> Wedge {
  claim result.span() == @span()
  claim every degree in 0..@span() { result.radii[degree] == @radii[@span() - 1 - degree] }

  Wedge { radii: @radii.reversed() }
}

// None is so narrow that a nudge of 10° could take a neighbor past it.
pub spec fn are_wide(wedges: [Wedge]) -> Bool {
  every wedge in wedges { wedge.span() >= 20 }
}
