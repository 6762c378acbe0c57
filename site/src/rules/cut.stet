// The curves that wedges are cut to. Lengths here are in millimeters.
import math { pi, tau }
import ./wedge { Radius, Span, Wedge, longest_radius, millimeter, shortest_radius }

// A spiral rolls on a ramp, a straight edge or a hollow on an arch, and a bulge in a dip. A wave
// is a bulge and then a hollow, and a fin is a bulge that leans toward its start.
pub type Curve = spiral | straight | bulge(Int) | hollow(Int) | wave(Int) | fin(Int)

// Cuts a wedge whose rim runs along the curve, from one radius to another.
pub fn cut(span: Span, from: Int, to: Int, curve: Curve) -> Wedge {
  claim result.span() == span

  angle = F64(span).to_radians()
  radii = List.filled_by(span, degree => {
    along = (F64(degree) + 0.5) / F64(span)
    to_radius(curve.radius(F64(from), F64(to), angle, along))
  })

  Wedge { radii }
}

// `along` runs from 0 at the wedge's first edge to 1 at its last.
fn Curve.radius(self, from: F64, to: F64, angle: F64, along: F64) -> F64 {
  spiral = from * (to / from).pow(along)
  match self {
    :spiral => spiral
    :straight => chord(from, to, angle, along)
    :bulge(height) => spiral + F64(height) * (pi * along).sin()
    :hollow(depth) => spiral - F64(depth) * (pi * along).sin()
    :wave(height) => spiral + F64(height) * (tau * along).sin()
    :fin(height) => spiral + F64(height) * leaning_hump(along)
  }
}

// This is the polar equation of the line through the wedge's two corners.
fn chord(from: F64, to: F64, angle: F64, along: F64) -> F64 {
  from * to * angle.sin() / (from * (angle * along).sin() + to * (angle * (1.0 - along)).sin())
}

// This is 0 at both ends, and 1 a third of the way along.
fn leaning_hump(along: F64) -> F64 { 6.75 * along * (1.0 - along).powi(2) }

fn to_radius(millimeters: F64) -> Radius {
  micrometers = (millimeters * F64(millimeter)).round()
  micrometers.to_int(shortest_radius, longest_radius) else panic("this curve doesn't fit the cart")
}
