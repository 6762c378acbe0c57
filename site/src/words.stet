// What the page says.
import ./rules/wedge { millimeter }
import ./rules/wheel { Wheel }

pub fn letter(id: Size) -> Text { "{Char(u8('A' + id))}" }

// This rounds away from zero, so that a jolt never reads as though it were inside the band.
pub fn length(micrometers: Int) -> Text { "{micrometers.abs().ceil_div(millimeter)} mm" }

pub fn fullness(wheel: Wheel) -> Text {
  if wheel.gap() == 0 { "360°, one full turn" } else { "{wheel.degrees()}°, {wheel.gap()}° to go" }
}

pub fn too_wide(wheel: Wheel, id: Size) -> Text {
  if wheel.gap() == 0 { return "The wheel is full. Take a wedge off first." }
  "Wedge {letter(id)} spans {wheel.wedges[id].span()}°, and the gap is only {wheel.gap()}°."
}
