// What the page says.
import ./rules/wheel { Wheel }

pub fn letter(id: Size) -> Text { "{Char(u8('A' + id))}" }

pub fn fullness(wheel: Wheel) -> Text {
  if wheel.gap() == 0 { "360°, one full turn" } else { "{wheel.degrees()}°, {wheel.gap()}° to go" }
}

pub fn too_wide(wheel: Wheel, id: Size) -> Text {
  if wheel.gap() == 0 { return "The wheel is full. Take a wedge off first." }
  "Wedge {letter(id)} spans {wheel.wedges[id].span()}°, and the gap is only {wheel.gap()}°."
}
