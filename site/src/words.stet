// What the page says.
import ./rules/playback { Playback }
import ./rules/ride { Ride }
import ./rules/wedge { millimeter }
import ./rules/wheel { Wheel }

pub fn letter(id: Size) -> Text { "{Char(u8('A' + id))}" }

// This rounds away from zero, so that a jolt never reads as though it were inside the band.
pub fn length(micrometers: Int) -> Text { "{micrometers.abs().ceil_div(millimeter)} mm" }

pub fn fullness(wheel: Wheel) -> Text {
  if wheel.gap() == 0 { "360°, one full turn" } else { "{wheel.degrees()}°, {wheel.gap()}° to go" }
}

pub fn too_wide(wheel: Wheel, id: Size) -> Text {
  if wheel.gap() == 0 { return "The wheel is full. Take a wedge off first." }
  "Wedge {letter(id)} spans {wheel.wedges[id].span()}°, and the gap is only {wheel.gap()}°."
}

pub fn verdict(wheel: Wheel, playback: Playback?) -> Text {
  if wheel.gap() > 0 {
    return "The wheel needs {wheel.gap()}° more before it can roll."
  }

  shown = playback else return "The wheel is whole. Roll it!"
  if not shown.has_arrived { return "Rolling…" }
  outcome(shown.ride)
}

fn outcome(ride: Ride) -> Text {
  worst = ride.worst_height()
  if not ride.is_win() {
    return "{ride.jolts.size.with_noun("jolt", "jolts")}, up to {length(worst)} off level."
  }

  praise = if worst <= millimeter { "Perfectly level!" } else { "Level enough!" }
  "{praise} The axle stayed within {length(worst)}."
}
