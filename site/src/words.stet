// What the page says.
import ./rules/blame { blamed_wedges }
import ./rules/jolts { Jolt, Lurch }
import ./rules/playback { Playback }
import ./rules/progress { Attempt }
import ./rules/ride { Ride, is_later }
import ./rules/tips { Tip }
import ./rules/wedge { full_turn, millimeter }
import ./rules/wheel { Wheel }

// The page keeps room for the next two, so that nothing moves when a verdict or a tip comes or
// goes. They're longest by their count of letters, and layout.tests checks that real ones fit.
//
// This one is made up, as a jolt's cause with each part at its longest. "Later jolt" is longer than
// any "Jolt 12", and no wheel has over ten wedges. A drop's ending is longer than a bump's, but a
// drop is never in parts, which adds more. Other verdicts are far shorter (see words.tests).
pub const longest_verdict = "Later jolt: parts of the rim from 300° to 300°, "
  + "on wedges A, B, C, D, E, F, G, H, K and L, prop the cart up."

// The other tips are shorter, since none names more than two wedges.
pub const longest_tip = "Right wheel, wrong start. Begin at G."

pub fn letter(id: Size) -> Text { "{Char(u8('A' + id))}" }

// This rounds away from zero, so that a jolt never reads as though it were inside the band.
pub fn length(micrometers: Int) -> Text { "{micrometers.abs().ceil_div(millimeter)} mm" }

pub fn fullness(wheel: Wheel) -> Text {
  if wheel.gap() == 0 { "360°, one full turn" } else { "{wheel.degrees()}° of 360°" }
}

pub fn too_wide(wheel: Wheel, id: Size) -> Text {
  if wheel.gap() == 0 { return "The wheel is full. Take a wedge off first." }
  "Wedge {letter(id)} spans {wheel.wedges[id].span()}°, and the gap is only {wheel.gap()}°."
}

pub fn verdict(wheel: Wheel, playback: Playback?) -> Text {
  if wheel.slots.is_empty() {
    return "Build a wheel that keeps the axle in the green band, all the way to the flag."
  }

  if wheel.gap() > 0 {
    return "The wheel needs {wheel.gap()}° more before it can roll."
  }

  shown = playback else return "The wheel is whole. Roll it!"
  if not shown.has_arrived { return "Rolling…" }
  at = shown.current_jolt() else return outcome(shown.ride)
  jolt = shown.ride.jolts[at]
  name = if is_later(jolt) { "Later jolt" } else { "Jolt {at + 1}" }
  "{name}: {cause(wheel, jolt)}"
}

fn cause(wheel: Wheel, jolt: Jolt) -> Text {
  (first, last) = (jolt.rim[0].first, jolt.rim[jolt.rim.size - 1].last)
  is_broken = jolt.rim.size > 1
  (parts, fault) = (if is_broken { "parts of " } else { "" }, fault_of(jolt.lurch, is_broken))
  if last - first + 1 >= full_turn { return "{parts}the whole rim {fault}." }
  (from, to) = (first.floor_mod(full_turn), last.floor_mod(full_turn) + 1)
  wedges = wedge_list(blamed_wedges(wheel.mounted(), jolt.rim))
  "{parts}the rim from {from}° to {to}°, on {wedges}, {fault}."
}

table fault_of(lurch: Lurch, is_plural: Bool) -> Str {
  :bump | false => "props the cart up"
  :bump | true  => "prop the cart up"
  :drop | false => "falls short of the road"
  :drop | true  => "fall short of the road"
}

fn wedge_list(ids: [Size]) -> Text {
  (letters, last) = (ids.map(letter), ids.size - 1)
  if last == 0 { return "wedge {letters[0]}" }
  "wedges {letters[..last].join(", ")} and {letters[last]}"
}

fn outcome(ride: Ride) -> Text {
  if not ride.is_win() { return summary(ride) }
  worst = ride.worst_height()
  praise = if worst <= millimeter { "Perfectly level!" } else { "Level enough!" }
  "{praise} The axle stayed within {length(max(worst, millimeter))}."
}

// A wheel that's nearly right can drift out of step, and lose with no jolt in its first turn.
fn summary(ride: Ride) -> Text {
  count = "{ride.listed_jolts().size.with_noun("jolt", "jolts")} in the first turn"
  match ride.worst_listed_height() {
    some(worst) => "{count}, up to {length(worst)} off level. Pick one to see its cause."
    none => "{count}, but the axle leaves the band later."
  }
}

pub fn tip(wheel: Wheel, given: Tip) -> Text {
  match given {
    :sound => "This wheel is sound. Roll it!"
    :begin_at(at) => "Right wheel, wrong start. Begin at {letter(wheel.slots[at].id)}."
    :flip(at) => "Flip {letter(wheel.slots[at].id)}."
    :put(slot, at) => {
      place = if at == 0 { "first" } else { "after {letter(wheel.slots[at - 1].id)}" }
      ending = if slot == wheel.as_it_lies(slot.id) { "." } else { ", and flip it." }
      "Put {letter(slot.id)} {place}{ending}"
    }
  }
}

pub fn score(attempt: Attempt) -> Text {
  won = "Won in {attempt.rolls.with_noun("roll", "rolls")}"
  if attempt.tips == 0 { won } else { "{won}, with {attempt.tips.with_noun("tip", "tips")}" }
}
