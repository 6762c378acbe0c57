// Wheels whose behavior can be worked out on paper.
import ./cut { cut }
import ./rim { Rim }
import ./wedge { Wedge }
import ./wheel { Slot, Wheel }

// Reads a wheel such as "F E' D", where a ' marks a flipped wedge.
pub fn slots_of(letters: Str) -> List<Slot> {
  letters.words().list().map(word => Slot { id: word[0] - 'A', is_flipped: word.ends_with("'") })
}

pub fn letters_of(slots: [Slot]) -> Text {
  slots.map(slot => "{Char(u8('A' + slot.id))}{if slot.is_flipped { "'" } else { "" }}").join(" ")
}

pub fn rim_of(wedges: [Wedge]) -> Rim {
  slots = List.filled_by(wedges.size, id => Slot { id })
  Wheel.assembled(wedges, slots).rim() else panic("the wedges should total a turn")
}

pub fn circle(radius: Int) -> Rim { rim_of([cut(360, radius, radius, :spiral)]) }

// Its corners are 600 mm from the axle, and its sides 424 mm. It starts on a corner.
pub fn square() -> Rim { rim_of(List.filled(4, cut(90, 600, 600, :straight))) }

pub fn millimeters(length: Int) -> F64 { F64(length) / 1000.0 }
