// What a drop does. That depends on what's being dragged, and on where the pointer is.
import extra/sortable/dragging { Point }
import ../paint/bench { angle_on_bench, spot_on_bench }
import ../rules/aiming { Grab, position_near }
import ../rules/wheel { Wheel }
import ./zones { Zone }

// A card that's let go within this many pixels of the others moves.
const card_margin = 20.0

pub type WedgeDrop = to_axle(at: Size) | to_pile

// The gap is the one that the row shows. A card that's let go astray changes nothing.
pub type CardDrop = to_gap | to_pile | astray

// A wedge from the big wheel follows the point that was grabbed. One from the pile has no `grab`,
// and goes by its middle.
pub fn of_wedge(wheel: Wheel, id: Size, grab: Grab?, pointer: Point) -> WedgeDrop {
  // The row of cards stands for the axle too, so a wedge that's dropped there goes on or stays on.
  if Zone.axle.has(pointer) { return :to_axle(wheel.position(id) else wheel.slots.size) }
  (across, down) = Zone.bench.fractions(pointer)
  spot = spot_on_bench(across, down) else return :to_pile
  middle = grab?.middle_at(angle_on_bench(across, down)) else spot.degree
  :to_axle(position_near(wheel, id, middle))
}

pub fn of_card(pointer: Point) -> CardDrop {
  if Zone.pile.has(pointer) { return :to_pile }
  if Zone.cards.distance_to(pointer) <= card_margin { :to_gap } else { :astray }
}
