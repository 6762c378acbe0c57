// A wheel that's being assembled: the supplied wedges, and which of them are on the axle.
import json { Json }
import ./rim { Rim }
import ./wedge { Radius, Wedge, full_turn }

// A wedge's id is its position among the supplied wedges.
pub data Slot { key id: Size, is_flipped: Bool = false }
pub Slot is Json

pub type Wheel { pub readonly wedges: List<Wedge>, pub readonly slots: List<Slot> }
  // Only supplied wedges are on the axle, and none is there twice.
  claim every slot in @slots { slot.id < @wedges.size }
  claim every later in 0..@slots.size {
    every earlier in 0..later { @slots[earlier].id != @slots[later].id }
  }
  // The wedges never overlap.
  claim total_span(@wedges, @slots) <= full_turn

pub spec fn total_span(wedges: [Wedge], slots: [Slot]) -> Int {
  slots.sum(slot => if slot.id < wedges.size { wedges[slot.id].radii.size } else { 0 })
}

// Makes a bare axle, with all the wedges in the pile.
pub fn Wheel.new(take wedges: List<Wedge>) -> Wheel {
  claim result.wedges == wedges and result.slots.is_empty()

  Wheel { wedges, slots: [] }
}

// Puts on as many of the slots as it can, in order. They may be anything, as saved ones are.
pub fn Wheel.assembled(take wedges: List<Wedge>, slots: [Slot]) -> Wheel {
  claim result.wedges == wedges
  claim if all_fit(wedges, slots) { result.slots == slots }

  var wheel = Wheel(wedges)
  for slot in slots { _ = wheel.add(slot, wheel.slots.size) }

  wheel
}

pub spec fn all_fit(wedges: [Wedge], slots: [Slot]) -> Bool {
  total_span(wedges, slots) <= full_turn and every later in 0..slots.size {
    slots[later].id < wedges.size
      and every earlier in 0..later { slots[earlier].id != slots[later].id }
  }
}

// The page keeps only a wheel's slots, and assembles it again from those after every change.
pub proof fn a_wheel_is_rebuilt_from_its_slots(wheel: Wheel) {
  claim Wheel.assembled(wheel.wedges, wheel.slots).slots == wheel.slots
}

pub fn Wheel.degrees(self) -> Int {
  claim result == total_span(@wedges, @slots)

  @slots.sum(slot => @wedges[slot.id].span())
}

pub fn Wheel.gap(self) -> Int { full_turn - @degrees() }
pub fn Wheel.has(self, id: Size) -> Bool { @slots.any(slot => slot.id == id) }
pub fn Wheel.position(self, id: Size) -> Size? { @slots.find_where(slot => slot.id == id) }

// The wedge in a slot, the way round that it's mounted.
pub fn Wheel.wedge_in(self, slot: Slot) -> Wedge {
  if slot.is_flipped { @wedges[slot.id].flipped() } else { @wedges[slot.id] }
}

pub fn Wheel.can_add(self, id: Size) -> Bool {
  // A wedge that's in the pile is refused only if it would take the wheel past 360°.
  claim result
    == (id < @wedges.size
      and (every slot in @slots { slot.id != id })
      and total_span(@wedges, @slots) + @wedges[id].radii.size <= 360)

  id < @wedges.size and not @has(id) and @wedges[id].span() <= @gap()
}

// Puts a wedge from the pile after the first `at` others, if there's room for it.
pub fn Wheel.add(edit self, slot: Slot, at: Size) -> Bool {
  require at <= @slots.size
  claim result == old @can_add(slot.id) and @wedges == old @wedges
  claim if result { @slots == (old @slots)[..at] + [slot] + (old @slots)[at..] }
  claim if not result { @slots == old @slots }

  if not @can_add(slot.id) { return false }
  @slots.insert(at, slot)
  true
}

// Returns the wedge at this position to the pile.
pub fn Wheel.remove(edit self, at: Size) {
  require at < @slots.size
  claim @slots == (old @slots).without(at) and @wedges == old @wedges

  _ = @slots.remove(at)
}

pub fn Wheel.flip(edit self, at: Size) {
  require at < @slots.size
  spec slot = (old @slots)[at]
  claim @slots == (old @slots).with_item_at(at, Slot { ..slot, is_flipped: not slot.is_flipped })
  claim @degrees() == old @degrees() and @wedges == old @wedges

  @slots[at].is_flipped = not @slots[at].is_flipped
}

// Takes a wedge from the pile or from its place on the axle, and puts it after the first `at`
// others, or else last. A wedge that's too wide for the gap stays in the pile.
pub fn Wheel.place(edit self, id: Size, at: Size) {
  claim @has(id) == (old @has(id) or old @can_add(id)) and @wedges == old @wedges

  // Reordering a wheel never loses or flips a wedge.
  claim if old @has(id) { is_permutation(@slots, old @slots) }

  // The wedge goes where it was put, and the others keep their order.
  claim if @has(id) { @slots[min(at, @slots.size - 1)].id == id }
  claim all_but(id, @slots) == all_but(id, old @slots)

  if @position(id) is some(from) {
    slot = @slots.remove(from)
    prove all_but(id, @slots) == all_but(id, old @slots)
    @slots.insert(min(at, @slots.size), slot)
  } else {
    _ = @add(Slot { id }, min(at, @slots.size))
  }
}

pub spec fn all_but(id: Size, slots: [Slot]) -> [Slot] { slots.filter(slot => slot.id != id) }

// Turns the wheel, so that the wedge at this position comes first.
pub fn Wheel.begin_at(edit self, at: Size) {
  require at < @slots.size
  claim @slots == (old @slots)[at..] + (old @slots)[..at] and @wedges == old @wedges

  @slots = @slots[at..] + @slots[..at]
}

// Puts a wedge from the pile, or from later on the axle, after the first `at` others. The wedges
// just after it go back to the pile, one by one, until there's room.
pub fn Wheel.squeeze_in(edit self, slot: Slot, at: Size) {
  require at <= @slots.size
  claim @wedges == old @wedges
  spec before = (old @slots)[..at]
  spec after = all_but(slot.id, (old @slots)[at..])
  spec is_new = every other in before { other.id != slot.id }
  claim if is_new {
    sent_back = at + 1 + after.size - @slots.size
    0 <= sent_back <= after.size
      and @slots == before + [slot] + after[sent_back..]
      and (sent_back == 0 or total_span(@wedges, before + [slot] + after[sent_back - 1..]) > 360)
  }

  if @position(slot.id) is some(from) { @remove(from) }
  prove if is_new { @slots == before + after }
  while not @add(slot, at) {
    invariant @wedges == old @wedges
    invariant if is_new {
      gone = at + after.size - @slots.size
      0 <= gone <= after.size
        and @slots == before + after[gone..]
        and (gone == 0
          or slot.id >= @wedges.size
          or total_span(@wedges, before + [slot] + after[gone - 1..]) > 360)
    }

    @remove(at)
  }
}

// A wedge's slot on the axle. One that's in the pile lies unflipped.
pub fn Wheel.as_it_lies(self, id: Size) -> Slot {
  @slots.first_where(slot => slot.id == id) else Slot { id }
}

// The radius of each degree that has a wedge, from degree 0.
pub fn Wheel.radii(self) -> List<Radius> {
  claim result.size == @degrees()
  claim result == laid_end_to_end(@wedges, @slots)

  var radii = List<Radius>()
  for at, slot in @slots {
    invariant radii.size == total_span(@wedges, @slots[..at])

    radii.extend(@wedge_in(slot).radii)
  }

  radii
}

pub spec fn laid_end_to_end(wedges: [Wedge], slots: [Slot]) -> [Radius] {
  slots.flat_map(slot => radii_in(wedges, slot))
}

spec fn radii_in(wedges: [Wedge], slot: Slot) -> [Radius] {
  if slot.id >= wedges.size { return [] }
  if slot.is_flipped { wedges[slot.id].radii.reversed() } else { wedges[slot.id].radii }
}

// A wheel can roll if its wedges total exactly one turn, and not otherwise.
pub fn Wheel.rim(self) -> Rim? {
  claim (result is not none) == (total_span(@wedges, @slots) == 360)
  claim if result is some(rim) { rim.radii == @radii() }

  if @degrees() != full_turn { return none }
  Rim(@radii())
}

// A wedge as it sits on the axle. `start` is the first degree that it covers.
pub data Mounted { id: Size, start: Int, wedge: Wedge }

pub fn Mounted.end(self) -> Int { @start + @wedge.span() }

pub fn Wheel.mounted(self) -> List<Mounted> {
  claim result.size == @slots.size
  claim every at, mounted in result {
    mounted.id == @slots[at].id
      and mounted.start == total_span(@wedges, @slots[..at])
      and mounted.wedge.radii == radii_in(@wedges, @slots[at])
  }

  var all = List<Mounted>(), start = 0
  for slot in @slots {
    all.push(Mounted { id: slot.id, start, wedge: @wedge_in(slot) })
    start += @wedges[slot.id].span()
  }

  all
}
