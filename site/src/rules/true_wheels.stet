// A true wheel is a winning one from the pile whose rim is within 1 mm, at every degree, of the
// wheel that the road was derived from. A road may have many.
import ./puzzle { Puzzle }
import ./ride { roll }
import ./wedge { millimeter }
import ./wheel { Slot, Wheel }

pub fn would_win(puzzle: Puzzle, wheel: Wheel) -> Bool {
  wheel.rim() is some(rim) and roll(rim, puzzle.road, puzzle.band).is_win()
}

// How many of the first slots also start some true wheel. The longest start is tried first, since
// only one that passes costs a ride.
pub fn good_run(puzzle: Puzzle, slots: [Slot]) -> Size {
  for length in reverse 1..slots.size + 1 {
    if starts_a_true_wheel(puzzle, slots[..length]) { return length }
  }

  0
}

// A run that matches the road may still be a dead end, so this tries to finish it.
pub fn starts_a_true_wheel(puzzle: Puzzle, run: [Slot]) -> Bool {
  wheel = puzzle.wheel(run)
  if wheel.slots != run or not matches_the_road(puzzle, wheel) { return false }
  if wheel.gap() == 0 { would_win(puzzle, wheel) } else { next_wedge(puzzle, run) is not none }
}

// The earliest letter that could lengthen a run, unflipped if that will do.
pub fn next_wedge(puzzle: Puzzle, run: [Slot]) -> Slot? {
  for id in 0..puzzle.answer.wedges.size {
    if starts_a_true_wheel(puzzle, run + [Slot { id }]) { return Slot { id } }
    flipped = Slot { id, is_flipped: true }
    if starts_a_true_wheel(puzzle, run + [flipped]) { return flipped }
  }

  none
}

fn matches_the_road(puzzle: Puzzle, wheel: Wheel) -> Bool {
  for degree, radius in wheel.radii() {
    if (radius - puzzle.road.template.radii[degree]).abs() > millimeter { return false }
  }

  true
}
