// A true wheel is a winning one from the pile whose rim is within 1 mm, at every degree, of the
// wheel that the road was derived from. A road may have many.
import ./puzzle { Puzzle }
import ./ride { roll }
import ./wedge { millimeter }
import ./wheel { Slot, Wheel, all_fit, laid_end_to_end, total_span }

pub spec fn is_true(puzzle: Puzzle, wheel: Wheel) -> Bool {
  wheel.wedges == puzzle.answer.wedges and wins(puzzle, wheel) and is_near(puzzle, wheel.slots)
}

// As with every claim, this says nothing about a ride that panics.
pub spec fn wins(puzzle: Puzzle, wheel: Wheel) -> Bool {
  total_span(wheel.wedges, wheel.slots) == 360
    and if would_win(puzzle, wheel) returns is_win { is_win }
}

spec fn is_near(puzzle: Puzzle, slots: [Slot]) -> Bool {
  radii = laid_end_to_end(puzzle.answer.wedges, slots)
  every degree in 0..min(radii.size, 360) {
    (radii[degree] - puzzle.road.template.radii[degree]).abs() <= 1000
  }
}

pub spec fn is_good(puzzle: Puzzle, run: [Slot]) -> Bool {
  any wheel: Wheel { is_true(puzzle, wheel) and begins(wheel.slots, run) }
}

pub spec fn begins(slots: [Slot], run: [Slot]) -> Bool {
  run.size <= slots.size and slots[..run.size] == run
}

pub fn would_win(puzzle: Puzzle, wheel: Wheel) -> Bool {
  claim result
    == (wheel.rim() is some(rim) and every pose in roll(rim, puzzle.road, puzzle.band).path {
      pose.height.abs() <= puzzle.band
    })

  wheel.rim() is some(rim) and roll(rim, puzzle.road, puzzle.band).is_win()
}

// How many of the first slots also start some true wheel. The longest start is tried first, since
// only one that passes costs a ride.
pub fn good_run(puzzle: Puzzle, slots: [Slot]) -> Size {
  claim result <= slots.size and is_good(puzzle, slots[..result])
  claim every length in result + 1..=slots.size { not is_good(puzzle, slots[..length]) }

  for length in reverse 1..slots.size + 1 {
    if starts_a_true_wheel(puzzle, slots[..length]) { return length }
  }

  // The empty run is good, since the road's own wheel is true.
  prove is_true(puzzle, puzzle.answer)
  0
}

// A run that matches the road may still be a dead end, so this tries to finish it.
pub fn starts_a_true_wheel(puzzle: Puzzle, run: [Slot]) -> Bool {
  claim result == is_good(puzzle, run)

  proof if is_good(puzzle, run) { a_good_run_fits_and_goes_on(puzzle, run) }
  wheel = puzzle.wheel(run)
  if wheel.slots != run or not matches_the_road(puzzle, wheel) { return false }
  if wheel.gap() == 0 { would_win(puzzle, wheel) } else { next_wedge(puzzle, run) is not none }
}

// The earliest letter that could lengthen a run, unflipped if that will do.
pub fn next_wedge(puzzle: Puzzle, run: [Slot]) -> Slot? {
  claim if result is some(next) { is_good(puzzle, run + [next]) }
  claim every slot: Slot {
    if is_good(puzzle, run + [slot]) { result is some(next) and next.id <= slot.id }
  }

  for id in 0..puzzle.answer.wedges.size {
    if starts_a_true_wheel(puzzle, run + [Slot { id }]) { return Slot { id } }
    flipped = Slot { id, is_flipped: true }
    if starts_a_true_wheel(puzzle, run + [flipped]) { return flipped }
  }

  none
}

fn matches_the_road(puzzle: Puzzle, wheel: Wheel) -> Bool {
  claim if wheel.wedges == puzzle.answer.wedges { result == is_near(puzzle, wheel.slots) }

  for degree, radius in wheel.radii() {
    if (radius - puzzle.road.template.radii[degree]).abs() > millimeter { return false }
  }

  true
}

proof fn a_start_fits_and_goes_on(puzzle: Puzzle, wheel: Wheel, run: [Slot]) {
  require is_true(puzzle, wheel) and begins(wheel.slots, run)
  claim all_fit(wheel.wedges, run) and is_near(puzzle, run)
  claim if total_span(wheel.wedges, run) == 360 {
    wheel.slots == run
  } else {
    run.size < wheel.slots.size and is_good(puzzle, run + [wheel.slots[run.size]])
  }

  rest = wheel.slots[run.size..]
  prove wheel.slots == run + rest
}

// So the search loses nothing by dropping a run that doesn't fit, or that strays from the road.
pub proof fn a_good_run_fits_and_goes_on(puzzle: Puzzle, run: [Slot]) {
  require is_good(puzzle, run)

  spec wedges = puzzle.answer.wedges
  claim all_fit(wedges, run) and is_near(puzzle, run)
  claim run.size <= wedges.size
  claim if total_span(wedges, run) == 360 {
    any wheel: Wheel { is_true(puzzle, wheel) and wheel.slots == run }
  } else {
    any slot: Slot { is_good(puzzle, run + [slot]) }
  }

  prove every wheel: Wheel {
    if is_true(puzzle, wheel) and begins(wheel.slots, run) {
      all_fit(wedges, run)
        and is_near(puzzle, run)
        and if total_span(wedges, run) == 360 {
          wheel.slots == run
        } else {
          any slot: Slot { is_good(puzzle, run + [slot]) }
        }
    }
  } by {
    a_start_fits_and_goes_on(puzzle, wheel, run)
  }

  pigeonhole_in_range(run, slot => slot.id, 0, wedges.size)
}

pub proof fn a_shorter_run_is_good(puzzle: Puzzle, run: [Slot], length: Size) {
  require is_good(puzzle, run) and length <= run.size
  claim is_good(puzzle, run[..length])
}
