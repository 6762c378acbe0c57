// What the wheelwright says about a wheel, and what following that does.
import ./puzzle { Puzzle }
import ./true_wheels {
  begins, good_run, a_good_run_fits_and_goes_on, is_good, next_wedge, starts_a_true_wheel, wins,
  would_win,
}
import ./wheel { Slot, Wheel }

// `at` is a position on the axle. For a flip or a put, it's the one after the good run.
pub type Tip = sound | begin_at(at: Size) | flip(at: Size) | put(slot: Slot, at: Size)

pub fn tip_for(puzzle: Puzzle, wheel: Wheel) -> Tip {
  require wheel.wedges == puzzle.answer.wedges

  // A wheel that would win is never told to change, and no other is called sound.
  claim (result == :sound) == wins(puzzle, wheel)

  // If other starts would win, the first is named.
  claim if result is :begin_at(at) { 0 < at < wheel.slots.size and wins_from(puzzle, wheel, at) }
  claim every at in 1..wheel.slots.size {
    if result != :sound and wins_from(puzzle, wheel, at) {
      result is :begin_at(first) and first <= at
    }
  }

  claim if result is :flip(at) {
    is_the_good_run(puzzle, wheel.slots, at) and a_flip_lengthens(puzzle, wheel.slots, at)
  }

  // The wedge is the earliest that lengthens the run, and it's flipped only if it has to be.
  claim if result is :put(slot, at) {
    run = wheel.slots[..at]
    lying = wheel.as_it_lies(slot.id)
    is_the_good_run(puzzle, wheel.slots, at)
      and not a_flip_lengthens(puzzle, wheel.slots, at)
      and is_good(puzzle, run + [slot])
      and (every other: Slot { other.id >= slot.id or not is_good(puzzle, run + [other]) })
      and (slot == lying or not is_good(puzzle, run + [lying]))
  }

  if would_win(puzzle, wheel) { return :sound }
  for at in 1..wheel.slots.size {
    if would_win(puzzle, followed(copy wheel, :begin_at(at))) { return :begin_at(at) }
  }

  at = good_run(puzzle, wheel.slots)
  run = wheel.slots[..at]
  if wheel.slots.get(at) is some(after) {
    flipped = Slot { ..after, is_flipped: not after.is_flipped }
    if starts_a_true_wheel(puzzle, run + [flipped]) { return :flip(at) }
  }

  // These steps show that there's always a tip, so the panic is never reached.
  proof a_good_run_fits_and_goes_on(puzzle, run)
  found = next_wedge(puzzle, run)
  prove found is not none
  next = found else panic("a good run that doesn't win can be lengthened")
  lying = wheel.as_it_lies(next.id)
  :put(if starts_a_true_wheel(puzzle, run + [lying]) { lying } else { next }, at)
}

spec fn wins_from(puzzle: Puzzle, wheel: Wheel, at: Size) -> Bool {
  if followed(wheel, :begin_at(at)) returns turned { wins(puzzle, turned) }
}

spec fn is_the_good_run(puzzle: Puzzle, slots: [Slot], at: Size) -> Bool {
  at <= slots.size
    and is_good(puzzle, slots[..at])
    and every longer in at + 1..=slots.size { not is_good(puzzle, slots[..longer]) }
}

spec fn a_flip_lengthens(puzzle: Puzzle, slots: [Slot], at: Size) -> Bool {
  at < slots.size
    and is_good(
      puzzle,
      slots[..at] + [Slot { id: slots[at].id, is_flipped: not slots[at].is_flipped }],
    )
}

pub fn followed(take wheel: Wheel, tip: Tip) -> Wheel {
  match tip {
    :sound => {}
    :begin_at(at) => wheel.begin_at(at)
    :flip(at) => wheel.flip(at)
    :put(slot, at) => wheel.squeeze_in(slot, at)
  }

  wheel
}

// How many of the wheel's cards are ticked, from the first.
pub fn Tip.ticks(self, wheel: Wheel) -> Size {
  match self {
    :sound => wheel.slots.size
    :begin_at(_) => 0
    :flip(at) | :put(_, at) => at
  }
}

// From any wheel, following the tips wins in no more changes than the pile has wedges.
pub proof fn the_tips_lead_to_a_win(puzzle: Puzzle, wheel: Wheel) {
  require wheel.wedges == puzzle.answer.wedges
  claim wins_within(puzzle, wheel, wheel.wedges.size)

  each_tip_gains_a_wedge(puzzle, wheel, 0)
}

spec fn wins_within(puzzle: Puzzle, wheel: Wheel, changes: Int) -> Bool {
  if wins(puzzle, wheel) { return true }
  if changes <= 0 or wheel.wedges != puzzle.answer.wedges { return false }
  if tip_for(puzzle, wheel) returns tip {
    if followed(wheel, tip) returns changed { wins_within(puzzle, changed, changes - 1) }
  }
}

// A flip or a put lengthens the good run, and that can't be longer than the pile.
proof fn each_tip_gains_a_wedge(puzzle: Puzzle, wheel: Wheel, good: Size) {
  require wheel.wedges == puzzle.answer.wedges
  require good <= wheel.slots.size and is_good(puzzle, wheel.slots[..good])
  claim wins_within(puzzle, wheel, wheel.wedges.size - good)
  decreases max(0, wheel.wedges.size - good)

  if wins(puzzle, wheel) { return }
  run = wheel.slots[..good]
  a_good_run_fits_and_goes_on(puzzle, run)
  prove any slot: Slot { is_good(puzzle, run + [slot]) }
  prove every slot: Slot {
    if is_good(puzzle, run + [slot]) { good < wheel.wedges.size }
  } by {
    a_good_run_fits_and_goes_on(puzzle, run + [slot])
  }

  if tip_for(puzzle, wheel) returns tip {
    if followed(wheel, tip) returns changed {
      if tip is :flip(at) | :put(_, at) {
        prove good <= at
        prove at < changed.slots.size and is_good(puzzle, changed.slots[..at + 1])
        true_wheels.a_shorter_run_is_good(puzzle, changed.slots[..at + 1], good + 1)
        each_tip_gains_a_wedge(puzzle, changed, good + 1)
      }
    }
  }
}
