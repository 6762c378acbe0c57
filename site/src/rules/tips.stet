// What the wheelwright says about a wheel, and what following that does.
import ./puzzle { Puzzle }
import ./true_wheels { good_run, next_wedge, starts_a_true_wheel, would_win }
import ./wheel { Slot, Wheel }

// `at` is a position on the axle. For a flip or a put, it's the one after the good run.
pub type Tip = sound | begin_at(at: Size) | flip(at: Size) | put(slot: Slot, at: Size)

pub fn tip_for(puzzle: Puzzle, wheel: Wheel) -> Tip {
  if would_win(puzzle, wheel) { return :sound }
  for at in 1..wheel.slots.size {
    if would_win(puzzle, followed(copy wheel, :begin_at(at))) { return :begin_at(at) }
  }

  at = good_run(puzzle, wheel.slots)
  run = wheel.slots[..at]
  if wheel.slots.get(at) is some(after) {
    flipped = Slot { ..after, is_flipped: not after.is_flipped }
    if starts_a_true_wheel(puzzle, run + [flipped]) { return :flip(at) }
  }

  next = next_wedge(puzzle, run) else panic("a good run that doesn't win can be lengthened")
  lying = wheel.as_it_lies(next.id)
  :put(if starts_a_true_wheel(puzzle, run + [lying]) { lying } else { next }, at)
}

pub fn followed(take wheel: Wheel, tip: Tip) -> Wheel {
  match tip {
    :sound => {}
    :begin_at(at) => wheel.begin_at(at)
    :flip(at) => wheel.flip(at)
    :put(slot, at) => wheel.squeeze_in(slot, at)
  }

  wheel
}

// How many of the wheel's cards are ticked, from the first.
pub fn Tip.ticks(self, wheel: Wheel) -> Size {
  match self {
    :sound => wheel.slots.size
    :begin_at(_) => 0
    :flip(at) | :put(_, at) => at
  }
}
