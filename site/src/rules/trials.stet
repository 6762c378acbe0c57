// A ride that's being shown, with the road and the wheel that it was made on.
import ./playback { Playback }
import ./ride { roll }
import ./routes { RoadNumber, Route, puzzle_for }
import ./wheel { Slot }

// A road, and the wheel that's on it.
pub data Setup { number: RoadNumber, slots: List<Slot> }

pub type Trial {
  pub readonly number: RoadNumber,
  pub readonly slots: List<Slot>,
  pub readonly playback: Playback,
}
  // The wheel is a whole one from that road's pile, and it's rolled on that road, in its band.
  claim is_ride_of(@number, @slots, @playback)

spec fn is_ride_of(number: RoadNumber, slots: [Slot], playback: Playback) -> Bool {
  puzzle = puzzle_for(number)
  puzzle.wheel(slots).rim() is some(rim)
    and playback.ride == Frozen.of(roll(rim, puzzle.road, puzzle.band))
}

// Puts the cart on the start line, if its wheel is whole.
pub fn Trial.start(route: Route, slots: [Slot]) -> Trial? {
  claim (result is not none) == (route.puzzle.wheel(slots).degrees() == 360)
  claim if result is some(trial) {
    trial.number == route.number and trial.slots == slots and not trial.playback.has_arrived
  }

  puzzle = route.puzzle
  ride = roll(try puzzle.wheel(slots).rim(), puzzle.road, puzzle.band)
  Trial { number: route.number, slots, playback: Playback { ride: Frozen.of(ride) } }
}

pub fn Trial.setup(self) -> Setup { Setup { number: @number, slots: @slots } }

pub fn Trial.moved_to(self, clock: F64) -> Trial {
  claim result.number == @number and result.slots == @slots

  // The cart arrives when the clock first reaches the ride's last step.
  claim result.playback.has_arrived
    == (@playback.has_arrived or clock >= F64(@playback.ride.path.size - 1))

  Trial { ..self, playback: @playback.moved_to(clock) }
}
