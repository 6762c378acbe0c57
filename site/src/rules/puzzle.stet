// A road, with the wedges that the player is given for it.
import random
import ./ride { roll }
import ./road { Road }
import ./wedge { Wedge, are_wide }
import ./wheel { Slot, Wheel }

// Every road is derived from a wheel that the supplied wedges can make, and that wheel wins.
pub type Puzzle { pub readonly answer: Wheel, pub readonly road: Road, pub readonly band: Size }
  claim @answer.rim() == some(@road.template)
  claim roll(@road.template, @road, @band).is_win()

// This is none if the wheel isn't whole, or if it has such a sharp point that it trips over its
// own road, as a triangle does.
pub fn Puzzle.solved_by(take answer: Wheel, band: Size) -> Puzzle? {
  road = Road { template: try answer.rim() }
  if not roll(road.template, road, band).is_win() { return none }
  Puzzle { answer, road, band }
}

// Hides a wheel's wedges among spare ones, shuffled and with about half of them turned over.
// Saved wheels rely on the outcome, so it only uses draws that Stet keeps the same between
// releases.
pub fn deal(wheel: [Wedge], spares: [Wedge], band: Size, edit rng: random.Rng) -> Puzzle? {
  claim if result is some(puzzle) { puzzle.band == band }
  claim if result is some(puzzle) and are_wide(wheel) and are_wide(spares) {
    are_wide(puzzle.answer.wedges)
  }

  var pile: List<Wedge> = wheel
  pile.extend(spares)
  var slots = List.filled_by(pile.size, id => Slot { id, is_flipped: rng.float() < 0.5 })
  rng.shuffle(edit slots)
  for at, wedge in copy pile {
    pile[slots[at].id] = if slots[at].is_flipped { wedge.flipped() } else { wedge }
  }

  Puzzle.solved_by(Wheel.assembled(pile, slots[..wheel.size]), band)
}

// The player's wheel, which has the same wedges to choose from as the answer.
pub fn Puzzle.wheel(self, slots: [Slot]) -> Wheel {
  claim result.wedges == @answer.wedges

  // Adding the answer's wedges one at a time, as a player does, builds the answer.
  claim if slots == @answer.slots { result == @answer }

  Wheel.assembled(@answer.wedges, slots)
}

// Whatever wheel a player builds from the pile, that's the one that its slots give back to roll.
pub proof fn the_wheel_is_the_players_own(puzzle: Puzzle, built: Wheel) {
  require built.wedges == puzzle.answer.wedges
  claim puzzle.wheel(built.slots) == built
}
