// The roads by number, from 1. The festival's come first, and the open road goes on after them.
import random
import ./festival { FestivalRoad }
import ./open_road { invent_puzzle }
import ./puzzle { Puzzle, deal }
import ./wedge { are_wide, millimeter }

pub type RoadNumber = Int where it >= 1

pub type Route {
  pub readonly number: RoadNumber,
  pub readonly title: Text,
  pub readonly subtitle: Text,
  pub readonly puzzle: Puzzle,
}
  // One road's puzzle can't be played under another's number.
  claim @puzzle == puzzle_for(@number)

pub const festival_roads = FestivalRoad.all.size

pub fn route(number: RoadNumber) -> Route {
  claim result.number == number

  puzzle = puzzle_for(number)
  design = FestivalRoad.all.get(number - 1) else return Route {
    number,
    title: "Open Road, mile {number - festival_roads}",
    subtitle: "Beyond the festival, there's always another road.",
    puzzle,
  }

  Route { number, title: design.title, subtitle: design.subtitle, puzzle }
}

// A number always gives the same road and the same pile, so that a saved wheel still fits it.
pub fn puzzle_for(number: RoadNumber) -> Puzzle {
  claim result.band
    == if number <= festival_roads { FestivalRoad.all[number - 1].band * 1000 } else { 15_000 }

  claim are_wide(result.answer.wedges)

  var rng = random.new(number)
  design = FestivalRoad.all.get(number - 1) else return invent_puzzle(edit rng)
  deal(design.wheel(), design.spares(), design.band * millimeter, edit rng)
    else panic("a festival road can't be won")
}
