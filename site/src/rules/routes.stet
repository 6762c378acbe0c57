// The roads by number, from 1. The festival's come first, and the open road goes on after them.
import random
import ./festival { Street }
import ./open_road { invent_puzzle }
import ./puzzle { Puzzle, deal }
import ./wedge { millimeter }

pub type RoadNumber = Int where it >= 1
pub data Route { title: Text, tip: Text, puzzle: Puzzle }

pub const festival_roads = Street.all.size

// A number always gives the same road and the same pile, so that a saved wheel still fits it.
pub fn route(number: RoadNumber) -> Route {
  var rng = random.new(number)
  street = Street.all.get(number - 1) else return Route {
    title: "Open Road, mile {number - festival_roads}",
    tip: "Beyond the festival, there's always another road.",
    puzzle: invent_puzzle(edit rng),
  }

  puzzle = deal(street.wheel(), street.spares(), street.band * millimeter, edit rng)
    else panic("a festival road can't be won")
  Route { title: street.title, tip: street.tip, puzzle }
}
