// The roads by number, from 1.
import random
import ./festival { Street }
import ./puzzle { Puzzle, deal }
import ./wedge { millimeter }

pub type RoadNumber = Int where it >= 1
pub data Route { title: Text, tip: Text, puzzle: Puzzle }

pub const festival_roads = Street.all.size

// A number always gives the same road and the same pile, so that a saved wheel still fits it.
pub fn route(number: RoadNumber) -> Route {
  var rng = random.new(number)
  street = Street.all[number - 1]
  puzzle = deal(street.wheel(), street.spares(), street.band * millimeter, edit rng)
    else panic("a festival road can't be won")
  Route { title: street.title, tip: street.tip, puzzle }
}
