// A tip, with the road and the wheel that it was asked about.
import ./routes { RoadNumber, Route, puzzle_for }
import ./tips { Tip, tip_for }
import ./wheel { Slot }

// The tip is private, so it can only be had by naming that road and that wheel.
pub type Advice { number: RoadNumber, slots: List<Slot>, tip: Tip }
  claim @tip == tip_for(puzzle_for(@number), puzzle_for(@number).wheel(@slots))

pub fn Advice.new(route: Route, slots: [Slot]) -> Advice {
  claim result.number == route.number and result.slots == slots

  Advice { number: route.number, slots, tip: tip_for(route.puzzle, route.puzzle.wheel(slots)) }
}

pub fn Advice.tip_about(self, number: RoadNumber, slots: [Slot]) -> Tip? {
  claim (result is not none) == (number == @number and slots == @slots)

  // No tip is given out but the one for this very road and wheel.
  claim if result is some(tip) {
    tip == tip_for(puzzle_for(number), puzzle_for(number).wheel(slots))
  }

  if number == @number and slots == @slots { @tip } else { none }
}
