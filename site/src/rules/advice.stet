// A tip, with the road and the wheel that it was asked about.
import ./routes { RoadNumber, Route }
import ./tips { Tip, tip_for }
import ./wheel { Slot }

// The tip is private, so it can only be had by naming that road and that wheel.
pub type Advice { number: RoadNumber, slots: List<Slot>, tip: Tip }

pub fn Advice.new(route: Route, slots: [Slot]) -> Advice {
  Advice { number: route.number, slots, tip: tip_for(route.puzzle, route.puzzle.wheel(slots)) }
}

pub fn Advice.tip_about(self, number: RoadNumber, slots: [Slot]) -> Tip? {
  if number == @number and slots == @slots { @tip } else { none }
}
