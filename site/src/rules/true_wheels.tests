import ./cut { cut }
import ./routes { route }
import ./samples { slots_of }
import ./wedge { Wedge }

fn run_on(road: Int, wheel: Str) -> Size { good_run(route(road).puzzle, slots_of(wheel)) }

test run_on {
  8, "G' D A F' H B E' L"   => 8
  8, "G D A F' H B E' L"    => 8
  8, "J' D A F' H B E' L"   => 0
  8, "G D A F H B E' L"     => 3
  8, "G D A F' B I E' L"    => 4
  1, "C B' D"               => 3
  1, "B' D C E F"           => 5
  1, "B D"                  => 0
  10, "H' C' D B' I' K J A" => 1
}

// The road is derived from the first `count` wedges, in order.
fn puzzle_of(pile: [Wedge], count: Size, band: Size) -> Puzzle {
  answer = Wheel.assembled(pile, List.filled_by(count, id => Slot { id }))
  Puzzle.solved_by(answer, band) else panic("it can be won")
}

fn arc(span: Size, radius: Int) -> Wedge { Wedge { radii: List.filled(span, radius) } }

test "a true wheel may be out by 1 mm either way, and no more, at any one degree" {
  (error, degree) = (each(-1001, -1000, 1000, 1001), each(0, 179))
  var spare = arc(180, 500_000)
  spare.radii[degree] += error
  puzzle = puzzle_of([arc(180, 500_000), arc(180, 500_000), spare], 2, 15_000)
  expect would_win(puzzle, puzzle.wheel(slots_of("A C")))
  expect good_run(puzzle, slots_of("A C")) == if error.abs() == 1000 { 2 } else { 1 }
}

test "a wheel that's within 1 mm isn't true if it loses" {
  puzzle = puzzle_of([arc(180, 500_000), arc(180, 500_000), arc(180, 500_900)], 2, 500)
  expect good_run(puzzle, slots_of("A C")) == 1
  expect good_run(puzzle, slots_of("C")) == 0
}

test "a wedge that matches the road starts no true wheel if the rest can't be filled" {
  pile = [arc(100, 500_000), arc(180, 500_000), arc(180, 500_000)]
  puzzle = Puzzle.solved_by(Wheel.assembled(pile, slots_of("B C")), 15_000) else panic("it wins")
  expect good_run(puzzle, slots_of("A")) == 0
  expect next_wedge(puzzle, []) == Slot { id: 1 }
}

test "no wedge is used twice" {
  puzzle = puzzle_of([cut(180, 500, 500, :bulge(40)), cut(180, 500, 500, :bulge(40))], 2, 15_000)
  expect next_wedge(puzzle, slots_of("A")) == Slot { id: 1 }
  expect next_wedge(puzzle, slots_of("A B")) is none
}
