import ./routes { route }
import ./samples { slots_of }

// A spans 60°, B and E 70°, C 120° and D 110°.
fn on_ramps(wheel: Str) -> Wheel { route(2).puzzle.wheel(slots_of(wheel)) }

test "on a tie a wedge keeps its own place, or else takes the earliest" {
  // A's middle can be at 30°, 140°, 210° or 330°, and it's at 210°.
  wheel = on_ramps("D E A C")
  expect [175, 270, 85, 0].map(degree => position_near(wheel, 0, degree)) == [2, 2, 0, 0]

  // From the pile, it has no place of its own.
  expect [175, 176].map(degree => position_near(on_ramps("D E C"), 0, degree)) == [1, 2]
}

test "a wedge that's alone on the axle has just one place" (degree: i16) {
  expect position_near(on_ramps("A"), 0, degree) == 0
}

test "the pointer's turn is counted to the nearest degree, wherever it began" {
  grabbed = grab(on_ramps("D E A C"), 2, each(-110.9, -110.1, 0.0)) else panic("C is on the axle")
  middles = [-8.6, -0.4, 0.4, 8.4, 8.6].map(turn => grabbed.middle_at(grabbed.angle + turn))
  expect middles == [291, 300, 300, 308, 309]
}
