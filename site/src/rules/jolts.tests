// The wheel rests on a point ten degrees ahead of the one that's under its axle.
fn path_of(heights: [Int]) -> List<Pose> {
  List.filled_by(heights.size, step => Pose { x: step, height: heights[step], contact: step + 10 })
}

fn stretch(first: Int, last: Int) -> Stretch { Stretch { first, last } }

test "the band's edges are inside it" {
  expect find_jolts(path_of([20, -20, 0]), 20).is_empty()
  expect find_jolts([], 20).is_empty()
}

test "a bump that turns straight into a drop is two jolts, and the last may reach the finish" {
  expect find_jolts(path_of([0, 21, 50, 50, -30, -21, 0, 25]), 20) == [
    Jolt { lurch: :bump, steps: stretch(1, 3), peak: 2, rim: [stretch(11, 13)] },
    Jolt { lurch: :drop, steps: stretch(4, 5), peak: 4, rim: [stretch(4, 5)] },
    Jolt { lurch: :bump, steps: stretch(7, 7), peak: 7, rim: [stretch(17, 17)] },
  ]
}

test "a bump's rim is just what the wheel rested on, in order, however it rocked to and fro" {
  path = [40, 7, 41, 8, 40, -3].map(contact => Pose { x: 0, height: 21, contact })
  expect find_jolts(path, 20).map(jolt => jolt.rim)
    == [[stretch(-3, -3), stretch(7, 8), stretch(40, 41)]]
}
