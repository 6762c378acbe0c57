import ./rules/cut { cut }
import ./rules/jolts { Stretch, find_jolts }
import ./rules/rolling { Pose }
import ./rules/routes { route }
import ./rules/wheel { Slot }

fn cause_of(lurch: Lurch, parts: [(Int, Int)]) -> Text {
  thirds = List.filled(3, cut(120, 500, 500, :spiral))
  wheel = Wheel.assembled(thirds, [Slot { id: 2 }, Slot { id: 0 }, Slot { id: 1 }])
  rim = parts.map(((first, last)) => Stretch { first, last })
  cause(wheel, Jolt { lurch, steps: rim[0], peak: rim[0].first, rim })
}

test "a jolt's cause names its degrees and its wedges, in whichever turn it came" {
  expect cause_of(:bump, [(480, 599)])
    == "the rim from 120° to 240°, on wedge A, props the cart up."
  expect cause_of(:drop, [(-10, 120)])
    == "the rim from 350° to 121°, on wedges B, C and A, falls short of the road."
  expect cause_of(:drop, [(5, 364)]) == "the whole rim falls short of the road."
}

test "a cause that's in parts says so, and leaves out a wedge that's between them" {
  expect cause_of(:bump, [(110, 119), (240, 240)])
    == "parts of the rim from 110° to 241°, on wedges C and B, prop the cart up."
  expect cause_of(:bump, [(0, 9), (200, 359)]) == "parts of the whole rim prop the cart up."
}

test "a jolt that's barely outside the band reads as outside it" {
  expect (length(20_000), length(20_001), length(-20_001)) == ("20 mm", "21 mm", "21 mm")
}

// It's the same on later miles, whose piles have at most eleven wedges and total more than a turn.
test "no eleven wedges fit on the axle together" {
  spans = route(each(1..=20)).puzzle.answer.wedges.map(wedge => Int(wedge.span())).sorted()
  expect spans.size <= 10 or spans[..11].sum(span => span) > 360
}

test "the longest verdict is as long as any that a wheel of ten wedges can get" {
  tenths = List.filled(10, cut(36, 500, 500, :spiral))
  wheel = Wheel.assembled(tenths, List.filled_by(10, id => Slot { id }))
  room = longest_verdict.char_count()

  // These causes name every wedge, and their degrees have three digits.
  expect later_cause(wheel, :bump, [(300, 400), (402, 650)]).char_count() == room
  expect later_cause(wheel, :drop, [(300, 650)]).char_count() < room

  // This ride jolts at every step, by more than any rim could.
  path = List.filled_by(720, step => {
    Pose { x: step, height: if step % 2 == 0 { 9_999_000 } else { -9_999_000 }, contact: step }
  })

  expect outcome(Ride { jolts: find_jolts(path, 15_000), path }).char_count() < room
  for count in 0..=10 {
    expect verdict(Wheel.assembled(tenths, wheel.slots[..count]), none).char_count() < room
  }
}

fn later_cause(wheel: Wheel, lurch: Lurch, parts: [(Int, Int)]) -> Text {
  rim = parts.map(((first, last)) => Stretch { first, last })
  jolt = Jolt { lurch, steps: Stretch { first: 360, last: 360 }, peak: 360, rim }
  ride = Ride { path: List.filled(361, Pose { x: 0, height: 0, contact: 0 }), jolts: [jolt] }
  verdict(wheel, Playback { ride: Frozen.of(ride), clock: 360.0, has_arrived: true })
}
