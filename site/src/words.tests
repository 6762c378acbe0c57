import ./rules/cut { cut }
import ./rules/jolts { Stretch }
import ./rules/wheel { Slot }

fn cause_of(lurch: Lurch, parts: [(Int, Int)]) -> Text {
  thirds = List.filled(3, cut(120, 500, 500, :spiral))
  wheel = Wheel.assembled(thirds, [Slot { id: 2 }, Slot { id: 0 }, Slot { id: 1 }])
  rim = parts.map(((first, last)) => Stretch { first, last })
  cause(wheel, Jolt { lurch, steps: rim[0], peak: rim[0].first, rim })
}

test "a jolt's cause names its degrees and its wedges, in whichever turn it came" {
  expect cause_of(:bump, [(480, 599)])
    == "the rim from 120° to 240°, on wedge A, props the cart up."
  expect cause_of(:drop, [(-10, 120)])
    == "the rim from 350° to 121°, on wedges B, C and A, falls short of the road."
  expect cause_of(:drop, [(5, 364)]) == "the whole rim falls short of the road."
}

test "a cause that's in parts says so, and leaves out a wedge that's between them" {
  expect cause_of(:bump, [(110, 119), (240, 240)])
    == "parts of the rim from 110° to 241°, on wedges C and B, prop the cart up."
  expect cause_of(:bump, [(0, 9), (200, 359)]) == "parts of the whole rim prop the cart up."
}

test "a jolt that's barely outside the band reads as outside it" {
  expect (length(20_000), length(20_001), length(-20_001)) == ("20 mm", "21 mm", "21 mm")
}
