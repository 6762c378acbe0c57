import ./cut { cut }
import ./wheel { Slot, Wheel }

fn three_wedges() -> List<Mounted> {
  pile = [cut(100, 400, 500, :spiral), cut(1, 500, 500, :spiral), cut(259, 500, 400, :spiral)]
  Wheel.assembled(pile, [Slot { id: 2 }, Slot { id: 1 }, Slot { id: 0 }]).mounted()
}

test "the shares are the stretch's degrees, in order" (first: i16, length: u8) {
  var degrees = List<Int>()
  for share in shares(three_wedges(), Stretch { first, last: Int(first) + 2 * Int(length) }) {
    for degree in share.degrees.first..=share.degrees.last {
      degrees.push(share.mounted.start + degree)
    }
  }

  expect degrees == List.filled_by(2 * Int(length) + 1, at => (first + at).floor_mod(360))
}

test "a wedge is named once, even if a stretch comes back round to it" {
  expect blamed_wedges(three_wedges(), [Stretch { first: -5, last: 3 }]) == [0, 2]
  expect blamed_wedges(three_wedges(), [Stretch { first: 259, last: 259 }]) == [1]
  expect blamed_wedges(three_wedges(), [Stretch { first: 0, last: 700 }]) == [2, 1, 0]
}
