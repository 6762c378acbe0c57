import ./cut { cut }
import ./samples { rim_of }

test "however the pile is shuffled, the road is the designed wheel's" (seed: u8) {
  var rng = random.new(seed)
  wheel = [cut(200, 400, 600, :spiral), cut(160, 600, 400, :fin(40))]
  puzzle = deal(wheel, [cut(30, 500, 500, :spiral)], 1000, edit rng) else panic("it can be won")
  expect puzzle.road.template == rim_of(wheel)
  expect puzzle.answer.wedges.map(wedge => wedge.span()).sorted() == [30, 160, 200]
}

test "a triangle trips over its own road, and half a wheel has none" {
  var rng = random.new(1)
  expect deal(List.filled(3, cut(120, 700, 700, :straight)), [], 1000, edit rng) is none
  expect deal([cut(180, 500, 500, :spiral)], [], 1000, edit rng) is none
}
