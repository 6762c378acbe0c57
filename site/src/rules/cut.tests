fn in_millimeters(wedge: Wedge) -> List<Int> { wedge.radii.map(radius => (radius + 500) / 1000) }

test "a spiral between equal radii is an arc of a circle" {
  expect in_millimeters(cut(3, 500, 500, :spiral)) == [500, 500, 500]
}

test "a straight quarter is a side of a square" {
  side = in_millimeters(cut(90, 600, 600, :straight))

  // The middle is 600 / √2 from the axle, and the ends are that over cos 44.5°.
  expect (side[0], side[44], side[45], side[89]) == (595, 424, 424, 595)
}

test "each curve leaves the spiral by its height" {
  expect in_millimeters(cut(61, 500, 500, :bulge(80)))[30] == 580
  expect in_millimeters(cut(61, 500, 500, :hollow(80)))[30] == 420
  expect in_millimeters(cut(61, 500, 500, :fin(80)))[20] == 580
  wave = in_millimeters(cut(62, 500, 500, :wave(40)))
  expect (wave[15], wave[46]) == (540, 460)
}

test "flipping a rising wedge makes a falling one" {
  expect in_millimeters(cut(40, 400, 600, :spiral).flipped())
    == in_millimeters(cut(40, 600, 400, :spiral))
}
