import crc
import ./ride { roll }
import ./samples { slots_of }
import ./wheel { Slot }

test "each festival road has a wheel that rides within half a millimeter of level" {
  puzzle = route(each(1..=festival_roads)).puzzle
  rim = puzzle.wheel(puzzle.answer.slots).rim() else panic("the answer is whole")
  expect roll(rim, puzzle.road, puzzle.band).worst_height() < 500
}

test "no festival road is won by taking the pile as it lies" {
  puzzle = route(each(1..=festival_roads)).puzzle
  slots = List.filled_by(puzzle.answer.wedges.size, id => Slot { id })
  if puzzle.wheel(slots).rim() is some(rim) {
    expect not roll(rim, puzzle.road, puzzle.band).is_win()
  }
}

test "each of the first miles of open road has a winning wheel and three spares" {
  puzzle = route(festival_roads + each(1..=150)).puzzle
  rim = puzzle.wheel(puzzle.answer.slots).rim() else panic("the answer is whole")
  expect roll(rim, puzzle.road, puzzle.band).is_win()
  expect puzzle.answer.wedges.size == puzzle.answer.slots.size + 3
}

// A saved wheel names its wedges by their places in the pile. So if one of the next two tests
// fails, players' saved wheels have changed their meaning. Mend the roads, and not the expected
// values.
test "each road keeps its band, its pile's order and its winning wheel" {
  expect_road(1, 30, "90 45 90 45 90 90", "F' C E D' B")
  expect_road(2, 30, "60 70 120 110 70", "D E A' C'")
  expect_road(3, 25, "100 70 110 100 80 70", "C' F' A E'")
  expect_road(4, 20, "70 60 40 70 100 90 90", "E' D C' G' B")
  expect_road(5, 20, "50 95 75 75 35 50 55 50", "A' D G E B F")
  expect_road(6, 20, "80 65 70 45 45 55 80 55", "A E' C D' F' B")
  expect_road(7, 15, "25 30 60 60 55 35 60 55 80 50", "E A D B' J' C I'")
  expect_road(8, 15, "55 25 65 30 65 45 50 50 40 50 45 40", "G' D A F' H B E' L")
  expect_road(9, 15, "86 33 66 72 73 30 66 30 86", "C A' F B D E'")
  expect_road(10, 15, "40 32 30 51 30 39 51 39 43 70 55", "H' E' D B' I' K J A")
}

fn expect_road(number: RoadNumber, band_mm: Int, spans: Str, answer: Str) {
  puzzle = route(number).puzzle
  expect puzzle.band == band_mm * 1000
  expect puzzle.answer.wedges.map(wedge => "{wedge.span()}").join(" ") == spans
  expect puzzle.answer.slots == slots_of(answer)
}

test "every wedge keeps its shape, in the festival and for 150 miles beyond" {
  set_time_limit(2m)
  expect checksum_of_roads(1, 8) == 242371955
  expect checksum_of_roads(9, 158) == 2858597764
}

// This covers each road and each wedge of its pile, spares too, to the millimeter.
fn checksum_of_roads(first: RoadNumber, last: RoadNumber) -> u32 {
  var checksum: u32 = 0
  for number in first..=last {
    puzzle = route(number).puzzle
    for radii in puzzle.answer.wedges.map(wedge => wedge.radii) + [puzzle.road.template.radii] {
      outline = radii.map(radius => "{(radius + 500) / 1000}").join(" ")
      checksum = crc.crc32(checksum, "{outline};")
    }
  }

  checksum
}
