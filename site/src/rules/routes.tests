import ./ride { roll }
import ./wheel { Slot }

test "each festival road has a wheel that rides within half a millimeter of level" {
  puzzle = route(each(1..=festival_roads)).puzzle
  rim = puzzle.wheel(puzzle.answer.slots).rim() else panic("the answer is whole")
  expect roll(rim, puzzle.road, puzzle.band).worst_height() < 500
}

test "no festival road is won by taking the pile as it lies" {
  puzzle = route(each(1..=festival_roads)).puzzle
  slots = List.filled_by(puzzle.answer.wedges.size, id => Slot { id })
  if puzzle.wheel(slots).rim() is some(rim) {
    expect not roll(rim, puzzle.road, puzzle.band).is_win()
  }
}

test "each of the first miles of open road has a winning wheel and three spares" {
  puzzle = route(festival_roads + each(1..=150)).puzzle
  rim = puzzle.wheel(puzzle.answer.slots).rim() else panic("the answer is whole")
  expect roll(rim, puzzle.road, puzzle.band).is_win()
  expect puzzle.answer.wedges.size == puzzle.answer.slots.size + 3
}
