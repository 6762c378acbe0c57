import random
import ../words
import ./ride { roll }
import ./routes { route }
import ./samples { letters_of, slots_of }

// The tip's words, how many cards it ticks, and the wheel that following it gives.
data Answer { said: Text, ticks: Int, slots: List<Slot> }

fn answer_for(puzzle: Puzzle, slots: [Slot]) -> Answer {
  wheel = puzzle.wheel(slots)
  tip = tip_for(puzzle, wheel)
  Answer { said: words.tip(wheel, tip), ticks: tip.ticks(wheel), slots: followed(wheel, tip).slots }
}

fn ask(road: Int, wheel: Str) -> (Text, Int, Text) {
  answer = answer_for(route(road).puzzle, slots_of(wheel))
  (answer.said, answer.ticks, letters_of(answer.slots))
}

test ask {
  8, "J' D A F' H B E' L"   => ("Put G first.", 0, "G D A F' H B E' L")
  8, "G D A F' H B E' L"    => ("This wheel is sound. Roll it!", 8, "G D A F' H B E' L")
  8, "G D A F H B E' L"     => ("Flip F.", 3, "G D A F' H B E' L")
  8, "G D A F' B I E' L"    => ("Put H after F.", 4, "G D A F' H E' L")
  5, "D G E B F A'"         => ("Right wheel, wrong start. Begin at A.", 0, "A' D G E B F")
  2, ""                     => ("Put D first.", 0, "D")
  2, "D"                    => ("Put E after D.", 1, "D E")
  2, "D E"                  => ("Put A after E, and flip it.", 2, "D E A'")
  2, "D E A'"               => ("Put C after A.", 3, "D E A' C")
  2, "D A' E C"             => ("Put E after D.", 1, "D E A' C")
  1, "C B' D"               => ("Put E after D.", 3, "C B' D E")
  1, "A C E F"              => ("Put B first, and flip it.", 0, "B' C E F")
  1, "B' C E F"             => ("Put D after B.", 1, "B' D C E F")
  10, "H' C' D B' I' K J A" => ("This wheel is sound. Roll it!", 8, "H' C' D B' I' K J A")
}

test "a wedge on the axle keeps a flip that fits, and loses one that doesn't" {
  expect ask(2, "D A' E'") == ("Put E after D.", 1, "D E' A'")
  expect ask(2, "D E C A'") == ("Put A after E.", 2, "D E A' C")
  expect ask(2, "C D'") == ("Put D first, and flip it.", 0, "D C")
}

test "of several starts that would win, the first on the axle is named" {
  expect ask(1, "D F C E B'") == ("Right wheel, wrong start. Begin at F.", 0, "F C E B' D")
}

// The model below follows README.md's rules for tips, and lists a road's true wheels outright.
fn rides_level(puzzle: Puzzle, slots: [Slot]) -> Bool {
  rim = puzzle.wheel(slots).rim() else return false
  roll(rim, puzzle.road, puzzle.band).is_win()
}

fn span_of(puzzle: Puzzle, slots: [Slot]) -> Int {
  slots.sum(slot => puzzle.answer.wedges[slot.id].radii.size)
}

// Whether they win is left to the caller, since a ride is slow and road 1 has 384 of them.
fn wheels_within_a_millimeter(puzzle: Puzzle, start: [Slot]) -> List<List<Slot>> {
  (at, wanted) = (span_of(puzzle, start), puzzle.answer.radii())
  if at == 360 { return [start] }
  var found = List<List<Slot>>()
  for id, wedge in puzzle.answer.wedges {
    if start.any(slot => slot.id == id) or at + wedge.radii.size > 360 { continue }
    for is_flipped in [false, true] {
      radii = if is_flipped { wedge.radii.reversed() } else { copy wedge.radii }
      errors = List.filled_by(radii.size, degree => radii[degree] - wanted[at + degree])
      if errors.all(error => -1000 <= error <= 1000) {
        found.append(wheels_within_a_millimeter(puzzle, start + [Slot { id, is_flipped }]))
      }
    }
  }

  found
}

fn name(slot: Slot) -> Text { "ABCDEFGHIJKL"[slot.id..slot.id + 1] }

fn model_answer(puzzle: Puzzle, near: [List<Slot>], slots: [Slot]) -> Answer {
  if rides_level(puzzle, slots) {
    return Answer { said: "This wheel is sound. Roll it!", ticks: slots.size, slots }
  }

  for at, slot in slots {
    turned = List.filled_by(slots.size, step => slots[(at + step) % slots.size])
    said = "Right wheel, wrong start. Begin at {name(slot)}."
    if rides_level(puzzle, turned) { return Answer { said, ticks: 0, slots: turned } }
  }

  var run = List<Slot>()
  for slot in slots {
    if not starts_a_winner(puzzle, near, run + [slot]) { break }
    run.push(slot)
  }

  rest = slots[run.size..]
  if rest.first() is some(slot) and starts_a_winner(puzzle, near, run + [over(slot)]) {
    changed = run + [over(slot)] + rest[1..]
    return Answer { said: "Flip {name(slot)}.", ticks: run.size, slots: changed }
  }

  for id in 0..puzzle.answer.wedges.size {
    lying = Slot { id, is_flipped: slots.has(Slot { id, is_flipped: true }) }
    for (slot, ending) in [(lying, "."), (over(lying), ", and flip it.")] {
      if not starts_a_winner(puzzle, near, run + [slot]) { continue }
      var after = rest.filter(other => other.id != id)
      while span_of(puzzle, run + [slot] + after) > 360 { after.remove(0) }
      place = run.last().map(last => "after {name(last)}") else "first"
      said = "Put {name(slot)} {place}{ending}"
      return Answer { said, ticks: run.size, slots: run + [slot] + after }
    }
  }

  panic("no tip applies")
}

fn over(slot: Slot) -> Slot { Slot { id: slot.id, is_flipped: not slot.is_flipped } }

fn starts_a_winner(puzzle: Puzzle, near: [List<Slot>], run: [Slot]) -> Bool {
  near.any(wheel => wheel.starts_with(run) and rides_level(puzzle, wheel))
}

// Some of a true wheel, begun anywhere, and then whatever fits.
fn muddled(puzzle: Puzzle, edit rng: random.Rng) -> List<Slot> {
  var start = copy puzzle.answer.slots
  if rng.below(3) == 0 { start.rotate_left(rng.below(start.size)) }
  start.truncate(rng.below(start.size + 1))
  var others =
    List.filled_by(puzzle.answer.wedges.size, id => { Slot { id, is_flipped: rng.below(2) == 0 } })

  rng.shuffle(edit others)
  if rng.below(3) == 0 { others.truncate(rng.below(others.size)) }
  puzzle.wheel(start + others).slots
}

fn follow_the_tips(road: Int, seed: Int) {
  puzzle = route(road).puzzle
  near = wheels_within_a_millimeter(puzzle, [])
  var rng = random.new(seed), changes = 0
  var slots = muddled(puzzle, edit rng)
  loop {
    answer = answer_for(puzzle, slots)
    expect answer == model_answer(puzzle, near, slots)
    if answer.slots == slots { break }
    slots = answer.slots
    changes += 1
    expect changes <= puzzle.answer.wedges.size
  }

  expect rides_level(puzzle, slots)
}

test "on each of the first roads, the tips are the model's and lead to a win in time" {
  road = each(1..=12)
  follow_the_tips(road, 100 * road + each(0..3))
}

test "that holds for any wheel on any road" (road: u8, seed: u32) {
  set_time_limit(2m)
  follow_the_tips(1 + Int(road), seed)
}
