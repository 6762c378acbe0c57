import random
import ../rules/playback { Playback }
import ../rules/routes { route }
import ../rules/samples { slots_of }
import ../rules/trials { Trial }
import ../rules/wheel { Slot, Wheel }
import ./bench { numbers_on_bench }
import ./shapes { point }
import ./trace { axle_now, numbers_on_street }
import ./wheels { letter_disc }

fn overlap(a: Disc, b: Disc) -> Bool {
  (a.center.x - b.center.x).hypot(a.center.y - b.center.y) < a.radius + b.radius
}

fn expect_apart(numbers: [Disc], others: [Disc]) {
  for at, number in numbers {
    expect not (numbers[..at] + others).any(other => overlap(number, other))
  }
}

fn expect_readable(wheel: Wheel, shown: Playback) {
  // These are the arrow's corners and the middles of its sides, with room for a number's edge.
  arrow = [(0.0, 700.0), (-21.0, 737.0), (21.0, 737.0), (-42.0, 775.0), (42.0, 775.0)].map(
    ((x, y)) => Disc { center: point(x, y), radius: 5.0 }
  )
  on_bench = numbers_on_bench(wheel, shown).map(((_, number)) => number)
  expect numbers_on_bench(wheel, shown).map(((at, _)) => shown.ride.jolts[at])
    == shown.lit_jolts().filter(jolt => jolt.steps.first < 360)
  expect_apart(on_bench, arrow + wheel.mounted().map(mounted => letter_disc(mounted, 0.0, 84.0)))
  expect on_bench.all(number => max(number.center.x.abs(), number.center.y.abs()) <= 750.0)

  on_street = numbers_on_street(wheel, shown)
  letters = wheel.mounted().map(mounted => {
    disc = letter_disc(mounted, F64(shown.step()) + 0.5, 105.0)
    Disc { ..disc, center: disc.center.plus(axle_now(shown)) }
  })

  expect on_street.size == shown.ride.jolts.count(jolt => jolt.steps.first < 360)
  expect_apart(on_street, letters + [Disc { center: axle_now(shown), radius: 64.0 }])

  // The canvas's top is at least 1,640 mm up, and the lettered strips begin 740 mm down.
  expect on_street.all(number => -1640.0 + 72.0 <= number.center.y <= 740.0 - 72.0)
}

fn replay(road: Int, slots: [Slot]) {
  trial = Trial.start(route(road), slots) else panic("the wheel is whole")
  (wheel, ended) = (route(road).puzzle.wheel(slots), trial.playback.moved_to(trial.playback.end()))
  expect_readable(wheel, ended)
  for step in 0..=ended.last_step() by 9 { expect_readable(wheel, ended.moved_to(F64(step))) }
}

test "numbers keep off the arrow, the letters and each other, at the flag and in a replay" {
  (road, wheel) = each((5, "D G E B F A'"), (8, "J' D A F' H B E' L"))
  replay(road, slots_of(wheel))
}

test "that holds for any whole wheel" (road: u8, seed: u32) {
  set_time_limit(2m)
  number = 1 + Int(road) % 20
  puzzle = route(number).puzzle
  var rng = random.new(seed), wheel = puzzle.wheel([])
  while wheel.gap() > 0 {
    var slots = List.filled_by(wheel.wedges.size, id => Slot { id, is_flipped: rng.below(2) == 0 })
    rng.shuffle(edit slots)
    wheel = puzzle.wheel(slots)
  }

  replay(number, wheel.slots)
}
