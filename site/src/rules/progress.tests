import ./routes { route }
import ./samples { slots_of }

fn trial_at(clock: F64, number: RoadNumber, wheel: Str) -> Trial {
  trial = Trial.start(route(number), slots_of(wheel)) else panic("the wheel is whole")
  trial.moved_to(clock)
}

test "a ride counts at the flag, for its own road, until that road is won" {
  (level, bumpy) = ("D E A' C'", "D B A' C")
  var progress = Progress()
  progress.count_ride(trial_at(719.0, 2, level))
  expect progress.attempt(2) == Attempt {}
  progress.count_ride(trial_at(999.0, 2, bumpy))
  expect progress.attempt(2) == Attempt { rolls: 1 }
  progress.count_ride(trial_at(720.0, 2, level))
  progress.count_ride(trial_at(999.0, 2, bumpy))
  expect progress.attempt(2) == Attempt { rolls: 2, is_won: true }
  expect (progress.first_unwon(1), progress.first_unwon(2)) == (1, 3)
}

test "a tip counts for its own road, until that road is won" {
  var progress = Progress()
  expect progress.count_tip(2, []) and progress.count_tip(2, [])
  expect not progress.count_tip(2, slots_of("A"))
  progress.count_ride(trial_at(720.0, 2, "D E A' C'"))
  expect progress.count_tip(2, [])
  expect progress.attempt(2) == Attempt { rolls: 1, is_won: true, tips: 2 }
  expect progress.attempt(1) == Attempt {}
}
