import ./routes { route }
import ./samples { slots_of }

test "only a whole wheel starts a trial" {
  expect Trial.start(route(1), []) is none
  expect Trial.start(route(1), slots_of("C E F B")) is none
  expect Trial.start(route(1), slots_of("C C C C")) is none
  expect Trial.start(route(1), slots_of("C E F A")) is not none
}

test "the cart arrives at the last step, and a replay doesn't take that back" {
  trial = Trial.start(route(1), slots_of("F' C E D' B")) else panic("the wheel is whole")
  expect not trial.moved_to(719.9).playback.has_arrived
  expect trial.moved_to(720.0).playback.has_arrived
  expect trial.moved_to(720.0).moved_to(0.0).playback.has_arrived
}
