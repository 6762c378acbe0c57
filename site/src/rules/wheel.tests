import ./cut { cut }

fn pile() -> List<Wedge> {
  [
    cut(180, 400, 600, :spiral),
    cut(90, 500, 500, :spiral),
    cut(90, 300, 300, :spiral),
    cut(89, 500, 500, :spiral),
    cut(91, 500, 500, :spiral),
  ]
}

fn wheel_of(ids: [Size]) -> Wheel { Wheel.assembled(pile(), ids.map(id => Slot { id })) }
fn order(wheel: Wheel) -> List<Size> { wheel.slots.map(slot => slot.id) }

test "a wheel that's a degree short has no rim" {
  expect wheel_of([]).rim() is none
  expect wheel_of([0, 1, 3]).gap() == 1
  expect wheel_of([0, 1, 3]).rim() is none
  expect wheel_of([0, 3, 4]).rim() is not none
}

test "a wedge that's a degree too wide, already used or unknown is refused" {
  expect order(wheel_of([0, 1, 4, 1, 99])) == [0, 1]
}

test "the rim follows the wedges' order and flips" {
  var wheel = wheel_of([1, 0, 2])
  wheel.flip(1)
  rim = wheel.rim() else panic("it's a whole turn")
  millimeters = [0, 89, 90, 269, 270, -1, 360].map(degree => rim.radius(degree) / 1000)
  expect millimeters == [500, 500, 599, 400, 300, 300, 500]
}

test "a wedge can be placed from the pile or from the axle, and taken off" {
  var wheel = wheel_of([0, 1])
  wheel.place(2, 1)
  expect order(wheel) == [0, 2, 1]
  wheel.place(0, 99)
  expect order(wheel) == [2, 1, 0]
  wheel.place(3, 0)
  expect order(wheel) == [2, 1, 0]
  wheel.remove(1)
  expect order(wheel) == [2, 0]
}
