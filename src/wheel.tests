test "nine to zero is one step up, or nine steps down" {
  (direction, halfway) = each((Direction.up, 9.5), (Direction.down, 4.5))
  var wheel = Wheel(9, 1s)
  wheel.roll_to(0, direction, 0s)
  expect F64(wheel.position(500ms)) == halfway * F64(unit)
  expect not wheel.is_settled(500ms)
  expect wheel.position(1s) == 0 and wheel.is_settled(1s)
}

test "a spinning wheel carries on past its old stop" {
  var wheel = Wheel(0, 1s)
  wheel.roll_to(8, :up, 0s)
  wheel.roll_to(5, :up, 500ms)
  expect wheel.position(500ms) == 4 * unit
  expect wheel.motion.distance == 11 * unit
}

test "a spinning wheel turns back from where it is" {
  (digit, steps) = each((1, -3), (4, 0), (6, -8))
  var wheel = Wheel(0, 1s)
  wheel.roll_to(8, :up, 0s)
  wheel.roll_to(digit, :down, 500ms)
  expect wheel.motion.distance == steps * unit
}

test "a burst of digits doesn't pile up laps" {
  var wheel = Wheel(0, 1s)
  for count in 1..=1003 { wheel.roll_to(count % 10, :up, 0s) }
  expect wheel.motion.distance == 13 * unit
}
