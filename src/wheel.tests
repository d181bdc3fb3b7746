// Where the wheel is on its lap. It shows the digit d squarely at `d * unit`.
fn Wheel.position(self, now: Duration) -> Int {
  window = @window(now)
  window.low.floor_mod(10) * unit + window.risen
}

test "nine to zero is one step up, or nine steps down" {
  (direction, halfway) = each((Direction.up, 9.5), (Direction.down, 4.5))
  var wheel = Wheel(9, 1s)
  wheel.roll_to(0, direction, 0s)
  expect F64(wheel.position(500ms)) == halfway * F64(unit)
  expect not wheel.is_settled(500ms)
  expect wheel.position(1s) == 0 and wheel.is_settled(1s)
}

test "a spinning wheel carries on past its old stop" {
  var wheel = Wheel(0, 1s)
  wheel.roll_to(8, :up, 0s)
  wheel.roll_to(5, :up, 500ms)
  expect wheel.position(500ms) == 4 * unit
  expect wheel.motion.distance == 11 * unit
}

test "a spinning wheel turns back from where it is" {
  (digit, steps) = each((1, -3), (4, 0), (9, -5))
  var wheel = Wheel(0, 1s)
  wheel.roll_to(8, :up, 0s)
  wheel.roll_to(digit, :down, 500ms)
  expect wheel.motion.distance == steps * unit
}

test "a spinning wheel doesn't turn back from a digit that's ahead of it" {
  var wheel = Wheel(0, 1s)
  wheel.roll_to(8, :up, 0s)
  wheel.roll_to(6, :down, 500ms)
  expect wheel.motion.distance == 2 * unit
}

test "turning back to the other end of its last step is brisker, the sooner it comes" {
  (now, left) = each((250ms, -2240), (500ms, -10_240), (750ms, -22_464), (1s, -32_768))
  var wheel = Wheel(0, 1s)
  wheel.roll_to(1, :up, 0s)
  wheel.roll_to(0, :down, now)
  expect wheel.motion.remaining(now + 500ms) == left
}

test "a burst of digits doesn't pile up laps" {
  var wheel = Wheel(0, 1s)
  for count in 1..=1003 { wheel.roll_to(count % 10, :up, 0s) }
  expect wheel.motion.distance == 13 * unit
}

// Each digit that comes into the window in the second after `start`, in the order that they pass.
fn Wheel.passes(self, start: Duration) -> Text {
  var seen = List<Int>()
  for ms in 0..=1000 {
    Window { low, high, .. } = @window(start + ms * 1ms)
    for digit in if @motion.distance > 0 { [low, high] } else { [high, low] } {
      seen.push_unique(digit)
    }
  }

  seen.map(digit => "{digit.floor_mod(10)}").join("")
}

test "a clock's rim skips 6 to 9, unless the wheel starts or stops there" {
  (from, to, upward) = each((5, 0, "50"), (4, 1, "4501"), (6, 0, "60"), (4, 8, "458"), (6, 9, "69"))
  var wheel = Wheel(from, 1s)
  wheel.roll_to(to, :up, 0s, rim: :clock)
  expect wheel.passes(0s) == upward and wheel.motion.distance == (upward.size - 1) * unit
  wheel.roll_to(from, :down, 1s, rim: :clock)
  expect wheel.passes(1s) == upward.bytes.reversed()
}

test "a wheel between 5 and 0 leaves that step before it follows another rim" {
  (direction, passed) = each((Direction.up, "501234567"), (Direction.down, "0543210987"))
  var wheel = Wheel(5, 1s)
  wheel.roll_to(0, :up, 0s, rim: :clock)
  wheel.roll_to(7, direction, 500ms)
  expect wheel.passes(500ms) == passed
}

test "a wheel between 7 and 8 shows them only once when it becomes a clock's" {
  var wheel = Wheel(6, 1s)
  wheel.roll_to(9, :up, 0s)
  wheel.roll_to(5, :up, 500ms)
  wheel.roll_to(1, :up, 500ms, rim: :clock)
  expect wheel.passes(500ms) == "7801234501"
}

test "a burst of digits leaves a clock less than two of its own laps to go" {
  var wheel = Wheel(0, 1s)
  for count in 1..=1001 { wheel.roll_to(count % 6, :up, 0s, rim: :clock) }
  expect wheel.motion.distance == 11 * unit
}
