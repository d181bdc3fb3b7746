import ./reading { Reading }

fn parsed(value: Str) -> Number { Reading.of(value, '.').number }

test "a rise to a positive number is up, and the way back is down" {
  (low, high) = each(("9", "10"), ("0", ".01"), ("1.25", "1.3"), ("009", "10"), ("-7", "2"))
  expect direction(parsed(low), parsed(high)) == :up
  expect direction(parsed(high), parsed(low)) == :down
}

test "below zero, the wheels follow the digits" {
  (near, far) = each(("-5", "-6"), ("0", "-1"), ("-0.0", "-0.1"))
  expect direction(parsed(near), parsed(far)) == :up
  expect direction(parsed(far), parsed(near)) == :down
}

test "numbers too long for any integer are compared exactly" {
  nines = "9".repeat(100)
  expect direction(parsed("{nines}8"), parsed("{nines}9")) == :up
}
