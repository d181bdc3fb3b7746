import odometer { Mode, Options }
import ./helpers { changing, rolled, wheel_position }

// The steps that each wheel is seen to take upward, between two values of the same shape.
fn steps_seen(from: Str, to: Str, mode: Mode) -> List<F64> {
  display = changing(from, to, Options { mode, duration: 20ms })
  var before = display.frame(0s).columns.filter_map(wheel_position)
  var totals = List.filled(before.size, 0.0)
  for tick in 1..=20 {
    after = display.frame(tick * 1ms).columns.filter_map(wheel_position)
    for at, position in after { totals[at] += rolled(before[at], position) }
    before = after
  }

  totals
}

test "full carrying turns the unchanged digits below a change, and none above it" {
  expect steps_seen("71.00", "72.00", :roll) == [0.0, 1.0, 0.0, 0.0]
  expect steps_seen("71.00", "72.00", :full_carry) == [0.0, 1.0, 10.0, 10.0]
  expect steps_seen("72.00", "71.00", :full_carry) == [0.0, -1.0, -10.0, -10.0]
}

test "counting by one never adds a lap" {
  expect steps_seen("199", "200", :full_carry) == [1.0, 1.0, 1.0]
  expect steps_seen("200", "199", :full_carry) == [-1.0, -1.0, -1.0]
}

type Count = Int where 0 <= it <= 9999

test "full carrying is a geared odometer with one lap at most" (from: Count, to: Count) {
  expected = [1000, 100, 10, 1].map(worth => {
    geared = to / worth - from / worth
    F64(if geared.abs() < 10 { geared } else { geared % 10 + 10 * geared.sign() })
  })

  expect steps_seen(from.zero_pad(4), to.zero_pad(4), :full_carry) == expected
}
