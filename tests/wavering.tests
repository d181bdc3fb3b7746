// Values that waver, and falls that arrive while a wheel is still on its way upward.
import odometer { Direction, Display, Mode, Options }
import ./helpers { column_in, digit_columns, geared_steps, wheel_position }

// Whether a wheel is within half a step of the stretch that goes `steps` upward from `digit`.
fn is_near(position: F64, digit: Int, steps: Int) -> Bool {
  past = position - (F64(digit) - 0.5)
  past - 10.0 * (past / 10.0).floor() <= F64(steps) + 1.0
}

fn positions(display: Display, now: Duration) -> List<F64> {
  display.frame(now).columns.filter_map(wheel_position)
}

test "wheels catch up with two values that take turns" {
  // Each wheel ends up rocking on the step that begins at its digit in `lower`.
  (settled, turns, period, lower) = each(
    ("2", ["7", "8"], 100, [7]),
    ("30", ["59", "60"], 16, [5, 9]),
    ("150", ["200", "199"], 16, [1, 9, 9]),
    ("150", ["200", "199"], 250, [1, 9, 9]),
    ("250", ["200", "199"], 16, [1, 9, 9]),
    ("250", ["200", "199"], 250, [1, 9, 9]),
  )

  var display = Display(settled)
  for ms in 0..=10_000 by 2 {
    if ms % period == 0 { display.set(turns[ms / period % 2], ms * 1ms) }
    if ms < 1800 { continue }
    shown = positions(display, ms * 1ms)
    expect shown.size == lower.size
    for at, digit in lower { expect is_near(shown[at], digit, 1) }
  }
}

type Cents = Int where 1 <= it <= 120_000
type Gap = Int where 0 <= it <= 110

// With no trailing zeros, so that columns come and go at both ends.
fn price(cents: Int) -> Text { "{F64(cents) / 100.0}" }

test "from three durations on, wheels stay by the stretch between two values that take turns" (
  carries: Bool,
  history: List<(Cents, Direction?, Gap)>,
  first: Cents,
  second: Cents,
  gaps: (Gap, Gap),
  is_hurried: Bool,
) {
  mode = if carries { Mode.full_carry } else { Mode.roll }
  var display = Display("0", Options { mode, duration: 100ms }), start = 0s
  for (cents, chosen, gap) in history {
    display.set(price(cents), start, chosen)
    start += gap * 1ms
  }

  // The two waits come to 2ms at least, which is a hundred values in a duration.
  (one, other) = if is_hurried { (gaps.0 % 4, gaps.1 % 4) } else { gaps }
  turns = [(first, one), (second, max(other, 2 - one))]
  (low, high) = (min(first, second), max(first, second))
  var ids = Map<Int, Int>(), count = 0, due = 0
  for ms in 0..=450 {
    now = start + ms * 1ms
    while due == ms {
      (cents, wait) = turns[count % 2]
      display.set(price(cents), now)
      for power, column in digit_columns(display) { ids[power] = column.id }
      count += 1
      due += wait
    }

    if ms < 300 { continue }
    frame = display.frame(now)
    for power, id in ids {
      position = wheel_position(column_in(frame, id) else continue) else panic("not a wheel")
      geared = geared_steps(low, high, 1, power + 2)
      digit = low / 10.pow(power + 2) % 10
      expect is_near(position, digit, if carries { geared } else { geared % 10 })
    }
  }
}
