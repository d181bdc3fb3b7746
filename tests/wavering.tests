// Values that waver, and falls that arrive while a wheel is still on its way upward.
import odometer { Display }
import ./helpers { wheel_position }

// Whether a wheel is within half a step of the stretch that goes `steps` upward from `digit`.
fn is_near(position: F64, digit: Int, steps: Int) -> Bool {
  past = position - (F64(digit) - 0.5)
  past - 10.0 * (past / 10.0).floor() <= F64(steps) + 1.0
}

fn positions(display: Display, now: Duration) -> List<F64> {
  display.frame(now).columns.filter_map(wheel_position)
}

test "wheels catch up with two values that take turns" {
  // Each wheel ends up rocking on the step that begins at its digit in `lower`.
  (settled, turns, period, lower) = each(
    ("2", ["7", "8"], 100, [7]),
    ("30", ["59", "60"], 16, [5, 9]),
    ("150", ["200", "199"], 16, [1, 9, 9]),
    ("150", ["200", "199"], 250, [1, 9, 9]),
    ("250", ["200", "199"], 16, [1, 9, 9]),
    ("250", ["200", "199"], 250, [1, 9, 9]),
  )

  var display = Display(settled)
  for ms in 0..=10_000 by 2 {
    if ms % period == 0 { display.set(turns[ms / period % 2], ms * 1ms) }
    if ms < 1800 { continue }
    shown = positions(display, ms * 1ms)
    expect shown.size == lower.size
    for at, digit in lower { expect is_near(shown[at], digit, 1) }
  }
}
