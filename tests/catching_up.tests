// While two values take turns, each wheel catches up with the stretch between them.
import odometer { Column, Direction, Display, Mode, Options }
import ./clock_helpers { Value, is_skipped, position_on }
import ./helpers { column_in, geared_steps, sketch, wheel_position, wheel_positions }
import ./turn_helpers { Gap, Rhythm, Turn, Wavering, even_turns }

// Whether a wheel is within half a step of the stretch that goes `steps` upward from `digit`.
fn is_near(position: F64, digit: Int, steps: Int) -> Bool {
  past = position - (F64(digit) - 0.5)
  past - 10.0 * (past / 10.0).floor() <= F64(steps) + 1.0
}

test "wheels catch up with two values that take turns" {
  // Each wheel ends up rocking on the step that begins at its digit in `lower`.
  (settled, first, second, period, lower) = each<(Str, Str, Str, Duration, List<Int>)>(
    ("2", "7", "8", 100ms, [7]),
    ("30", "59", "60", 16ms, [5, 9]),
    ("150", "200", "199", 16ms, [1, 9, 9]),
    ("150", "200", "199", 250ms, [1, 9, 9]),
    ("250", "200", "199", 16ms, [1, 9, 9]),
    ("250", "200", "199", 250ms, [1, 9, 9]),
  )

  var wavering = Wavering(Display(settled), even_turns(first, second, period))
  for ms in 1800..=10_000 by 2 {
    shown = wheel_positions(wavering.frame_after(ms * 1ms))
    expect shown.size == lower.size
    for at, digit in lower { expect is_near(shown[at], digit, 1) }
  }
}

test "giving two values their true directions changes no frame" {
  var plain = Wavering(Display("150"), even_turns("200", "199", 100ms))
  var directed = Wavering(Display("150"), [
    Turn { value: "200", lasts: 100ms, direction: :up },
    Turn { value: "199", lasts: 100ms, direction: :down },
  ])

  for ms in 0..=10_000 by 10 {
    expect directed.frame_after(ms * 1ms) == plain.frame_after(ms * 1ms)
  }
}

test "wheels catch up with two values whose digits mislead, given their true directions" {
  var wavering = Wavering(Display("500K"), [
    Turn { value: "999K", lasts: 100ms, direction: :down },
    Turn { value: "1.0M", lasts: 100ms, direction: :up },
  ])

  for ms in 1800..=10_000 by 2 {
    shown = wheel_positions(wavering.frame_after(ms * 1ms))
    expect is_near(shown[0], 9, 1) and is_near(shown[1], 9, 1) and is_near(shown[2], 9, 2)
  }
}

type Cents = Int where 1 <= it <= 120_000

// With no trailing zeros, so that columns come and go at both ends.
fn price(cents: Int) -> Text { "{F64(cents) / 100.0}" }

test "from three durations on, wheels stay by the stretch between two values that take turns" (
  carries: Bool,
  history: List<(Cents, Direction?, Gap)>,
  first: Cents,
  second: Cents,
  rhythm: Rhythm,
) {
  mode = if carries { Mode.full_carry } else { Mode.roll }
  var wavering = Wavering(
    Display("0", Options { mode }),
    rhythm.turns(price(first), price(second)),
    history.map(((cents, direction, gap)) => Turn {
      value: price(cents),
      lasts: gap * 1ms,
      direction,
    }),
  )

  (low, high) = if rhythm.starts_high(first, second) { (second, first) } else { (first, second) }
  for ms in 1800..=2700 by 6 {
    frame = wavering.frame_after(ms * 1ms)
    for power, id in wavering.ids {
      position = wheel_position(column_in(frame, id) else continue) else panic("not a wheel")
      geared = geared_steps(low, high, 1, power + 2)
      digit = low / 10.pow(power + 2) % 10
      expect is_near(position, digit, if carries { geared } else { geared % 10 })
    }
  }
}

test "a small change that wavers across zero shows a larger one" {
  var wavering = Wavering(Display("0.1"), even_turns("-0.2", "0.1", 100ms))
  expect sketch(wavering.frame_after(10s)).ends_with(".[67]")
}

// Whether the wheel is within half a step of a digit that it would show on its way upward from one
// value to the other.
fn is_by_stretch(column: Column, from: Value, to: Value) -> Bool {
  column.glyphs.any(glyph => {
    digit = glyph.character.to_int() else panic("not a wheel")
    glyph.y.abs() <= 0.5
      and (digit - from.tens).floor_mod(10) <= (to.tens - from.tens).floor_mod(10)
      and not is_skipped(digit, from, to)
  })
}

fn expect_to_catch_up(
  history: [(Value, Direction?, Gap)],
  first: Value,
  second: Value,
  rhythm: Rhythm,
) {
  var wavering = Wavering(
    Display("001"),
    rhythm.turns(first.text(), second.text()),
    history.map(((value, direction, gap)) => Turn {
      value: value.text(),
      lasts: gap * 1ms,
      direction,
    }),
  )

  starts_high = rhythm.starts_high(first.count(), second.count())
  (low, high) = if starts_high { (second, first) } else { (first, second) }
  for ms in 1800..=2700 by 6 {
    frame = wavering.frame_after(ms * 1ms)
    tens = column_in(frame, wavering.ids[1]) else panic("the tens have left")
    expect is_by_stretch(tens, low, high)
  }
}

test "a clock's tens catches up with two values that take turns, whatever its digits" (
  history: List<(Value, Direction?, Gap)>,
  first: Value,
  second: Value,
  rhythm: Rhythm,
) {
  expect_to_catch_up(history, first, second, rhythm)
}

test "a clock's tens catches up from any digit, with any two that take turns" {
  (settled, low, high) = (each(0..10), each(0..10), each(0..10))
  first = Value { minutes: 1, has_colon: true, tens: low }
  second = Value { minutes: 2, has_colon: true, tens: high }
  start = Value { ..first, tens: settled }
  expect_to_catch_up([(start, none, 600)], first, second, Rhythm { gaps: (18, 18) })
}

test "a wheel that's caught skipping the lower value's digit catches up too" {
  clock = Value { minutes: 1, has_colon: true, tens: 1 }
  high = Value { minutes: 1, has_colon: false, tens: 0 }
  low = Value { minutes: 0, has_colon: false, tens: 6 }
  expect_to_catch_up([(clock, :down, 0)], high, low, Rhythm { gaps: (6, 6) })
}

// From three durations on, the last tens have to be by the step from 5 to 0, with no higher digit
// in their window.
fn expect_tens_by_five_and_zero(take wavering: Wavering) {
  for ms in 1800..=10_000 by 2 {
    columns = wavering.frame_after(ms * 1ms).columns
    position = position_on(6, columns[columns.size - 2])
    expect position >= 4.5 or position <= 0.5
  }
}

test "a clock's tens that starts above 5 leaves that digit while two times take turns" {
  turns = even_turns("0:59", "1:00", each(16ms, 100ms, 400ms))
  expect_tens_by_five_and_zero(Wavering(Display(each("75", "99", "0:60")), turns))
}

test "so do the tens of a timer that drops its minutes" {
  history = [Turn { value: "30", lasts: 100ms }, Turn { value: "10", lasts: 200ms }]
  expect_tens_by_five_and_zero(Wavering(Display("1:10"), even_turns("1:00", "59", 100ms), history))
}

test "so do a stopwatch's tenths" {
  expect_tens_by_five_and_zero(Wavering(Display("0:02:87"), even_turns("0:02:00", "0:01:59", 50ms)))
}
