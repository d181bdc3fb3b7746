// Values that waver, and falls that arrive while a wheel is still on its way upward.
import odometer { Direction, Display, Frame, Mode, Options }
import ./helpers {
  changing, column_in, film, geared_steps, positions_of, rolled, sketch, spread, steps_taken,
  wheel_position, wheel_positions,
}
import ./turn_helpers { Gap, Rhythm, Turn, Wavering, even_turns }

// Whether a wheel is within half a step of the stretch that goes `steps` upward from `digit`.
fn is_near(position: F64, digit: Int, steps: Int) -> Bool {
  past = position - (F64(digit) - 0.5)
  past - 10.0 * (past / 10.0).floor() <= F64(steps) + 1.0
}

test "wheels catch up with two values that take turns" {
  // Each wheel ends up rocking on the step that begins at its digit in `lower`.
  (settled, first, second, period, lower) = each<(Str, Str, Str, Duration, List<Int>)>(
    ("2", "7", "8", 100ms, [7]),
    ("30", "59", "60", 16ms, [5, 9]),
    ("150", "200", "199", 16ms, [1, 9, 9]),
    ("150", "200", "199", 250ms, [1, 9, 9]),
    ("250", "200", "199", 16ms, [1, 9, 9]),
    ("250", "200", "199", 250ms, [1, 9, 9]),
  )

  var wavering = Wavering(Display(settled), even_turns(first, second, period))
  for ms in 1800..=10_000 by 2 {
    shown = wheel_positions(wavering.frame_after(ms * 1ms))
    expect shown.size == lower.size
    for at, digit in lower { expect is_near(shown[at], digit, 1) }
  }
}

test "giving two values their true directions changes no frame" {
  var plain = Wavering(Display("150"), even_turns("200", "199", 100ms))
  var directed = Wavering(Display("150"), [
    Turn { value: "200", lasts: 100ms, direction: :up },
    Turn { value: "199", lasts: 100ms, direction: :down },
  ])

  for ms in 0..=10_000 by 10 {
    expect directed.frame_after(ms * 1ms) == plain.frame_after(ms * 1ms)
  }
}

test "wheels catch up with two values whose digits mislead, given their true directions" {
  var wavering = Wavering(Display("500K"), [
    Turn { value: "999K", lasts: 100ms, direction: :down },
    Turn { value: "1.0M", lasts: 100ms, direction: :up },
  ])

  for ms in 1800..=10_000 by 2 {
    shown = wheel_positions(wavering.frame_after(ms * 1ms))
    expect is_near(shown[0], 9, 1) and is_near(shown[1], 9, 1) and is_near(shown[2], 9, 2)
  }
}

type Cents = Int where 1 <= it <= 120_000

// With no trailing zeros, so that columns come and go at both ends.
fn price(cents: Int) -> Text { "{F64(cents) / 100.0}" }

test "from three durations on, wheels stay by the stretch between two values that take turns" (
  carries: Bool,
  history: List<(Cents, Direction?, Gap)>,
  first: Cents,
  second: Cents,
  rhythm: Rhythm,
) {
  mode = if carries { Mode.full_carry } else { Mode.roll }
  var wavering = Wavering(
    Display("0", Options { mode }),
    rhythm.turns(price(first), price(second)),
    history.map(((cents, direction, gap)) => Turn {
      value: price(cents),
      lasts: gap * 1ms,
      direction,
    }),
  )

  (low, high) = if rhythm.starts_high(first, second) { (second, first) } else { (first, second) }
  for ms in 1800..=2700 by 6 {
    frame = wavering.frame_after(ms * 1ms)
    for power, id in wavering.ids {
      position = wheel_position(column_in(frame, id) else continue) else panic("not a wheel")
      geared = geared_steps(low, high, 1, power + 2)
      digit = low / 10.pow(power + 2) % 10
      expect is_near(position, digit, if carries { geared } else { geared % 10 })
    }
  }
}

test "wheels come into step, as on an odometer that's between 1999 and 2000" {
  (settled, period) = (each("2990", "1000"), each(16ms, 100ms))
  var wavering = Wavering(Display(settled), even_turns("2000", "1999", period))
  for ms in 3000..=10_000 by 2 {
    shown = wheel_positions(wavering.frame_after(ms * 1ms))
    expect spread(List.filled_by(4, at => rolled([1.0, 9.0, 9.0, 9.0][at], shown[at]))) <= 0.1
  }
}

// How far below its resting place each column has its character of this value.
fn offsets(frame: Frame, value: Str) -> List<F64> {
  characters = value.char_list()
  List.filled_by(characters.size, at => {
    glyph = frame.columns[at].glyphs.first_where(its => its.character == "{characters[at]}")
    glyph?.y else panic("it isn't in the window")
  })
}

test "wheels that are turned back within their last step set off at speed" {
  var display = changing("1999", "2000")
  display.set("1999", 300ms)
  expect offsets(display.frame(600ms), "1999") == [-0.15625, -0.15625, -0.15625, -0.15625]
}

test "a wheel that isn't on its last step turns back from rest" {
  var display = changing("1", "4")
  display.set("2", 300ms)
  expect offsets(display.frame(600ms), "2") == [-0.25]
}

test "a small change that wavers across zero shows a larger one" {
  var wavering = Wavering(Display("0.1"), even_turns("-0.2", "0.1", 100ms))
  expect sketch(wavering.frame_after(10s)).ends_with(".[67]")
}

// The steps that each wheel takes upward, to one decimal place, in the 600ms after `start`. None of
// them may turn round on the way.
fn steps_after(display: Display, start: Duration) -> Text {
  expect display.is_settled(start + 600ms) and sketch(display.frame(start + 600ms)) == display.value
  frames = film(display, start)
  var totals = List<Text>()
  for column in frames[1].columns {
    if wheel_position(column) is none { continue }
    seen = positions_of(frames, column.id)
    moves = List.filled_by(seen.size - 1, at => rolled(seen[at], seen[at + 1]))
    expect moves.all(move => move >= 0.0) or moves.all(move => move <= 0.0)
    totals.push(steps_taken(frames, column.id).to_fixed(1))
  }

  totals.join(" ")
}

test "a fall or a given down lets a wheel carry on upward to a digit that's still ahead of it" {
  (settled, first, second, now, steps) = each(
    ("0", "9", "8", 100ms, "7.3"),
    ("0", "9", "8", 0ms, "8.0"),  // It hasn't moved yet.
    ("110", "119", "108", 100ms, "0.0 -1.0 7.3"),
    ("-0", "-9", "-8", 100ms, "7.3"),
    ("9", "90", "80", 0ms, "8.0 1.0"),      // The tens can't be seen yet.
    ("1.5", "2.3", "2", 100ms, "0.9 4.4"),  // The tenths leave on their way to zero.
  )

  var display = changing(settled, first)
  display.set(second, now, each<Direction?>(none, :down))
  expect steps_after(display, now) == steps
}

test "any other wheel goes the way that it's sent" {
  (settled, first, second, now, chosen, steps) = each<(Str, Str, Str, Duration, Direction?, Str)>(
    ("0", "9", "2", 300ms, none, "-2.5"),           // It has passed the digit.
    ("0", "8", "4", 300ms, none, "0.0"),            // It's just on the digit.
    ("10", "15", "07", 100ms, none, "-1.0 -3.4"),   // The digit is beyond its stop.
    ("19", "15", "07", 100ms, none, "-1.0 -11.7"),  // It's rolling downward, to 5 and on.
    ("0", "9", "8", 600ms, none, "-1.0"),           // It's at rest.
    ("9", "0", "1", 100ms, none, "2.7"),            // The value rises.
    ("0", "9", "2", 300ms, :down, "-2.5"),
    ("0", "0", "8", 0ms, :down, "-2.0"),
    ("0", "9", "8", 100ms, :up, "17.3"),
  )

  var display = changing(settled, first)
  display.set(second, now, chosen)
  expect steps_after(display, now) == steps
}

test "with full carrying, a wheel carries on unless it's sent on a lap" {
  var display = changing("100", "300", Options { mode: :full_carry })
  display.set("200", 100ms)
  expect steps_after(display, 100ms) == "0.9 -10.7 -10.7"
}

test "a wheel that owes a lap stops the first time that it comes to the new digit" {
  (second, steps) = each(("23", "0.9 1.9"), ("21", "0.9 9.9"))
  var display = changing("10", "25", Options { mode: :full_carry })
  display.set(second, 100ms)
  expect steps_after(display, 100ms) == steps
}

test "a wheel that carries on keeps its speed" {
  now = each(100ms, 200ms, 250ms)  // By 300ms it's too fast to stop on 8 without slowing.
  before = changing("0", "9")
  var after = copy before
  after.set("8", now)
  expect after.frame(now) == before.frame(now)
  position = wheel_positions(before.frame(now))[0]
  step = position - wheel_positions(before.frame(now - 1ms))[0]
  expect (wheel_positions(after.frame(now + 1ms))[0] - position - step).abs() <= step / 20.0
}
