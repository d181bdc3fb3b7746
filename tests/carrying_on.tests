// A fall arrives while a wheel is still on its way upward.
import odometer { Direction, Display, Options }
import ./helpers {
  changing, film, positions_of, rolled, sketch, steps_taken, wheel_position, wheel_positions,
}

// The steps that each wheel takes upward, to one decimal place, in the 600ms after `start`. None of
// them may turn round on the way.
fn steps_after(display: Display, start: Duration) -> Text {
  expect display.is_settled(start + 600ms) and sketch(display.frame(start + 600ms)) == display.value
  frames = film(display, start)
  var totals = List<Text>()
  for column in frames[1].columns {
    if wheel_position(column) is none { continue }
    seen = positions_of(frames, column.id)
    moves = List.filled_by(seen.size - 1, at => rolled(seen[at], seen[at + 1]))
    expect moves.all(move => move >= 0.0) or moves.all(move => move <= 0.0)
    totals.push(steps_taken(frames, column.id).to_fixed(1))
  }

  totals.join(" ")
}

test "a fall or a given down lets a wheel carry on upward to a digit that's still ahead of it" {
  (settled, first, second, now, steps) = each(
    ("0", "9", "8", 100ms, "7.3"),
    ("0", "9", "8", 0ms, "8.0"),  // It hasn't moved yet.
    ("110", "119", "108", 100ms, "0.0 -1.0 7.3"),
    ("-0", "-9", "-8", 100ms, "7.3"),
    ("9", "90", "80", 0ms, "8.0 1.0"),      // The tens can't be seen yet.
    ("1.5", "2.3", "2", 100ms, "0.9 4.4"),  // The tenths leave on their way to zero.
  )

  var display = changing(settled, first)
  display.set(second, now, each<Direction?>(none, :down))
  expect steps_after(display, now) == steps
}

test "any other wheel goes the way that it's sent" {
  (settled, first, second, now, chosen, steps) = each<(Str, Str, Str, Duration, Direction?, Str)>(
    ("0", "9", "2", 300ms, none, "-2.5"),           // It has passed the digit.
    ("0", "8", "4", 300ms, none, "0.0"),            // It's just on the digit.
    ("10", "15", "07", 100ms, none, "-1.0 -3.4"),   // The digit is beyond its stop.
    ("19", "15", "07", 100ms, none, "-1.0 -11.7"),  // It's rolling downward, to 5 and on.
    ("0", "9", "8", 600ms, none, "-1.0"),           // It's at rest.
    ("9", "0", "1", 100ms, none, "2.7"),            // The value rises.
    ("0", "9", "2", 300ms, :down, "-2.5"),
    ("0", "0", "8", 0ms, :down, "-2.0"),
    ("0", "9", "8", 100ms, :up, "17.3"),
  )

  var display = changing(settled, first)
  display.set(second, now, chosen)
  expect steps_after(display, now) == steps
}

test "with full carrying, a wheel carries on unless it's sent on a lap" {
  var display = changing("100", "300", Options { mode: :full_carry })
  display.set("200", 100ms)
  expect steps_after(display, 100ms) == "0.9 -10.7 -10.7"
}

test "a wheel that owes a lap stops the first time that it comes to the new digit" {
  (second, steps) = each(("23", "0.9 1.9"), ("21", "0.9 9.9"))
  var display = changing("10", "25", Options { mode: :full_carry })
  display.set(second, 100ms)
  expect steps_after(display, 100ms) == steps
}

test "a wheel that carries on keeps its speed" {
  now = each(100ms, 200ms, 250ms)  // By 300ms it's too fast to stop on 8 without slowing.
  before = changing("0", "9")
  var after = copy before
  after.set("8", now)
  expect after.frame(now) == before.frame(now)
  position = wheel_positions(before.frame(now))[0]
  step = position - wheel_positions(before.frame(now - 1ms))[0]
  expect (wheel_positions(after.frame(now + 1ms))[0] - position - step).abs() <= step / 20.0
}
