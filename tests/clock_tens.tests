// Which wheels skip 6 to 9, and when: by example, and then over generated runs of values.
import odometer { Column, Cycle, Direction, Display, Options, Part }
import ./clock_helpers { Value, digits_in, is_skipped, passage, passages, position_on, timer }
import ./helpers { Pace, changing, column_in, digit_columns, film, sketch }

test "a clock's tens skips in any script" {
  expect passages(changing("١:٥٩", "٢:٠٠")) == "١٢↑ : ٥٠↑ ٩٠↑"
}

test "a clock's tens shows each digit up to 5 on its way" {
  expect passages(changing("1:40", "2:10")) == "12↑ : 4501↑ 0"
  expect passages(changing("1:10", "1:40")) == "1 : 1234↑ 0"
}

test "it's enough to be a clock's tens in the last value or in the new one" {
  var display = changing("1:00.0", "59.9")
  expect passages(display) == "10↓ : 05↓ 09↓ . 09↓"
  display.set("1:00.0", 600ms)
  expect passages(display, 600ms) == "01↑ : 50↑ 90↑ . 90↑"
}

test "the hours' wheels have all ten digits" {
  expect passages(changing("23:59", "00:00", direction: :up)) == "234567890↑ 34567890↑ : 50↑ 90↑"
}

test "a number with no clock's tens rolls through 6 to 9" {
  expect passages(changing("159", "200")) == "12↑ 567890↑ 90↑"
  expect passages(changing("1:500", "2:000")) == "12↑ : 567890↑ 0 0"
  expect passages(changing("Lap:50", "Lap:00", direction: :up)) == "L a p : 567890↑ 0"
}

test "a stopwatch's hundredths skip after a colon, and not after a decimal mark" {
  expect passages(changing("0:01:20", "0:01:90")) == "0 : 0 1 : 23459↑ 0"
  expect passages(changing("0:01.20", "0:01.90")) == "0 : 0 1 . 23456789↑ 0"
}

fn match_clock(score: Str, time: Str) -> List<Part> {
  [Part.number("score", score), Part.label("gap", " "), Part.number("time", time)]
}

test "only the part that's a clock skips" {
  var display = Display.of_parts(match_clock("59", "0:59"))
  display.set_parts(match_clock("100", "1:00"), 0s)
  expect passages(display) == "01↑ 567890↑ 90↑   01↑ : 50↑ 90↑"
}

test "a colon in a label makes no clock" {
  colon = Part.label("colon", ":")
  var display = Display.of_parts([Part.number("minutes", "1"), colon, Part.number("seconds", "59")])
  display.set_parts([Part.number("minutes", "2"), colon, Part.number("seconds", "00", :up)], 0s)
  expect passages(display) == "12↑ : 567890↑ 90↑"
}

test "full carrying still gears a clock by ten" {
  display = changing("1:59", "2:00", Options { mode: :full_carry })
  expect passages(display) == "12↑ : 567890↑ 901234567890↑"
}

test "a clock's flaps keep their cycle" {
  display = changing("1:59", "2:00", Options { mode: :flap(Cycle(" 0123456789")) })
  expect passages(display) == "12↓ : 56789 0↓ 9 0↓"
}

test "a clock's tens that's given a digit above 5 skips the others" {
  expect passages(changing("0:59", "0:60")) == "0 : 56↑ 90↑"
  expect passages(changing("0:60", "1:00")) == "01↑ : 60↑ 0"
  expect passages(changing("1:15", "75")) == "10↓ : 107↓ 5"
  expect passages(changing("0:40", "0:90")) == "0 : 459↑ 0"
}

test "a clock's tens skips as it arrives and as it leaves" {
  expect passages(changing("9", "0:49", direction: :down)) == "0 : 054↓ 9"
  expect passages(changing("0:49", "9", direction: :up)) == "0 : 450↑ 9"
}

test "a column in another script doesn't skip for the one whose place it takes" {
  expect passages(changing("0:50", "٠٤٠", direction: :down)) == "٠ 0 : ٠٩٨٧٦٥٤↓ 543210↓ ٠ 0"
}

test "once neither value is a clock, the wheel has all ten digits again" {
  var display = changing("1:00", "50")
  display.set("100", 600ms)
  expect passages(display, 600ms) == "01↑ 567890↑ 0"
}

test "a wheel that becomes a clock's tens in the middle of a roll skips from there on" {
  (value, now, passed) = each(
    ("1:10", 100ms, "12345901↑"),  // It hasn't reached the last value's 9.
    ("1:10", 380ms, "67901↑"),
    ("1:90", 100ms, "123456789↑"),  // Its digit is unchanged, so it's left as it was.
  )

  var display = changing("10", "90")
  before = display.frame(now)
  display.set(value, now)
  expect display.frame(now) == before
  expect passages(display, now) == "01↑ : {passed} 0"
}

test "a clock's tens that's rising past a digit that it should skip carries on against a fall" {
  (value, now, passed) = each(
    ("0:50", 380ms, "679012345↑"),
    ("0:50", 200ms, "345↑"),  // It has the digit ahead.
    ("0:20", 200ms, "432↓"),  // It shows no digit above 5.
    ("0:50", 600ms, "95↓"),   // It's at rest on the last value's digit.
  )

  var display = changing("10", "90")
  display.set(value, now)
  expect passages(display, now) == "0 : {passed} 0"
}

test "a wheel between 5 and 0 stays there when its colon has gone" {
  var display = changing("1:00", "50")
  before = display.frame(300ms)
  display.set("90", 300ms)
  display.set("80", 300ms)
  expect display.frame(300ms) == before
  expect passage(film(display, 300ms), before.columns[2].id) == "5012345678↑"
}

// How far the tens of seconds roll upward from `now` on. They may not turn round on the way.
fn clock_steps(display: Display, now: Duration) -> F64 {
  seen =
    film(display, now, :brisk).map(frame => position_on(6, frame.columns[frame.columns.size - 2]))
  moves = List.filled_by(seen.size - 1, at => {
    move = seen[at + 1] - seen[at]
    move - 6.0 * (move / 6.0).round()
  })

  expect moves.all(move => move >= 0.0) or moves.all(move => move <= 0.0)
  moves.sum()
}

type Seconds = Int where 0 <= it < 3600
type Wait = Int where 0 <= it <= 25

const brisk = Options { duration: Pace.brisk.duration }

test "given only ordinary times, the tens of seconds move as a wheel of six digits would" (
  first: Seconds,
  updates: List<(Seconds, Wait, Direction?)>,
) {
  var display = Display(timer(first), brisk), last = first, now = 0s
  for (seconds, wait, chosen) in updates {
    now += wait * 1ms
    before = display
    display.set(timer(seconds), now, chosen)
    expect display.frame(now) == before.frame(now)

    left = clock_steps(before, now)
    way = if chosen is some(given) { given.sign } else { (seconds - last).sign() }
    steps = (way * (seconds % 60 / 10 - last % 60 / 10)).floor_mod(6)
    owed = F64(way) * left + F64(steps)
    expected = if steps == 0 {
      left
    } else if owed < 0.0 and way < 0 {
      -owed - 6.0 * (-owed / 6.0).floor()
    } else {
      F64(way) * (owed - 6.0 * (owed / 6.0).floor() + if owed >= 6.0 { 6.0 } else { 0.0 })
    }

    expect clock_steps(display, now) == expected
    last = seconds
  }
}

fn tens_in_roll(display: Display, start: Duration) -> List<Column> {
  settled = digit_columns(display).get(1) else panic("no tens")
  film(display, start, :quick).map(frame => column_in(frame, settled.id) else panic("they've left"))
}

// How far upward the digits that are in both windows have moved.
fn rises(earlier: Column, later: Column) -> List<F64> {
  later.glyphs.filter_map(glyph => {
    (try earlier.glyphs.first_where(its => its.character == glyph.character)).y - glyph.y
  })
}

fn is_rising(columns: [Column]) -> Bool {
  any at in 1..columns.size { rises(columns[at - 1], columns[at]).any(rise => rise > 0.0) }
}

// Whether a rising wheel comes to this digit, or skips it.
fn reaches(columns: [Column], digit: Int) -> Bool {
  if digits_in(columns[0]) is [_, next] and next == digit { return true }
  highs = columns.filter_map(column => digits_in(column).last())
  any at in 1..highs.size {
    0 < (digit - highs[at - 1]).floor_mod(10) <= (highs[at] - highs[at - 1]).floor_mod(10)
  }
}

test "as colons come and go, the tens never jump, and skip just what they should" (
  first: Value,
  updates: List<(Value, Wait, Direction?)>,
) {
  var display = Display(first.text(), Options { duration: Pace.quick.duration })
  var last = first
  var now = 0s
  for (value, wait, chosen) in updates.first_items(12) {
    now += wait * 5ms
    before = display
    display.set(value.text(), now, chosen)
    expect display.frame(now) == before.frame(now)
    expect sketch(display.frame(now + 100ms)) == value.text()

    from = last
    last = value
    columns = tens_in_roll(display, now)
    undisturbed = tens_in_roll(before, now)
    if value.tens == from.tens {
      expect columns.map(digits_in) == undisturbed.map(digits_in)
      continue
    }

    var moves = List<F64>()
    for ms in 1..=100 {
      // No wheel makes a whole step in a millisecond, so some digit stays in the window.
      moved = rises(columns[ms - 1], columns[ms])
      expect not moved.is_empty() and moved.all(rise => rise.abs() <= 0.6)
      moves.extend(moved)

      // Apart from the step that it was on, it shows no digit that it should skip, and all others.
      (digits, at_first) = (digits_in(columns[ms]), digits_in(columns[0]))
      expect digits.all(digit => at_first.has(digit) or not is_skipped(digit, from, value))
      if digits is [low, high] and digits != at_first {
        for between in 1..(high - low).floor_mod(10) {
          expect is_skipped((low + between) % 10, from, value)
        }
      }
    }

    is_up = moves.all(rise => rise >= 0.0)
    is_down = moves.all(rise => rise <= 0.0)
    is_sent_down = if chosen is some(way) { way is :down } else { value.count() < from.count() }
    is_off_rim = digits_in(columns[0]).any(digit => is_skipped(digit, from, value))
    carries_on = is_rising(undisturbed) and (is_off_rim or reaches(undisturbed, value.tens))
    expect if is_sent_down and not carries_on { is_down } else { is_up }
  }
}
