// The rules for a clock's tens, over every second of an hour and over generated runs of times.
import odometer { Column, Direction, Display, Options }
import ./helpers {
  Pace, changing, column_in, digit_columns, film, one_second_rolls, sketch, wheel_position,
}
import ./turn_helpers { Gap, Rhythm, Turn, Wavering, even_turns }

// With `tenths`, the time is half a second more.
type Format = plain | padded | bare_seconds | tenths

fn timer(seconds: Int, format: Format = :plain) -> Text {
  sign = if seconds < 0 { "-" } else { "" }
  whole = if format is :tenths and seconds < 0 { -seconds - 1 } else { seconds.abs() }
  (h, m, s) = (whole / 3600, whole / 60 % 60, whole % 60)
  if format is :padded {
    return "{sign}{h.zero_pad(2)}:{m.zero_pad(2)}:{s.zero_pad(2)}"
  }

  end = if format is :tenths { ".5" } else { "" }
  if h > 0 { return "{sign}{h}:{m.zero_pad(2)}:{s.zero_pad(2)}{end}" }
  if m == 0 and format is :bare_seconds { "{sign}{s}" } else { "{sign}{m}:{s.zero_pad(2)}{end}" }
}

fn digits_in(column: Column) -> List<Int> {
  column.glyphs.filter_map(glyph => glyph.character.to_int())
}

test "a second more or less moves no wheel of a settled timer more than one step" {
  (format, change) = (each(Format.all), each(1, -1))
  for seconds in -70..=3670 {
    display = changing(timer(seconds, format), timer(seconds + change, format), one_second_rolls)
    for column in display.frame(250ms).columns { expect_one_step_at_most(display, column.id) }
  }
}

// The display's duration is a second.
fn expect_one_step_at_most(display: Display, id: Int) {
  early = column_in(display.frame(250ms), id) else panic("no such column")
  late = column_in(display.frame(750ms), id) else panic("no such column")

  // By then a roll of one step has moved 5/32 of a line, and a longer one further.
  expect early.glyphs.size == 1 or early.glyphs.any(glyph => glyph.y.abs() == 0.15625)
  expect early.glyphs.map(glyph => glyph.character) == late.glyphs.map(glyph => glyph.character)
}

// Formats whose digits can go against the time.
type Dial = days | short_days | twelve_hours | time_of_day

fn Dial.text(self, seconds: Int) -> Text {
  (days, hours) = (seconds / 86_400, seconds / 3600 % 24)
  end = "{(seconds / 60 % 60).zero_pad(2)}:{(seconds % 60).zero_pad(2)}"
  match self {
    :days if days > 0 => "{days.with_noun("day", "days")}, {hours}:{end}"
    :short_days if days > 0 => "{days}d {hours}:{end}"
    :twelve_hours => "{(hours + 11) % 12 + 1}:{end}"
    else => "{hours}:{end}"
  }
}

test "given the true direction, nor does it move the minutes or seconds of any other clock" {
  (dial, direction) = (each(Dial.all), each(Direction.all))
  for hour in 1..=49 {
    for seconds in hour * 3600 - 2..=hour * 3600 + 1 {
      (from, to) = (dial.text(seconds), dial.text(seconds + direction.sign))
      display = changing(from, to, one_second_rolls, direction)
      for column in display.frame(1s).columns.last_items(5) {
        expect_one_step_at_most(display, column.id)
      }
    }
  }
}

// Where a wheel is on a rim of this many digits. A second glyph has to be the next one on it.
fn position_on(rim: Int, column: Column) -> F64 {
  digits = digits_in(column)
  expect digits.all(digit => digit < rim)
    and (digits.size == 1 or digits[1] == (digits[0] + 1) % rim)
  wheel_position(column) else panic("not a wheel")
}

// How far the tens of seconds roll upward from `now` on. They may not turn round on the way.
fn clock_steps(display: Display, now: Duration) -> F64 {
  seen =
    film(display, now, :brisk).map(frame => position_on(6, frame.columns[frame.columns.size - 2]))
  moves = List.filled_by(seen.size - 1, at => {
    move = seen[at + 1] - seen[at]
    move - 6.0 * (move / 6.0).round()
  })

  expect moves.all(move => move >= 0.0) or moves.all(move => move <= 0.0)
  moves.sum()
}

type Seconds = Int where 0 <= it < 3600
type Wait = Int where 0 <= it <= 25

const brisk = Options { duration: Pace.brisk.duration }

test "given only ordinary times, the tens of seconds move as a wheel of six digits would" (
  first: Seconds,
  updates: List<(Seconds, Wait, Direction?)>,
) {
  var display = Display(timer(first), brisk), last = first, now = 0s
  for (seconds, wait, chosen) in updates {
    now += wait * 1ms
    before = display
    display.set(timer(seconds), now, chosen)
    expect display.frame(now) == before.frame(now)

    left = clock_steps(before, now)
    way = if chosen is some(given) { given.sign } else { (seconds - last).sign() }
    steps = (way * (seconds % 60 / 10 - last % 60 / 10)).floor_mod(6)
    owed = F64(way) * left + F64(steps)
    expected = if steps == 0 {
      left
    } else if owed < 0.0 and way < 0 {
      -owed - 6.0 * (-owed / 6.0).floor()
    } else {
      F64(way) * (owed - 6.0 * (owed / 6.0).floor() + if owed >= 6.0 { 6.0 } else { 0.0 })
    }

    expect clock_steps(display, now) == expected
    last = seconds
  }
}

type Minutes = Int where 0 <= it <= 2
type Tens = Int where 0 <= it <= 9

// A value that may have a colon or not, and any digit for its tens.
data Value { minutes: Minutes, has_colon: Bool, tens: Tens }

fn Value.text(self) -> Text { "{@minutes}{if @has_colon { ":" } else { "" }}{@tens}1" }
fn Value.count(self) -> Int { 10 * @minutes + @tens }

fn tens_in_roll(display: Display, start: Duration) -> List<Column> {
  settled = digit_columns(display).get(1) else panic("no tens")
  film(display, start, :quick).map(frame => column_in(frame, settled.id) else panic("they've left"))
}

fn is_skipped(digit: Int, from: Value, to: Value) -> Bool {
  (from.has_colon or to.has_colon) and digit > 5 and digit != from.tens and digit != to.tens
}

// How far upward the digits that are in both windows have moved.
fn rises(earlier: Column, later: Column) -> List<F64> {
  later.glyphs.filter_map(glyph => {
    (try earlier.glyphs.first_where(its => its.character == glyph.character)).y - glyph.y
  })
}

fn is_rising(columns: [Column]) -> Bool {
  any at in 1..columns.size { rises(columns[at - 1], columns[at]).any(rise => rise > 0.0) }
}

// Whether a rising wheel comes to this digit, or skips it.
fn reaches(columns: [Column], digit: Int) -> Bool {
  if digits_in(columns[0]) is [_, next] and next == digit { return true }
  highs = columns.filter_map(column => digits_in(column).last())
  any at in 1..highs.size {
    0 < (digit - highs[at - 1]).floor_mod(10) <= (highs[at] - highs[at - 1]).floor_mod(10)
  }
}

test "as colons come and go, the tens never jump, and skip just what they should" (
  first: Value,
  updates: List<(Value, Wait, Direction?)>,
) {
  var display = Display(first.text(), Options { duration: Pace.quick.duration })
  var last = first
  var now = 0s
  for (value, wait, chosen) in updates.first_items(12) {
    now += wait * 5ms
    before = display
    display.set(value.text(), now, chosen)
    expect display.frame(now) == before.frame(now)
    expect sketch(display.frame(now + 100ms)) == value.text()

    from = last
    last = value
    columns = tens_in_roll(display, now)
    undisturbed = tens_in_roll(before, now)
    if value.tens == from.tens {
      expect columns.map(digits_in) == undisturbed.map(digits_in)
      continue
    }

    var moves = List<F64>()
    for ms in 1..=100 {
      // No wheel makes a whole step in a millisecond, so some digit stays in the window.
      moved = rises(columns[ms - 1], columns[ms])
      expect not moved.is_empty() and moved.all(rise => rise.abs() <= 0.6)
      moves.extend(moved)

      // Apart from the step that it was on, it shows no digit that it should skip, and all others.
      (digits, at_first) = (digits_in(columns[ms]), digits_in(columns[0]))
      expect digits.all(digit => at_first.has(digit) or not is_skipped(digit, from, value))
      if digits is [low, high] and digits != at_first {
        for between in 1..(high - low).floor_mod(10) {
          expect is_skipped((low + between) % 10, from, value)
        }
      }
    }

    is_up = moves.all(rise => rise >= 0.0)
    is_down = moves.all(rise => rise <= 0.0)
    is_sent_down = if chosen is some(way) { way is :down } else { value.count() < from.count() }
    is_off_rim = digits_in(columns[0]).any(digit => is_skipped(digit, from, value))
    carries_on = is_rising(undisturbed) and (is_off_rim or reaches(undisturbed, value.tens))
    expect if is_sent_down and not carries_on { is_down } else { is_up }
  }
}

// Whether the wheel is within half a step of a digit that it would show on its way upward from one
// value to the other.
fn is_by_stretch(column: Column, from: Value, to: Value) -> Bool {
  column.glyphs.any(glyph => {
    digit = glyph.character.to_int() else panic("not a wheel")
    glyph.y.abs() <= 0.5
      and (digit - from.tens).floor_mod(10) <= (to.tens - from.tens).floor_mod(10)
      and not is_skipped(digit, from, to)
  })
}

fn expect_to_catch_up(
  history: [(Value, Direction?, Gap)],
  first: Value,
  second: Value,
  rhythm: Rhythm,
) {
  var wavering = Wavering(
    Display("001"),
    rhythm.turns(first.text(), second.text()),
    history.map(((value, direction, gap)) => Turn {
      value: value.text(),
      lasts: gap * 1ms,
      direction,
    }),
  )

  starts_high = rhythm.starts_high(first.count(), second.count())
  (low, high) = if starts_high { (second, first) } else { (first, second) }
  for ms in 1800..=2700 by 6 {
    frame = wavering.frame_after(ms * 1ms)
    tens = column_in(frame, wavering.ids[1]) else panic("the tens have left")
    expect is_by_stretch(tens, low, high)
  }
}

test "a clock's tens catches up with two values that take turns, whatever its digits" (
  history: List<(Value, Direction?, Gap)>,
  first: Value,
  second: Value,
  rhythm: Rhythm,
) {
  expect_to_catch_up(history, first, second, rhythm)
}

test "a clock's tens catches up from any digit, with any two that take turns" {
  (settled, low, high) = (each(0..10), each(0..10), each(0..10))
  first = Value { minutes: 1, has_colon: true, tens: low }
  second = Value { minutes: 2, has_colon: true, tens: high }
  start = Value { ..first, tens: settled }
  expect_to_catch_up([(start, none, 600)], first, second, Rhythm { gaps: (18, 18) })
}

test "a wheel that's caught skipping the lower value's digit catches up too" {
  clock = Value { minutes: 1, has_colon: true, tens: 1 }
  high = Value { minutes: 1, has_colon: false, tens: 0 }
  low = Value { minutes: 0, has_colon: false, tens: 6 }
  expect_to_catch_up([(clock, :down, 0)], high, low, Rhythm { gaps: (6, 6) })
}

// From three durations on, the last tens have to be by the step from 5 to 0, with no higher digit
// in their window.
fn expect_tens_by_five_and_zero(take wavering: Wavering) {
  for ms in 1800..=10_000 by 2 {
    columns = wavering.frame_after(ms * 1ms).columns
    position = position_on(6, columns[columns.size - 2])
    expect position >= 4.5 or position <= 0.5
  }
}

test "a clock's tens that starts above 5 leaves that digit while two times take turns" {
  turns = even_turns("0:59", "1:00", each(16ms, 100ms, 400ms))
  expect_tens_by_five_and_zero(Wavering(Display(each("75", "99", "0:60")), turns))
}

test "so do the tens of a timer that drops its minutes" {
  history = [Turn { value: "30", lasts: 100ms }, Turn { value: "10", lasts: 200ms }]
  expect_tens_by_five_and_zero(Wavering(Display("1:10"), even_turns("1:00", "59", 100ms), history))
}

test "so do a stopwatch's tenths" {
  expect_tens_by_five_and_zero(Wavering(Display("0:02:87"), even_turns("0:02:00", "0:01:59", 50ms)))
}
