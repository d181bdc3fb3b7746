// Two values that are one apart take turns, and the wheels that step between them come into step.
import odometer { Direction, Display, Frame, Mode, Options }
import ./helpers { changing, column_in, digit_columns, opposite, rolled, spread, wheel_positions }
import ./turn_helpers { Gap, Turn, Wavering, even_turns, within_rate_limit }

test "wheels come into step, as on an odometer that's between 1999 and 2000" {
  (settled, period) = (each("2990", "1000"), each(16ms, 100ms))
  var wavering = Wavering(Display(settled), even_turns("2000", "1999", period))
  for ms in 3000..=10_000 by 2 {
    shown = wheel_positions(wavering.frame_after(ms * 1ms))
    expect spread(List.filled_by(4, at => rolled([1.0, 9.0, 9.0, 9.0][at], shown[at]))) <= 0.1
  }
}

// How far below its resting place each column has its character of this value.
fn offsets(frame: Frame, value: Str) -> List<F64> {
  characters = value.char_list()
  List.filled_by(characters.size, at => {
    glyph = frame.columns[at].glyphs.first_where(its => its.character == "{characters[at]}")
    glyph?.y else panic("it isn't in the window")
  })
}

test "wheels that are turned back within their last step set off at speed" {
  var display = changing("1999", "2000")
  display.set("1999", 300ms)
  expect offsets(display.frame(600ms), "1999") == [-0.15625, -0.15625, -0.15625, -0.15625]
}

test "a wheel that isn't on its last step turns back from rest" {
  var display = changing("1", "4")
  display.set("2", 300ms)
  expect offsets(display.frame(600ms), "2") == [-0.25]
}

// A price has no trailing zeros, and a timer drops its minutes, so columns come and go.
type Format = count | carried_count | price | timer

fn Format.text(self, count: Int) -> Text {
  match self {
    :count | :carried_count => count.with_commas()
    :price => "{F64(count) / 100.0}"
    :timer => if count < 60 { "{count}" } else { "{count / 60}:{(count % 60).zero_pad(2)}" }
  }
}

// The digit at each power of ten.
fn digits_of(text: Str) -> Map<Int, Text> {
  Map.of_pairs(
    digit_columns(Display(text)).map((power, column) => (power, column.glyphs[0].character))
  )
}

// How far a wheel is from one digit toward the next. One that isn't on show counts as a zero.
fn share_of_step(frame: Frame, id: Int, low: Str, high: Str) -> F64 {
  column = column_in(frame, id) else return if high == "0" { 1.0 } else { 0.0 }
  if column.glyphs.first_where(glyph => glyph.character == low) is some(glyph) { return -glyph.y }
  glyph = column.glyphs.first_where(its => its.character == high) else panic("it's off its step")
  1.0 - glyph.y
}

type Count = Int where 1 <= it <= 30_000

// The values `high - 1` and `high` take turns. `high` lasts for the first gap.
data Neighbors { high: Int, starts_high: Bool, is_directed: Bool, gaps: (Duration, Duration) }

fn Neighbors.turns(self, format: Format) -> [Turn; 2] {
  way = if @is_directed { Direction.up } else { none }
  rise = Turn { value: format.text(@high), lasts: @gaps.0, direction: way }
  fall = Turn { value: format.text(@high - 1), lasts: @gaps.1, direction: way.map(opposite) }
  if @starts_high { [rise, fall] } else { [fall, rise] }
}

fn expect_to_come_into_step(format: Format, history: [(Count, Direction?, Gap)], pair: Neighbors) {
  mode = if format is :carried_count { Mode.full_carry } else { Mode.roll }
  var wavering = Wavering(
    Display("0", Options { mode }),
    pair.turns(format),
    history.map(((count, direction, gap)) => Turn {
      value: format.text(count),
      lasts: gap * 1ms,
      direction,
    }),
  )

  (from, to) = (digits_of(format.text(pair.high - 1)), digits_of(format.text(pair.high)))
  for ms in 3000..=4500 by 10 {
    frame = wavering.frame_after(ms * 1ms)
    shares = wavering.ids.filter_map((power, id) => {
      (lower, higher) = (from.get(power) else "0", to.get(power) else "0")
      if lower == higher { none } else { share_of_step(frame, id, lower, higher) }
    })

    expect spread(shares) <= 0.1
  }
}

type Lead = Int where 1 <= it <= 20
type Zeros = Int where 1 <= it <= 3

test "from five durations on, the wheels that step are within a tenth of a step of one another" (
  format: Format,
  history: List<(Count, Direction?, Gap)>,
  lead: Lead,
  zeros: Zeros,
  starts_high: Bool,
  is_directed: Bool,
  gaps: (Gap, Gap),
  is_hurried: Bool,
) {
  high = lead * 10.pow(zeros) * if format is :timer { 6 } else { 1 }
  tick = if is_hurried { 25us } else { 1ms }
  waits = within_rate_limit(gaps.0 * tick, gaps.1 * tick)
  expect_to_come_into_step(format, history, Neighbors {
    high,
    starts_high,
    is_directed,
    gaps: waits,
  })
}

// Rounding brings one wheel to rest a moment before another, and that mustn't part them.
test "they come into step when each value arrives just as the wheels are stopping" {
  (settled, gap) = (each(2990, 1000, 5555), each(570..=600) * 1ms)
  pair = Neighbors { high: 2000, starts_high: true, is_directed: false, gaps: (gap, gap) }
  expect_to_come_into_step(:count, [(settled, none, 600)], pair)
}

test "they come into step when a value is too brief to move a resting wheel by more than rounding" {
  gaps = each((10_650us, 1350us), (1350us, 10_650us), (1ms, 1ms))
  pair = Neighbors { high: 2000, starts_high: true, is_directed: false, gaps }
  expect_to_come_into_step(:count, [(each(2990, 1000), none, 600)], pair)
}
