// The words in which proved.stet states its rules.
part of proved

// Whether the two have the same glyphs, at the same heights and opacities.
spec fn look_alike(a: Column, b: Column) -> Bool {
  a.glyphs.size == b.glyphs.size and every at, glyph in a.glyphs {
    other = b.glyphs[at]
    glyph.character == other.character
      and identical(glyph.y, other.y)
      and identical(glyph.opacity, other.opacity)
  }
}

// The digit that a column is headed for. One that isn't written counts as zero.
spec fn digit_in(strip: Strip, id: Int) -> Digit {
  slot = strip.slots.first_where(each => each.id == id) else return 0
  if slot.cell()?.symbol is some(:digit(_, digit)) { digit } else { 0 }
}

spec fn wheel_in(strip: Strip, id: Int) -> Wheel? {
  slot = try strip.slots.first_where(each => each.id == id)
  if slot.face is :wheel(_, wheel) { wheel } else { none }
}

// How far a column's wheel has still to roll upward, in parts of a step. It's none for any other
// kind of column. `wheel_is_drawn_short_of_its_digit` ties this and the next three to the frames.
spec fn still_to_roll(strip: Strip, id: Int, now: Duration) -> Int? {
  (try wheel_in(strip, id)).motion.remaining(now)
}

// The same, but each digit that it skips counts as a step.
spec fn digits_to_pass(strip: Strip, id: Int, now: Duration) -> Int? {
  (try wheel_in(strip, id)).lag(now)
}

spec fn window_in(strip: Strip, id: Int, now: Duration) -> Window {
  wheel = wheel_in(strip, id) else return Window { low: 0, high: 0, risen: 0 }
  wheel.window(now)
}

spec fn skips_no_digit(strip: Strip, id: Int) -> Bool {
  wheel = wheel_in(strip, id) else return true
  wheel.track.is_plain()
}

// Whether the column is a clock's tens in either value, in the mode where that counts.
spec fn rolls_as_a_clock(before: Strip, after: Strip, options: Options, id: Int) -> Bool {
  options.mode is :roll and (is_clock_tens(before, id) or is_clock_tens(after, id))
}

spec fn is_clock_tens(strip: Strip, id: Int) -> Bool {
  slot = strip.slots.first_where(each => each.id == id) else return false
  slot.cell() is some(cell) and cell.is_clock_tens
}

// Whether the column looks like a wheel that has turned this far from its zero: one digit has
// risen by part of a line, and the next is a line below it.
spec fn stands_at(column: Column, zero: Char, position: Int) -> Bool {
  digit = position.floor_div(unit)
  risen = position.floor_mod(unit)
  column.glyphs.size == (if risen == 0 { 1 } else { 2 }) and every at, glyph in column.glyphs {
    glyph.character == Symbol.digit(zero, (digit + at).floor_mod(10)).spelling()
      and glyph.y == F64(at * unit - risen) / F64(unit)
  }
}

// The same, for a wheel whose next digit may not be one more.
spec fn stands_between(column: Column, zero: Char, window: Window) -> Bool {
  column.glyphs.size == (if window.risen == 0 { 1 } else { 2 })
    and every at, glyph in column.glyphs {
      digit = if at == 0 { window.low } else { window.high }
      glyph.character == Symbol.digit(zero, digit.floor_mod(10)).spelling()
        and glyph.y == F64(at * unit - window.risen) / F64(unit)
    }
}

spec fn has_column(frame: Frame, column: Column) -> Bool {
  frame.columns.any(each => identical(each, column))
}

// The way that the rules send the wheels. They don't say for a number that's never positive.
spec fn required_way(before: Strip, after: Strip, chosen: Direction?) -> Direction? {
  from = before.number.scaled_with(after.number)
  to = after.number.scaled_with(before.number)
  if chosen is not none { return chosen }
  if to > 0 and to > from { return :up }
  if from > 0 and to < from { :down } else { none }
}

// How far upward a wheel had still to go to its new digit, the last time that it would have come to
// it before its old stop. It isn't positive unless that digit was still ahead.
spec fn way_to_new_digit(before: Strip, after: Strip, id: Int, start: Duration) -> Int {
  short_of_stop = (digit_in(before, id) - digit_in(after, id)).floor_mod(10) * unit
  (digits_to_pass(before, id, start) else 0) - short_of_stop
}

// Whether a clock's tens is on its way upward, and shows a digit above 5 that neither value has.
spec fn rises_off_its_rim(
  before: Strip,
  after: Strip,
  options: Options,
  id: Int,
  start: Duration,
) -> Bool {
  (from, to) = (digit_in(before, id), digit_in(after, id))
  was = window_in(before, id, start)
  rolls_as_a_clock(before, after, options, id)
    and (still_to_roll(before, id, start) else 0) > 0
    and (is_skipped(was.low, from, to) or is_skipped(was.high, from, to))
}

// Whether full carrying sends the column on a lap. `highest_lap` claims which places those are.
spec fn is_sent_on_a_lap(
  before: Strip,
  after: Strip,
  options: Options,
  id: Int,
  way: Direction,
) -> Bool {
  slot = after.slots.first_where(each => each.id == id) else return false
  options.mode is :full_carry
    and slot.place is :digit(power)
    and highest_lap(before.number, after.number, way) is some(highest)
    and power <= highest
}

spec fn is_skipped(digit: Int, from: Digit, to: Digit) -> Bool {
  digit.floor_mod(10) > 5 and digit.floor_mod(10) != from and digit.floor_mod(10) != to
}

spec fn never_shows_above_five(strip: Strip, id: Int) -> Bool {
  digit_in(strip, id) <= 5 and every now: Duration {
    window = window_in(strip, id, now)
    window.low.floor_mod(10) <= 5 and window.high.floor_mod(10) <= 5
  }
}
