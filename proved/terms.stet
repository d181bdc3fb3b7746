// The words in which proved.stet states its rules.
part of proved

// ---- A column at one time ----

spec fn slot_in(strip: Strip, id: Int) -> Slot? { strip.slots.first_where(slot => slot.id == id) }

// The digit that a column is headed for. One that isn't written counts as zero.
spec fn digit_in(strip: Strip, id: Int) -> Digit {
  slot = slot_in(strip, id) else return 0
  if slot.cell()?.symbol is some(:digit(_, digit)) { digit } else { 0 }
}

spec fn is_clock_tens(strip: Strip, id: Int) -> Bool {
  slot = slot_in(strip, id) else return false
  slot.cell() is some(cell) and cell.is_clock_tens
}

spec fn wheel_in(strip: Strip, id: Int) -> Wheel? {
  slot = try slot_in(strip, id)
  if slot.face is :wheel(_, wheel) { wheel } else { none }
}

// How far a column's wheel has still to roll upward, in parts of a step. It's none for any other
// kind of column. `wheel_is_drawn_short_of_its_digit` ties this and the next three to the frames.
spec fn still_to_roll(strip: Strip, id: Int, now: Duration) -> Int? {
  (try wheel_in(strip, id)).motion.remaining(now)
}

// The same, but each digit that it skips counts as a step.
spec fn digits_to_pass(strip: Strip, id: Int, now: Duration) -> Int? {
  (try wheel_in(strip, id)).lag(now)
}

spec fn window_in(strip: Strip, id: Int, now: Duration) -> Window {
  wheel = wheel_in(strip, id) else return Window { low: 0, high: 0, risen: 0 }
  wheel.window(now)
}

spec fn skips_no_digit(strip: Strip, id: Int) -> Bool {
  wheel = wheel_in(strip, id) else return true
  wheel.track.is_plain()
}

spec fn never_shows_above_five(strip: Strip, id: Int) -> Bool {
  digit_in(strip, id) <= 5 and every now: Duration { shows_five_at_most(strip, id, now) }
}

spec fn shows_five_at_most(strip: Strip, id: Int, now: Duration) -> Bool {
  window = window_in(strip, id, now)
  window.low.floor_mod(10) <= 5 and window.high.floor_mod(10) <= 5
}

// ---- A column that gets a new value ----

// The column `id` of one number, just before and just after a value took effect at `start`.
// `chosen` is the direction that came with the value, if any.
spec data Update {
  before: Strip,
  after: Strip,
  options: Options,
  start: Duration,
  chosen: Direction?,
  id: Int,
}

spec fn Update.is_made_by_set(self) -> Bool {
  @after.was_set_from(@before, @start, @chosen, @options)
}

spec fn Update.from(self) -> Digit { digit_in(@before, @id) }
spec fn Update.to(self) -> Digit { digit_in(@after, @id) }

// What the new value found the wheel doing. A column that's new is at rest.
spec fn Update.was_at_rest(self) -> Bool { (still_to_roll(@before, @id, @start) else 0) == 0 }
spec fn Update.was_rising(self) -> Bool { (still_to_roll(@before, @id, @start) else 0) > 0 }
spec fn Update.old_lag(self) -> Int { digits_to_pass(@before, @id, @start) else 0 }
spec fn Update.old_window(self) -> Window { window_in(@before, @id, @start) }

// The way that the rules send the wheels. They don't say for a number that's never positive.
spec fn Update.required_way(self) -> Direction? {
  from = @before.number.scaled_with(@after.number)
  to = @after.number.scaled_with(@before.number)
  if @chosen is not none { return @chosen }
  if to > 0 and to > from { return :up }
  if from > 0 and to < from { :down } else { none }
}

// Whether the column is a clock's tens in either value, in the mode where that counts.
spec fn Update.rolls_as_a_clock(self) -> Bool {
  @options.mode is :roll and (is_clock_tens(@before, @id) or is_clock_tens(@after, @id))
}

// Whether a clock's tens would skip this digit, which is so if it's above 5 and neither value's.
spec fn Update.clock_skips(self, digit: Int) -> Bool {
  digit.floor_mod(10) > 5 and digit.floor_mod(10) != @from() and digit.floor_mod(10) != @to()
}

// How far upward the wheel had still to go to its new digit, the last time that it would have come
// to it before its old stop. It isn't positive unless that digit was still ahead.
spec fn Update.way_to_new_digit(self) -> Int { @old_lag() - (@from() - @to()).floor_mod(10) * unit }

// Whether it's a clock's tens that was on its way upward, and showed a digit that it should skip.
spec fn Update.rises_off_its_rim(self) -> Bool {
  was = @old_window()
  @rolls_as_a_clock() and @was_rising() and (@clock_skips(was.low) or @clock_skips(was.high))
}

// Whether full carrying sends the column on a lap. `highest_lap` claims which places those are.
spec fn Update.is_sent_on_a_lap(self, way: Direction) -> Bool {
  slot = slot_in(@after, @id) else return false
  @options.mode is :full_carry
    and slot.place is :digit(power)
    and highest_lap(@before.number, @after.number, way) is some(highest)
    and power <= highest
}

// Whether the wheel keeps rising though it's sent downward. README.md calls that carrying on.
spec fn Update.carries_on(self, way: Direction) -> Bool {
  way == :down
    and @from() != @to()
    and (@way_to_new_digit() > 0 or @rises_off_its_rim())
    and not @is_sent_on_a_lap(way)
}

// ---- What's drawn ----

spec fn has_column(frame: Frame, column: Column) -> Bool {
  frame.columns.any(each => identical(each, column))
}

// Whether the two have the same glyphs, at the same heights and opacities.
spec fn look_alike(a: Column, b: Column) -> Bool {
  a.glyphs.size == b.glyphs.size and every at, glyph in a.glyphs {
    other = b.glyphs[at]
    glyph.character == other.character
      and identical(glyph.y, other.y)
      and identical(glyph.opacity, other.opacity)
  }
}

// Whether the column looks like a wheel that has turned this far from its zero: one digit has
// risen by part of a line, and the next is a line below it.
spec fn stands_at(column: Column, zero: Char, position: Int) -> Bool {
  digit = position.floor_div(unit)
  risen = position.floor_mod(unit)
  column.glyphs.size == (if risen == 0 { 1 } else { 2 }) and every at, glyph in column.glyphs {
    glyph.character == Symbol.digit(zero, (digit + at).floor_mod(10)).spelling()
      and glyph.y == F64(at * unit - risen) / F64(unit)
  }
}

// The same, for a wheel whose next digit may not be one more.
spec fn stands_between(column: Column, zero: Char, window: Window) -> Bool {
  column.glyphs.size == (if window.risen == 0 { 1 } else { 2 })
    and every at, glyph in column.glyphs {
      digit = if at == 0 { window.low } else { window.high }
      glyph.character == Symbol.digit(zero, digit.floor_mod(10)).spelling()
        and glyph.y == F64(at * unit - window.risen) / F64(unit)
    }
}

// Whether the column has only fallen further, or else gone on to the next symbol of the cycle.
spec fn has_advanced(first: Column, second: Column, cycle: Cycle) -> Bool {
  first.glyphs is [from, ..]
    and second.glyphs is [to, ..]
    and ((to.character == from.character and to.y >= from.y) or any symbol: Symbol, next: Symbol {
      are_consecutive(cycle, symbol, next)
        and from.character == symbol.spelling()
        and to.character == next.spelling()
    })
}
