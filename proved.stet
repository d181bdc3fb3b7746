// The rules that take several calls to state, under README.md's names for them and in its order.
// The rest of its list are claims in odometer.stet. Each rule is proved of the real `set` and
// `frame`, since `set` claims `was_set_from` of every strip that it changes.
//
// A rule is its `require` and `claim` lines, in the words that proved/terms.stet defines. The lines
// after those only guide the prover, with the help of proved/lemmas.stet.
//
// This file has no `pub module` line, so the package's users can't import it.
part proved/terms, proved/lemmas

import ./odometer { Column, Cycle, Direction, Display, Frame, Options }
import ./src/flap { are_consecutive, skips_nothing }
import ./src/frame { reads }
import ./src/motion { to_float, unit }
import ./src/number { geared_steps, highest_lap, last_power, lower_wheels_turn_further }
import ./src/promises { Sending }
import ./src/reading { Cell, Symbol }
import ./src/slot as slots { Slot }
import ./src/strip as runs { Strip }
import ./src/track { Rim }
import ./src/wheel {
  Digit, Wheel, Window, lag_follows_steps, lag_only_shrinks, lap, leaves_rest_as_promised,
  turns_back_on_its_rim, window_is_on_rim,
}

// ---- It settles on the latest value ----

// Once a display has settled, there's nothing more to draw.
pub proof fn stays_settled(display: Display, earlier: Duration, later: Duration) {
  require display.is_settled(earlier), earlier <= later

  claim display.is_settled(later)
  claim if display.frame(earlier) returns first and display.frame(later) returns second {
    identical(second, first)
  }

  prove every strip in display.strips {
    strip.is_settled(later) and identical(strip.poses(later), strip.poses(earlier))
  } by {
    strip_stays_settled(strip, earlier, later)
  }
}

// ---- An unchanged digit stays still ----

// Without full carrying, a column whose digit is unchanged stays still. `set` claims that such a
// digit keeps its column.
pub proof fn unchanged_digit_stays_still(
  before: Display,
  after: Display,
  from: Strip,
  to: Strip,
  now: Duration,
  start: Duration,
  direction: Direction?,
  id: Int,
  digit: Cell,
  new_digit: Cell,
  later: Duration,
) {
  require before.has(from), after.has(to), before.options.mode is not :full_carry
  require to.was_set_from(from, start, direction, before.options)
  require from.settles_on(id, digit), to.settles_on(id, new_digit), new_digit.symbol == digit.symbol

  // It looks just as it would have without the new value, even if it was spinning.
  claim if before.frame(later) returns undisturbed and after.frame(later) returns frame {
    every earlier in undisturbed.columns {
      if earlier.id == id and earlier.opacity != 0.0 {
        frame.columns.any(column => column.id == id and look_alike(column, earlier))
      }
    }
  }

  // So if the number had settled, the digit is level and opaque in every later frame.
  claim if from.is_settled(now) and later >= now and after.frame(later) returns frame {
    frame.columns.any(column => column.id == id and reads(column, digit.symbol.spelling()))
  }

  earlier = from.slots.first_where(slot => slot.id == id) else never
  slot = to.slots.first_where(slot => slot.id == id) else never
  prove every other in from.slots { other.id != id or identical(other, earlier) }
  slot_has_its_column(before, from, earlier, later)
  slot_has_its_column(after, to, slot, later)
  prove earlier.cell() == digit and slot.cell() == new_digit
  prove identical(slot.face, earlier.face)
  change = from.change_to(to.number, start, direction, before.options)
  slots.is_undisturbed(slot, earlier, change, later)
  prove every one: Column, other: Column {
    if earlier.is_drawn_as(one, later) and one.opacity != 0.0 {
      slot.pose(later) is not none and if slot.is_drawn_as(other, later) { look_alike(other, one) }
    }
  }

  if from.is_settled(now) and later >= now {
    slots.stays_settled(earlier, now, later)
    prove slot.pose(later) is some(pose) and pose.rests_on(digit.symbol)
    resting_slot_is_read(after, to, slot, digit.symbol, later)
  }
}

// ---- A rising positive number rolls upward ----

// A rising positive number rolls upward, a falling one downward, and a chosen direction is obeyed.
// The exceptions are a wheel that's sent downward while it's on its way up to the new digit, and a
// clock's tens that's sent downward while it rises off its rim.
pub proof fn wheel_rolls_the_right_way(
  before: Strip,
  after: Strip,
  options: Options,
  start: Duration,
  chosen: Direction?,
  way: Direction,
  id: Int,
  earlier: Duration,
  later: Duration,
) {
  require after.was_set_from(before, start, chosen, options),
    required_way(before, after, chosen) == way
  require earlier <= later

  spec from = digit_in(before, id)
  spec to = digit_in(after, id)
  spec is_clock = rolls_as_a_clock(before, after, options, id)
  spec onward = way_to_new_digit(before, after, id, start)
  spec carries_on = way == :down
    and from != to
    and (onward > 0 or rises_off_its_rim(before, after, options, id, start))
    and not is_sent_on_a_lap(before, after, options, id, way)

  // Such a wheel only moves upward, and stops the first time that it comes to the digit.
  claim if carries_on and digits_to_pass(after, id, start) is some(lag) {
    lag == onward.floor_mod(lap)
  }

  claim if carries_on
      and still_to_roll(after, id, earlier) is some(first)
      and still_to_roll(after, id, later) is some(second) {
    0 <= second <= first <= onward.floor_mod(lap)
  }

  // Any other never slips back or overshoots, unless its digit is unchanged and it's left as it
  // was.
  claim if not carries_on
      and still_to_roll(after, id, earlier) is some(first)
      and still_to_roll(after, id, later) is some(second) {
    0 <= way.sign * second <= way.sign * first < 2 * lap
      or (from == to
        and first == still_to_roll(before, id, earlier)
        and second == still_to_roll(before, id, later))
  }

  // Its digits come in the same order as its steps, whether or not it skips any.
  claim if still_to_roll(after, id, earlier) is some(rest)
      and digits_to_pass(after, id, earlier) is some(first)
      and digits_to_pass(after, id, later) is some(second) {
    first.sign() == rest.sign() and 0 <= rest.sign() * second <= rest.sign() * first
  }

  // From rest, it goes straight to its digit, so from nine to zero is one step up, and so is a
  // clock's five to zero.
  claim if options.mode is :roll
      and (still_to_roll(before, id, start) else 0) == 0
      and still_to_roll(after, id, start) is some(rest)
      and digits_to_pass(after, id, start) is some(lag) {
    way.sign * lag == (way.sign * (to - from)).floor_mod(10) * unit
      and (is_clock or rest == lag)
      and if is_clock and from <= 5 and to <= 5 {
        way.sign * rest == (way.sign * (to - from)).floor_mod(6) * unit
      }
  }

  wheel_was_sent(before, after, options, start, chosen, id)
  wheel = wheel_in(after, id) else return
  wheel_leaves_rest(before, after, options, start, chosen, id)
  rim_is_as_the_wheel_sees_it(before, after, options, id, start)
  lag_follows_steps(wheel, start)
  lag_only_shrinks(wheel, earlier, later)
  lag_only_shrinks(wheel, min(start, earlier), earlier)
}

// ---- Only a clock's tens skips ----

// A clock's tens skips 6 to 9, apart from either value's digit, and no other wheel skips anything.
// That holds once the wheel has left the step that the new value found it on.
pub proof fn only_a_clock_skips(
  before: Strip,
  after: Strip,
  options: Options,
  start: Duration,
  chosen: Direction?,
  id: Int,
  now: Duration,
) {
  require after.was_set_from(before, start, chosen, options), wheel_in(after, id) is not none

  spec (from, to) = (digit_in(before, id), digit_in(after, id))
  spec is_clock = rolls_as_a_clock(before, after, options, id)
  spec was = window_in(before, id, start)
  spec first = window_in(after, id, start)
  spec window = window_in(after, id, now)

  claim first.looks_like(was)
  claim if from != to and is_clock {
    (first.has(window.low) or not is_skipped(window.low, from, to))
      and (first.has(window.high) or not is_skipped(window.high, from, to))
  }

  claim if from != to and not (first.has(window.low) and first.has(window.high)) {
    every digit in window.low + 1..window.high { is_clock and is_skipped(digit, from, to) }
  }

  // It has less than two laps of its own to go.
  claim if from != to { window.high > to - 20 and window.low < to + 20 }

  // So a number that has never had a clock's tens, or has rested since, rolls through every digit.
  claim if not is_clock and (skips_no_digit(before, id) or (from != to and was.risen == 0)) {
    skips_no_digit(after, id)
  }

  wheel_was_sent(before, after, options, start, chosen, id)
  wheel = wheel_in(after, id) else return
  earlier = wheel_in(before, id) else Wheel(0, wheel.motion.duration)
  direction = before.change_to(after.number, start, chosen, options).direction
  lag_follows_steps(wheel, start)
  if from != to {
    rim = if is_clock { Rim.clock } else { Rim.decimal }
    window_is_on_rim(Sending { earlier, wheel, direction, start, route: :straight, rim }, now)
  }
}

// A clock's tens that's turned back on its way up shows no digit that it should skip, even on the
// step that it was on. So two values that take turns can't rock it on such a digit.
pub proof fn clock_turns_back_only_on_its_rim(
  before: Strip,
  after: Strip,
  options: Options,
  start: Duration,
  chosen: Direction?,
  id: Int,
  now: Duration,
) {
  require after.was_set_from(before, start, chosen, options), wheel_in(after, id) is not none
  require rolls_as_a_clock(before, after, options, id)

  spec (from, to) = (digit_in(before, id), digit_in(after, id))
  spec window = window_in(after, id, now)

  claim if (still_to_roll(before, id, start) else 0) > 0
      and (still_to_roll(after, id, start) else 0) < 0 {
    not is_skipped(window.low, from, to) and not is_skipped(window.high, from, to)
  }

  wheel = wheel_in(after, id) else return
  earlier = wheel_in(before, id) else return
  direction = before.change_to(after.number, start, chosen, options).direction
  if earlier.motion.remaining(start) > 0 and wheel.motion.remaining(start) < 0 {
    sending = Sending { earlier, wheel, direction, start, route: :straight, rim: :clock }
    turns_back_on_its_rim(sending, now)
  }
}

// ---- A timer's tens never shows a digit above 5 ----

// Ordinary times never bring a digit above 5 into a clock's tens, however early they arrive.
pub proof fn ordinary_times_show_only_times(
  before: Strip,
  after: Strip,
  options: Options,
  start: Duration,
  chosen: Direction?,
  id: Int,
) {
  require after.was_set_from(before, start, chosen, options), options.mode is :roll
  require never_shows_above_five(before, id), is_clock_tens(after, id), digit_in(after, id) <= 5

  claim never_shows_above_five(after, id)

  wheel_was_sent(before, after, options, start, chosen, id)
  if wheel_in(after, id) is none { return }
  prove every now: Duration {
    window = window_in(after, id, now)
    window.low.floor_mod(10) <= 5 and window.high.floor_mod(10) <= 5
  } by {
    only_a_clock_skips(before, after, options, start, chosen, id, now)
    prove window_in(before, id, now).low.floor_mod(10) <= 5
  }
}

// ---- A number that rises and falls back leaves no wheel further behind ----

// A rise that's taken back never costs a wheel ground, however soon that happens. One that was on
// its way up has no further to go than it had, or else it's on the stretch between the two digits.
// One that was on that stretch is still on it. That's so whether or not the directions are given.
// A clock's tens that's off its rim isn't on the stretch, and has to go round to reach it.
pub proof fn wavering_loses_no_ground(
  low: Strip,
  high: Strip,
  low_again: Strip,
  options: Options,
  rise: Duration,
  fall: Duration,
  given_up: Direction?,
  given_down: Direction?,
  id: Int,
) {
  require high.was_set_from(low, rise, given_up, options), required_way(low, high, given_up) == :up
  require low_again.was_set_from(high, fall, given_down, options),
    required_way(high, low_again, given_down) == :down
  require options.mode is :roll
  require digit_in(low_again, id) == digit_in(low, id), digit_in(high, id) != digit_in(low, id)

  spec stretch = (digit_in(high, id) - digit_in(low, id)).floor_mod(10) * unit
  spec lag = digits_to_pass(low, id, rise) else 0
  spec goes_round = rises_off_its_rim(high, low_again, options, id, fall)
    and way_to_new_digit(high, low_again, id, fall) <= 0

  claim if lag >= -stretch
      and not goes_round
      and still_to_roll(high, id, fall) is not none
      and digits_to_pass(low_again, id, fall) is some(rest) {
    -stretch <= rest <= max(lag, 0)
  }

  wheel_takes_no_detour(low, high, options, rise, given_up, :up, id)
  wheel_takes_no_detour(high, low_again, options, fall, given_down, :down, id)
  wheel = wheel_in(high, id) else return
  lag_follows_steps(wheel, rise)
  lag_only_shrinks(wheel, min(rise, fall), fall)
  rise_never_skips_old_digit(low, high, options, rise, given_up, id, fall)
}

// ---- Full carrying is geared ----

// With full carrying, each wheel turns as a geared odometer's would, but for one lap at most.
pub proof fn full_carrying_is_geared(
  before: Strip,
  after: Strip,
  options: Options,
  start: Duration,
  id: Int,
  power: Int,
) {
  require after.was_set_from(before, start, none, options), options.mode is :full_carry
  require not before.number.is_negative, not after.number.is_negative

  // The column is for a place that either value has, and its script hasn't changed.
  require after.slots.any(slot => slot.id == id and slot.place == :digit(power))
  require power >= last_power(before.number, after.number)
  require digit_in(before, id) == before.number.digit(power),
    digit_in(after, id) == after.number.digit(power)

  spec geared = geared_steps(before.number, after.number, power)
  spec steps = if geared.abs() < 10 { geared.abs() } else { 10 + geared.abs() % 10 }

  claim if still_to_roll(after, id, start) is some(rest)
      and (still_to_roll(before, id, start) else 0) == 0 {
    rest == geared.sign() * steps * unit
  }

  // A wheel that was still spinning makes its lap too.
  claim if still_to_roll(after, id, start) is some(rest) and geared.abs() >= 10 {
    geared.sign() * rest >= lap
  }

  // One that the gears wouldn't turn is left as it was.
  claim every later: Duration {
    if still_to_roll(after, id, later) is some(rest) and geared == 0 {
      rest == (still_to_roll(before, id, later) else 0)
    }
  }

  change = before.change_to(after.number, start, none, options)
  way = change.direction
  low = last_power(before.number, after.number)
  prove way.sign * geared_steps(before.number, after.number, low) >= 0
  lower_wheels_turn_further(before.number, after.number, way, low, power)
  difference = digit_in(after, id) - digit_in(before, id)
  prove geared == 10 * geared_steps(before.number, after.number, power + 1) + difference
  prove (way.sign * difference).floor_mod(10) == geared.abs() % 10
  wheel_turns_with_full_carrying(before, after, options, start, id, power)
}

// ---- A flap only advances ----

// Between two frames that are less than a flip apart, a column in flap mode has only fallen
// further, or else gone on to the next symbol of the cycle. `set` claims that it moves nothing at
// once.
pub proof fn flap_only_advances(
  display: Display,
  cycle: Cycle,
  earlier: Duration,
  later: Duration,
  first: Column,
  second: Column,
) {
  require display.options.mode == :flap(cycle),
    earlier <= later,
    cycle.flip_outlasts(later - earlier)
  require first.id == second.id

  claim if display.frame(earlier) returns before
      and display.frame(later) returns after
      and has_column(before, first)
      and has_column(after, second) {
    first.glyphs is [from, ..]
      and second.glyphs is [to, ..]
      and ((to.character == from.character and to.y >= from.y) or any symbol: Symbol, next: Symbol {
        are_consecutive(cycle, symbol, next)
          and from.character == symbol.spelling()
          and to.character == next.spelling()
      })
  }

  strip = display.strips.first_where(its => its.slots.any(each => each.id == first.id)) else return
  slot = strip.slots.first_where(each => each.id == first.id) else return
  slot_has_its_column(display, strip, slot, earlier)
  slot_has_its_column(display, strip, slot, later)
  prove slot.is_on_time(display.options, max(earlier, display.changed_at else earlier))
  :flap(flap) = slot.face else return
  skips_nothing(flap, earlier, later)
  (one, two) = (flap.view(earlier), flap.view(later))
  prove are_consecutive(cycle, one.current, one.next)
  if slot.is_drawn_as(first, earlier) and slot.is_drawn_as(second, later) {
    prove first.glyphs[0].character == one.current.spelling()
      and second.glyphs[0].character == two.current.spelling()
    offsets_keep_their_order(one.offset, two.offset)
    prove if two.offset >= one.offset { second.glyphs[0].y >= first.glyphs[0].y }
  }
}

// ---- What's proved of a wheel is what's drawn ----

// Outside flap mode, every digit of a number is on a wheel, and counts in the number as its place
// says.
pub proof fn digit_is_on_a_wheel(
  display: Display,
  strip: Strip,
  id: Int,
  cell: Cell,
  now: Duration,
) {
  require display.has(strip), strip.part.kind is :number, strip.settles_on(id, cell)
  require display.options.mode is not :flap(_)

  claim if cell.symbol is :digit(_, digit) {
    digit_in(strip, id) == digit
      and still_to_roll(strip, id, now) is not none
      and cell.place is :digit(power)
      and strip.number.digit(power) == digit
  }
}

// A frame draws each wheel short of its digit by just what it has still to roll.
pub proof fn wheel_is_drawn_short_of_its_digit(
  display: Display,
  strip: Strip,
  now: Duration,
  column: Column,
) {
  require display.has(strip)

  spec window = window_in(strip, column.id, now)

  claim if display.frame(now) returns frame
      and has_column(frame, column)
      and still_to_roll(strip, column.id, now) is some(rest)
      and skips_no_digit(strip, column.id) {
    any zero: Char {
      stands_at(column, zero, digit_in(strip, column.id) * unit - rest)
    }
  }

  claim if skips_no_digit(strip, column.id) {
    digits_to_pass(strip, column.id, now) == still_to_roll(strip, column.id, now)
  }

  // Only the default mode has wheels that skip. One of those is drawn part way through its step,
  // and the digit that's coming in is where it would be if it had all the skipped ones to pass.
  claim display.options.mode is :roll or skips_no_digit(strip, column.id)
  claim if display.frame(now) returns frame
      and has_column(frame, column)
      and still_to_roll(strip, column.id, now) is some(rest)
      and digits_to_pass(strip, column.id, now) is some(lag) {
    (any zero: Char { stands_between(column, zero, window) })
      and window.risen == (-rest).floor_mod(unit)
      and window.high == (digit_in(strip, column.id) * unit - lag).ceil_div(unit)
  }

  slot = strip.slots.first_where(each => each.id == column.id) else return
  :wheel(zero, wheel) = slot.face else return
  prove every other in strip.slots { other.id != column.id or identical(other, slot) }
  prove digit_in(strip, column.id) == wheel.digit
  prove slot.is_on_time(display.options, max(now, display.changed_at else now))
  lag_follows_steps(wheel, now)
  slot_has_its_column(display, strip, slot, now)
  if slot.is_drawn_as(column, now) { prove stands_between(column, zero, window) }
  if slot.is_drawn_as(column, now) and wheel.track.is_plain() {
    position = wheel.digit * unit - wheel.motion.remaining(now)
    prove wheel.window(now).low == position.floor_div(unit)
    prove wheel.window(now).risen == position.floor_mod(unit)
    prove stands_at(column, zero, position)
  }
}
