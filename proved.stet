// The rules that take several calls to state, under README.md's names for them and in its order.
// The rest of its list are claims in odometer.stet. Each rule is proved of the real `set` and
// `frame`, since `set` claims `was_set_from` of every strip that it changes.
//
// A rule is its `require` and `claim` lines, in the words that proved/terms.stet defines. The lines
// after those only guide the prover, with the help of proved/lemmas.stet.
//
// This file has no `pub module` line, so the package's users can't import it.
part proved/terms, proved/lemmas

import ./odometer { Column, Cycle, Direction, Display, Frame, Options }
import ./src/flap { are_consecutive, skips_nothing }
import ./src/frame { reads }
import ./src/motion { to_float, unit }
import ./src/number { geared_steps, highest_lap, last_power, lower_wheels_turn_further }
import ./src/promises { Sending }
import ./src/reading { Cell, Symbol }
import ./src/slot as slots { Change, Slot }
import ./src/strip as runs { Strip }
import ./src/track { Rim }
import ./src/wheel {
  Digit, Wheel, Window, goes_no_further_than_it_owes, lag_follows_steps, lag_only_shrinks, lap,
  leaves_rest_as_promised, turns_back_on_its_rim, window_is_on_rim,
}

// ---- It settles on the latest value ----

// Once a display has settled, there's nothing more to draw.
pub proof fn stays_settled(display: Display, earlier: Duration, later: Duration) {
  require display.is_settled(earlier), earlier <= later

  claim display.is_settled(later)
  claim if display.frame(earlier) returns first and display.frame(later) returns second {
    identical(second, first)
  }

  strips_stay_settled(display.strips, earlier, later)
}

// ---- An unchanged digit stays still ----

// Without full carrying, a column whose digit is unchanged stays still. `set` claims that such a
// digit keeps its column.
pub proof fn unchanged_digit_stays_still(
  before: Display,
  after: Display,
  update: Update,
  digit: Cell,
  new_digit: Cell,
  now: Duration,
  later: Duration,
) {
  spec (from, to, id) = (update.before, update.after, update.id)

  require before.has(from), after.has(to)
  require update.is_made_by_set(), update.options.mode is not :full_carry
  require from.settles_on(id, digit), to.settles_on(id, new_digit), new_digit.symbol == digit.symbol

  // It looks just as it would have without the new value, even if it was spinning.
  claim if before.frame(later) returns undisturbed and after.frame(later) returns frame {
    every earlier in undisturbed.columns {
      if earlier.id == id and earlier.opacity != 0.0 {
        frame.columns.any(column => column.id == id and look_alike(column, earlier))
      }
    }
  }

  // So if the number had settled, the digit is level and opaque in every later frame.
  claim if from.is_settled(now) and later >= now and after.frame(later) returns frame {
    frame.columns.any(column => column.id == id and reads(column, digit.symbol.spelling()))
  }

  unchanged_digit_keeps_its_face(update, digit, new_digit)
  earlier = slot_in(from, id) else never
  slot = slot_in(to, id) else never
  slot_has_its_column(before, from, earlier, later)
  slot_has_its_column(after, to, slot, later)
  undisturbed_slot_looks_alike(slot, earlier, update.change(), later)
  if from.is_settled(now) and later >= now {
    slots.stays_settled(earlier, now, later)
    resting_slot_is_read(after, to, slot, digit.symbol, later)
  }
}

// ---- A rising positive number rolls upward ----

// Each wheel goes the way that its number or a chosen direction requires, unless it carries on.
pub proof fn wheel_rolls_the_right_way(
  update: Update,
  way: Direction,
  earlier: Duration,
  later: Duration,
) {
  require update.is_made_by_set(), update.required_way() == way, earlier <= later

  spec (before, after, id, start) = (update.before, update.after, update.id, update.start)
  spec (from, to) = (update.from(), update.to())
  spec first_chance = update.way_to_new_digit().floor_mod(lap)

  // One that carries on only moves upward, and stops the first time that it comes to the digit.
  claim if update.carries_on(way) and digits_to_pass(after, id, start) is some(lag) {
    lag == first_chance
  }

  claim if update.carries_on(way)
      and still_to_roll(after, id, earlier) is some(first)
      and still_to_roll(after, id, later) is some(second) {
    0 <= second <= first <= first_chance
  }

  // Any other never slips back or overshoots, unless its digit is unchanged and it's left as it
  // was.
  claim if not update.carries_on(way)
      and still_to_roll(after, id, earlier) is some(first)
      and still_to_roll(after, id, later) is some(second) {
    0 <= way.sign * second <= way.sign * first < 2 * lap
      or (from == to
        and first == still_to_roll(before, id, earlier)
        and second == still_to_roll(before, id, later))
  }

  // Its digits come in the same order as its steps, whether or not it skips any.
  claim if still_to_roll(after, id, earlier) is some(rest)
      and digits_to_pass(after, id, earlier) is some(first)
      and digits_to_pass(after, id, later) is some(second) {
    first.sign() == rest.sign() and 0 <= rest.sign() * second <= rest.sign() * first
  }

  // From rest, it goes straight to its digit, so from nine to zero is one step up, and so is a
  // clock's five to zero.
  claim if update.options.mode is :roll
      and update.was_at_rest()
      and still_to_roll(after, id, start) is some(rest)
      and digits_to_pass(after, id, start) is some(lag) {
    way.sign * lag == (way.sign * (to - from)).floor_mod(10) * unit
      and (update.rolls_as_a_clock() or rest == lag)
      and if update.rolls_as_a_clock() and from <= 5 and to <= 5 {
        way.sign * rest == (way.sign * (to - from)).floor_mod(6) * unit
      }
  }

  wheel = wheel_in(after, id) else return
  wheel_sets_off_the_right_way(update, way)
  wheel_leaves_rest(update)
  lag_follows_steps(wheel, start)
  lag_only_shrinks(wheel, earlier, later)
}

// ---- Only a clock's tens skips ----

// A clock's tens skips 6 to 9, apart from either value's digit, and no other wheel skips anything.
// That holds once the wheel has left the step that the new value found it on.
pub proof fn only_a_clock_skips(update: Update, now: Duration) {
  require update.is_made_by_set(), wheel_in(update.after, update.id) is not none

  spec (before, after, id) = (update.before, update.after, update.id)
  spec (from, to) = (update.from(), update.to())
  spec is_clock = update.rolls_as_a_clock()
  spec was = update.old_window()
  spec first = window_in(after, id, update.start)
  spec window = window_in(after, id, now)

  claim first.looks_like(was)
  claim if from != to and is_clock {
    (first.has(window.low) or not update.clock_skips(window.low))
      and (first.has(window.high) or not update.clock_skips(window.high))
  }

  claim if from != to and not (first.has(window.low) and first.has(window.high)) {
    every digit in window.low + 1..window.high { is_clock and update.clock_skips(digit) }
  }

  // It has less than two laps of its own to go.
  claim if from != to { window.high > to - 20 and window.low < to + 20 }

  // So a number that has never had a clock's tens, or has rested since, rolls through every digit.
  claim if not is_clock and (skips_no_digit(before, id) or (from != to and was.risen == 0)) {
    skips_no_digit(after, id)
  }

  wheel_was_sent(update)
  sending = update.sending() else return
  if from != to { window_is_on_rim(sending, now) }
}

// A clock's tens that's turned back on its way up shows no digit that it should skip, even on the
// step that it was on. So two values that take turns can't rock it on such a digit.
pub proof fn clock_turns_back_only_on_its_rim(update: Update, now: Duration) {
  require update.is_made_by_set(), wheel_in(update.after, update.id) is not none
  require update.rolls_as_a_clock()

  spec is_falling = (still_to_roll(update.after, update.id, update.start) else 0) < 0
  spec window = window_in(update.after, update.id, now)

  claim if update.was_rising() and is_falling {
    not update.clock_skips(window.low) and not update.clock_skips(window.high)
  }

  wheel_was_sent(update)
  sending = update.sending() else return
  if update.was_rising() and is_falling { turns_back_on_its_rim(sending, now) }
}

// ---- A timer's tens never shows a digit above 5 ----

// Ordinary times never bring a digit above 5 into a clock's tens, however early they arrive.
pub proof fn ordinary_times_show_only_times(update: Update) {
  require update.is_made_by_set(), update.options.mode is :roll
  require never_shows_above_five(update.before, update.id)
  require is_clock_tens(update.after, update.id), update.to() <= 5

  claim never_shows_above_five(update.after, update.id)

  prove every now: Duration { shows_five_at_most(update.after, update.id, now) } by {
    ordinary_time_keeps_window_low(update, now)
  }
}

// ---- A number that rises and falls back leaves no wheel further behind ----

// The stretch is the digits from the lower value's up to the higher one's. However soon the fall
// comes, a wheel that was on that stretch is still on it. One that was on its way up to the stretch
// has no further to go than it had, or else it's on it now. That leaves out a clock's tens that's
// off its rim, and has to go round.
pub proof fn wavering_loses_no_ground(rise: Update, fall: Update) {
  require rise.is_made_by_set(), rise.required_way() == :up, rise.options.mode is :roll
  require fall.is_made_by_set(), fall.required_way() == :down, fall.options.mode is :roll
  require identical(fall.before, rise.after), fall.id == rise.id
  require fall.to() == rise.from(), rise.to() != rise.from()

  spec stretch = (rise.to() - rise.from()).floor_mod(10) * unit
  spec goes_round = fall.rises_off_its_rim() and fall.way_to_new_digit() <= 0

  claim if rise.old_lag() >= -stretch
      and not goes_round
      and still_to_roll(fall.before, fall.id, fall.start) is not none
      and digits_to_pass(fall.after, fall.id, fall.start) is some(rest) {
    -stretch <= rest <= max(rise.old_lag(), 0)
  }

  wheel = wheel_in(rise.after, rise.id) else return
  wheel_takes_no_detour(rise, :up)
  wheel_takes_no_detour(fall, :down)
  lag_only_shrinks(wheel, min(rise.start, fall.start), fall.start)
  rise_never_skips_old_digit(rise, fall.start)
}

// ---- Full carrying is geared ----

// With full carrying, each wheel turns as a geared odometer's would, but for one lap at most.
pub proof fn full_carrying_is_geared(update: Update, power: Int) {
  spec (before, after, id, start) = (update.before, update.after, update.id, update.start)

  require update.is_made_by_set(), update.options.mode is :full_carry, update.chosen is none
  require not before.number.is_negative, not after.number.is_negative

  // The column is for a place that either value has, and its script hasn't changed.
  require after.slots.any(slot => slot.id == id and slot.place == :digit(power))
  require power >= last_power(before.number, after.number)
  require update.from() == before.number.digit(power), update.to() == after.number.digit(power)

  spec geared = geared_steps(before.number, after.number, power)
  spec steps = if geared.abs() < 10 { geared.abs() } else { 10 + geared.abs() % 10 }

  claim if still_to_roll(after, id, start) is some(rest) and update.was_at_rest() {
    rest == geared.sign() * steps * unit
  }

  // A wheel that was still spinning makes its lap too.
  claim if still_to_roll(after, id, start) is some(rest) and geared.abs() >= 10 {
    geared.sign() * rest >= lap
  }

  // One that the gears wouldn't turn is left as it was.
  claim every later: Duration {
    if still_to_roll(after, id, later) is some(rest) and geared == 0 {
      rest == (still_to_roll(before, id, later) else 0)
    }
  }

  change_follows_gears(update, power)
  wheel_turns_with_full_carrying(update, power)
}

// ---- A flap only advances ----

// Between two frames that are less than a flip apart, a column in flap mode has only fallen
// further, or else gone on to the next symbol of the cycle. `set` claims that it moves nothing at
// once.
pub proof fn flap_only_advances(
  display: Display,
  cycle: Cycle,
  earlier: Duration,
  later: Duration,
  first: Column,
  second: Column,
) {
  require display.options.mode == :flap(cycle),
    earlier <= later,
    cycle.flip_outlasts(later - earlier)
  require first.id == second.id

  claim if display.frame(earlier) returns before
      and display.frame(later) returns after
      and has_column(before, first)
      and has_column(after, second) {
    has_advanced(first, second, cycle)
  }

  strip = display.strips.first_where(its => its.slots.any(each => each.id == first.id)) else return
  slot = slot_in(strip, first.id) else return
  slot_has_its_column(display, strip, slot, earlier)
  slot_has_its_column(display, strip, slot, later)
  slot_is_on_time(display, strip, slot, earlier)
  if slot.is_drawn_as(first, earlier) and slot.is_drawn_as(second, later) {
    flap_is_drawn_advancing(slot, cycle, earlier, later, first, second)
  }
}

// ---- What's proved of a wheel is what's drawn ----

// Outside flap mode, every digit of a number is on a wheel, and counts in the number as its place
// says.
pub proof fn digit_is_on_a_wheel(
  display: Display,
  strip: Strip,
  id: Int,
  cell: Cell,
  now: Duration,
) {
  require display.has(strip), strip.part.kind is :number, strip.settles_on(id, cell)
  require display.options.mode is not :flap(_)

  claim if cell.symbol is :digit(_, digit) {
    digit_in(strip, id) == digit
      and still_to_roll(strip, id, now) is not none
      and cell.place is :digit(power)
      and strip.number.digit(power) == digit
  }
}

// A frame draws each wheel short of its digit by just what it has still to roll.
pub proof fn wheel_is_drawn_short_of_its_digit(
  display: Display,
  strip: Strip,
  now: Duration,
  column: Column,
) {
  require display.has(strip)

  spec window = window_in(strip, column.id, now)

  claim if display.frame(now) returns frame
      and has_column(frame, column)
      and still_to_roll(strip, column.id, now) is some(rest)
      and skips_no_digit(strip, column.id) {
    any zero: Char {
      stands_at(column, zero, digit_in(strip, column.id) * unit - rest)
    }
  }

  claim if skips_no_digit(strip, column.id) {
    digits_to_pass(strip, column.id, now) == still_to_roll(strip, column.id, now)
  }

  // Only the default mode has wheels that skip. One of those is drawn part way through its step,
  // and the digit that's coming in is where it would be if it had all the skipped ones to pass.
  claim display.options.mode is :roll or skips_no_digit(strip, column.id)
  claim if display.frame(now) returns frame
      and has_column(frame, column)
      and still_to_roll(strip, column.id, now) is some(rest)
      and digits_to_pass(strip, column.id, now) is some(lag) {
    (any zero: Char { stands_between(column, zero, window) })
      and window.risen == (-rest).floor_mod(unit)
      and window.high == (digit_in(strip, column.id) * unit - lag).ceil_div(unit)
  }

  slot = slot_in(strip, column.id) else return
  :wheel(zero, wheel) = slot.face else return
  wheel_is_headed_for_its_digit(strip, column.id)
  slot_has_its_column(display, strip, slot, now)
  if slot.is_drawn_as(column, now) { wheel_is_drawn_at_its_window(slot, zero, wheel, column, now) }
}
