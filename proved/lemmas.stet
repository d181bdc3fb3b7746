// Steps toward the rules in proved.stet. Nothing here is a promise to a user.
part of proved

// ---- From slots to frames ----

// A slot that can be seen has a column, and no other part draws one with its id.
proof fn slot_has_its_column(display: Display, strip: Strip, slot: Slot, now: Duration) {
  require display.has(strip), strip.slots.any(each => identical(each, slot))

  claim if display.frame(now) returns frame {
    (slot.pose(now) is none or frame.columns.any(column => slot.is_drawn_as(column, now)))
      and frame.columns.all(column => column.id != slot.id or slot.is_drawn_as(column, now))
  }
}

proof fn resting_slot_is_read(
  display: Display,
  strip: Strip,
  slot: Slot,
  symbol: Symbol,
  now: Duration,
) {
  require display.has(strip), strip.slots.any(each => identical(each, slot))
  require slot.pose(now) is some(pose) and pose.rests_on(symbol)

  claim if display.frame(now) returns frame {
    frame.columns.any(column => column.id == slot.id and reads(column, symbol.spelling()))
  }

  slot_has_its_column(display, strip, slot, now)
}

proof fn slot_is_on_time(display: Display, strip: Strip, slot: Slot, now: Duration) {
  require display.has(strip), strip.slots.any(each => identical(each, slot))

  claim slot.is_on_time(display.options, max(now, display.changed_at else now))
}

proof fn wheel_is_drawn_at_its_window(
  slot: Slot,
  zero: Char,
  wheel: Wheel,
  column: Column,
  now: Duration,
) {
  require identical(slot.face, :wheel(zero, wheel)), slot.is_drawn_as(column, now)

  spec position = wheel.digit * unit - wheel.motion.remaining(now)

  claim stands_between(column, zero, wheel.window(now))
  claim if wheel.track.is_plain() { stands_at(column, zero, position) }

  if wheel.track.is_plain() { prove wheel.window(now).low == position.floor_div(unit) }
}

proof fn flap_is_drawn_advancing(
  slot: Slot,
  cycle: Cycle,
  earlier: Duration,
  later: Duration,
  first: Column,
  second: Column,
) {
  require slot.face is not :wheel(_, _), if slot.face is :flap(flap) { flap.cycle == cycle }
  require earlier <= later, cycle.flip_outlasts(later - earlier)
  require slot.is_drawn_as(first, earlier), slot.is_drawn_as(second, later)

  claim has_advanced(first, second, cycle)

  :flap(flap) = slot.face else return
  skips_nothing(flap, earlier, later)
  (one, two) = (flap.view(earlier), flap.view(later))
  offsets_keep_their_order(one.offset, two.offset)
  prove if two.offset >= one.offset { second.glyphs[0].y >= first.glyphs[0].y }
}

proof fn offsets_keep_their_order(less: Int, more: Int) {
  require 0 <= less <= unit, 0 <= more <= unit

  claim if less <= more { to_float(less) <= to_float(more) }
}

// ---- Columns that stay still ----

proof fn strips_stay_settled(strips: [Strip], earlier: Duration, later: Duration) {
  require strips.all(strip => strip.is_settled(earlier)), earlier <= later

  claim every strip in strips {
    strip.is_settled(later) and identical(strip.poses(later), strip.poses(earlier))
  } by {
    strip_stays_settled(strip, earlier, later)
  }
}

proof fn strip_stays_settled(strip: Strip, earlier: Duration, later: Duration) {
  require strip.is_settled(earlier), earlier <= later

  claim strip.is_settled(later) and identical(strip.poses(later), strip.poses(earlier))

  prove every slot in strip.slots {
    slot.is_settled(later) and identical(slot.pose(later), slot.pose(earlier))
  } by {
    slots.stays_settled(slot, earlier, later)
  }
}

proof fn unchanged_digit_keeps_its_face(update: Update, digit: Cell, new_digit: Cell) {
  spec (before, after, id) = (update.before, update.after, update.id)

  require update.is_made_by_set(), update.options.mode is not :full_carry
  require before.settles_on(id, digit), after.settles_on(id, new_digit)
  require new_digit.symbol == digit.symbol

  claim slot_in(before, id) is some(earlier)
    and slot_in(after, id) is some(slot)
    and earlier.cell() == digit
    and slot.cell() == new_digit
    and slot.follows(earlier, update.change())
    and identical(slot.face, earlier.face)

  earlier = slot_in(before, id) else never
  prove every other in before.slots { other.id != id or identical(other, earlier) }
}

proof fn undisturbed_slot_looks_alike(slot: Slot, earlier: Slot, change: Change, now: Duration) {
  require slot.follows(earlier, change), identical(slot.face, earlier.face)
  require not slot.is_leaving(), not earlier.is_leaving()

  claim every one: Column, other: Column {
    if earlier.is_drawn_as(one, now) and one.opacity != 0.0 {
      slot.pose(now) is not none and if slot.is_drawn_as(other, now) { look_alike(other, one) }
    }
  }

  claim if earlier.is_settled(now) {
    slot.pose(now) is some(pose) and pose.rests_on(earlier.face.target())
  }

  // The two have the same view and opacity, which is all that their glyphs come from.
  slots.is_undisturbed(slot, earlier, change, now)
}

// ---- From an update to its wheel's promises ----

spec fn Update.change(self) -> Change {
  @before.change_to(@after.number, @start, @chosen, @options)
}

// The update as its wheel saw it, if the column has one. A new column's wheel was at rest on zero.
spec fn Update.sending(self) -> Sending? {
  slot = try slot_in(@after, @id)
  wheel = try wheel_in(@after, @id)
  Sending {
    earlier: wheel_in(@before, @id) else Wheel(0, wheel.motion.duration),
    wheel,
    direction: @change().direction,
    start: @start,
    route: @change().route(slot.place),
    rim: if @rolls_as_a_clock() { Rim.clock } else { Rim.decimal },
  }
}

proof fn wheel_is_headed_for_its_digit(strip: Strip, id: Int) {
  claim if wheel_in(strip, id) is some(wheel) { wheel.digit == digit_in(strip, id) }
}

proof fn wheel_was_sent(update: Update) {
  require update.is_made_by_set()

  claim if update.sending() is some(sending) {
    sending.earlier.digit == update.from()
      and sending.wheel.digit == update.to()
      and sending.keeps_its_promises()
  }
}

// The rules' terms for what the wheel was doing agree with its own.
proof fn wheel_was_found_as_described(update: Update) {
  claim if update.sending() is some(sending) {
    was = sending.earlier.window(update.start)
    is_on_rim = was.is_on(sending.rim, update.from(), update.to())
    was == update.old_window()
      and sending.earlier.lag(update.start) == update.old_lag()
      and update.rises_off_its_rim() == (was.low < sending.earlier.digit and not is_on_rim)
  }
}

proof fn wheel_sets_off_the_right_way(update: Update, way: Direction) {
  require update.is_made_by_set(), update.required_way() == way

  claim update.change().direction == way
  claim if update.sending() is some(sending) {
    wheel = sending.wheel
    if update.carries_on(way) {
      wheel.motion.start == update.start
        and wheel.lag(update.start) == update.way_to_new_digit().floor_mod(lap)
    } else {
      (wheel.motion.start == update.start and 0 <= way.sign * wheel.motion.distance < 2 * lap)
        or (update.from() == update.to() and identical(wheel, sending.earlier))
    }
  }

  sending = update.sending() else return
  wheel_was_sent(update)
  wheel_was_found_as_described(update)
  prove (sending.route is :with_lap) == update.is_sent_on_a_lap(way)
}

proof fn wheel_leaves_rest(update: Update) {
  require update.is_made_by_set()

  spec sign = update.change().direction.sign
  spec (from, to, start) = (update.from(), update.to(), update.start)

  claim if update.sending() is some(sending) and update.was_at_rest() {
    wheel = sending.wheel
    sign * wheel.lag(start) == sending.extra_lap() + (sign * (to - from)).floor_mod(10) * unit
      and (update.rolls_as_a_clock() or wheel.motion.remaining(start) == wheel.lag(start))
      and if update.rolls_as_a_clock() and from <= 5 and to <= 5 {
        sign * wheel.motion.remaining(start) == (sign * (to - from)).floor_mod(6) * unit
      }
  }

  wheel_was_sent(update)
  sending = update.sending() else return
  if sending.earlier.is_settled(start) { leaves_rest_as_promised(sending) }
}

proof fn wheel_takes_no_detour(update: Update, way: Direction) {
  require update.is_made_by_set(), update.required_way() == way
  require update.options.mode is :roll, update.to() != update.from()

  spec steps = (way.sign * (update.to() - update.from())).floor_mod(10)
  spec owed = way.sign * update.old_lag() + steps * unit
  spec was = update.old_window()
  spec is_skipping_it = way == :down and was.low < update.from() - steps < was.high
  spec goes_round = way == :down and update.rises_off_its_rim()
  spec lag = digits_to_pass(update.after, update.id, update.start)

  claim if lag is some(rest) and owed >= 0 and not is_skipping_it and not goes_round {
    0 <= way.sign * rest <= owed
  }

  claim if lag is some(rest) and owed < 0 and way == :down { 0 <= rest <= -owed }

  sending = update.sending() else return
  wheel_was_sent(update)
  wheel_was_found_as_described(update)
  goes_no_further_than_it_owes(sending)
}

proof fn rise_never_skips_old_digit(update: Update, now: Duration) {
  require update.is_made_by_set(), update.required_way() == :up, update.to() != update.from()

  spec old_digit = update.to() - (update.to() - update.from()).floor_mod(10)
  spec window = window_in(update.after, update.id, now)

  claim not (window.low < old_digit < window.high)

  wheel_was_sent(update)
}

proof fn ordinary_time_keeps_window_low(update: Update, now: Duration) {
  require update.is_made_by_set(), update.options.mode is :roll
  require never_shows_above_five(update.before, update.id)
  require is_clock_tens(update.after, update.id), update.to() <= 5

  claim shows_five_at_most(update.after, update.id, now)

  if wheel_in(update.after, update.id) is none { return }
  wheel_was_sent(update)
  only_a_clock_skips(update, now)
  prove shows_five_at_most(update.before, update.id, now)
  prove shows_five_at_most(update.before, update.id, update.start)
}

// ---- Full carrying ----

// The wheels are sent the way that the gears turn, and lap just where those would go right round.
proof fn change_follows_gears(update: Update, power: Int) {
  spec (from, to) = (update.before.number, update.after.number)

  require update.options.mode is :full_carry, update.chosen is none
  require not from.is_negative, not to.is_negative, power >= last_power(from, to)
  require update.after.slots.any(slot => slot.place == :digit(power))

  spec way = update.change().direction
  spec geared = geared_steps(from, to, power)
  spec difference = to.digit(power) - from.digit(power)

  claim way.sign * geared >= 0
  claim (way.sign * difference).floor_mod(10) == geared.abs() % 10
  claim (update.change().route(:digit(power)) is :with_lap) == (geared.abs() >= 10)

  low = last_power(from, to)
  lower_wheels_turn_further(from, to, way, low, power)

  // A wheel turns ten steps for each step of the one above it, and then on to its own digit.
  prove geared == 10 * geared_steps(from, to, power + 1) + difference
}

proof fn wheel_turns_with_full_carrying(update: Update, power: Int) {
  spec (before, after, id, start) = (update.before, update.after, update.id, update.start)

  require update.is_made_by_set(), update.options.mode is :full_carry
  require after.slots.any(slot => slot.id == id and slot.place == :digit(power))

  spec sign = update.change().direction.sign
  spec least = if update.change().route(:digit(power)) is :with_lap { lap } else { 0 }
  spec difference = update.to() - update.from()

  claim if still_to_roll(after, id, start) is some(rest) and least > 0 { sign * rest >= lap }
  claim if still_to_roll(after, id, start) is some(rest) and update.was_at_rest() {
    sign * rest == least + (sign * difference).floor_mod(10) * unit
  }

  claim every later: Duration {
    if still_to_roll(after, id, later) is some(rest) and least == 0 and difference == 0 {
      rest == (still_to_roll(before, id, later) else 0)
    }
  }

  sending = update.sending() else return
  wheel_was_sent(update)
  wheel_leaves_rest(update)
  unfold sending.goes_the_right_distance()
}
