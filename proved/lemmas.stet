// Steps toward the rules in proved.stet. Nothing here is a promise to a user.
part of proved

proof fn offsets_keep_their_order(less: Int, more: Int) {
  require 0 <= less <= unit, 0 <= more <= unit

  claim if less <= more { to_float(less) <= to_float(more) }
}

proof fn strip_stays_settled(strip: Strip, earlier: Duration, later: Duration) {
  require strip.is_settled(earlier), earlier <= later

  claim strip.is_settled(later) and identical(strip.poses(later), strip.poses(earlier))

  prove every slot in strip.slots {
    slot.is_settled(later) and identical(slot.pose(later), slot.pose(earlier))
  } by {
    slots.stays_settled(slot, earlier, later)
  }
}

// A slot that can be seen has a column, and no other part draws one with its id.
proof fn slot_has_its_column(display: Display, strip: Strip, slot: Slot, now: Duration) {
  require display.has(strip), strip.slots.any(each => identical(each, slot))

  claim if display.frame(now) returns frame {
    (slot.pose(now) is none or frame.columns.any(column => slot.is_drawn_as(column, now)))
      and frame.columns.all(column => column.id != slot.id or slot.is_drawn_as(column, now))
  }
}

proof fn resting_slot_is_read(
  display: Display,
  strip: Strip,
  slot: Slot,
  symbol: Symbol,
  now: Duration,
) {
  require display.has(strip), strip.slots.any(each => identical(each, slot))
  require slot.pose(now) is some(pose) and pose.rests_on(symbol)

  claim if display.frame(now) returns frame {
    frame.columns.any(column => column.id == slot.id and reads(column, symbol.spelling()))
  }

  slot_has_its_column(display, strip, slot, now)
}

proof fn wheel_was_sent(
  before: Strip,
  after: Strip,
  options: Options,
  start: Duration,
  chosen: Direction?,
  id: Int,
) {
  require after.was_set_from(before, start, chosen, options)

  spec change = before.change_to(after.number, start, chosen, options)

  claim if after.slots.first_where(each => each.id == id) is some(slot)
      and slot.face is :wheel(_, wheel) {
    earlier = wheel_in(before, id) else Wheel(0, wheel.motion.duration)
    rim = if rolls_as_a_clock(before, after, options, id) { Rim.clock } else { Rim.decimal }
    wheel.digit == digit_in(after, id)
      and earlier.digit == digit_in(before, id)
      and wheel.obeys(earlier, change.direction, start, change.route(slot.place), rim)
  }
}

proof fn rim_is_as_the_wheel_sees_it(
  before: Strip,
  after: Strip,
  options: Options,
  id: Int,
  start: Duration,
) {
  spec rim = if rolls_as_a_clock(before, after, options, id) { Rim.clock } else { Rim.decimal }
  spec (from, to) = (digit_in(before, id), digit_in(after, id))

  claim rises_off_its_rim(before, after, options, id, start)
    == (wheel_in(before, id) is some(wheel)
      and wheel.motion.remaining(start) > 0
      and not wheel.window(start).is_on(rim, from, to))
}

proof fn wheel_leaves_rest(
  before: Strip,
  after: Strip,
  options: Options,
  start: Duration,
  chosen: Direction?,
  id: Int,
) {
  require after.was_set_from(before, start, chosen, options)

  spec change = before.change_to(after.number, start, chosen, options)
  spec sign = change.direction.sign
  spec (from, to) = (digit_in(before, id), digit_in(after, id))
  spec is_clock = rolls_as_a_clock(before, after, options, id)

  claim if after.slots.first_where(each => each.id == id) is some(slot)
      and slot.face is :wheel(_, wheel)
      and (still_to_roll(before, id, start) else 0) == 0 {
    least = if change.route(slot.place) is :with_lap { lap } else { 0 }
    sign * wheel.lag(start) == least + (sign * (to - from)).floor_mod(10) * unit
      and (is_clock or wheel.motion.remaining(start) == wheel.lag(start))
      and if is_clock and from <= 5 and to <= 5 {
        sign * wheel.motion.remaining(start) == (sign * (to - from)).floor_mod(6) * unit
      }
  }

  wheel_was_sent(before, after, options, start, chosen, id)
  slot = after.slots.first_where(each => each.id == id) else return
  :wheel(_, wheel) = slot.face else return
  earlier = wheel_in(before, id) else Wheel(0, wheel.motion.duration)
  rim = if is_clock { Rim.clock } else { Rim.decimal }
  if earlier.is_settled(start) {
    (direction, route) = (change.direction, change.route(slot.place))
    leaves_rest_as_promised(Sending { earlier, wheel, direction, start, route, rim })
  }
}

proof fn wheel_takes_no_detour(
  before: Strip,
  after: Strip,
  options: Options,
  start: Duration,
  chosen: Direction?,
  way: Direction,
  id: Int,
) {
  require after.was_set_from(before, start, chosen, options),
    required_way(before, after, chosen) == way
  require options.mode is :roll, digit_in(after, id) != digit_in(before, id)

  spec steps = (way.sign * (digit_in(after, id) - digit_in(before, id))).floor_mod(10)
  spec owed = way.sign * (digits_to_pass(before, id, start) else 0) + steps * unit
  spec was = window_in(before, id, start)
  spec is_skipping_it = way == :down and was.low < digit_in(before, id) - steps < was.high
  spec goes_round = way == :down and rises_off_its_rim(before, after, options, id, start)

  claim if digits_to_pass(after, id, start) is some(rest)
      and owed >= 0
      and not is_skipping_it
      and not goes_round {
    0 <= way.sign * rest <= owed
  }

  claim if digits_to_pass(after, id, start) is some(rest) and owed < 0 and way == :down {
    0 <= rest <= -owed
  }

  wheel_was_sent(before, after, options, start, chosen, id)
  slot = after.slots.first_where(each => each.id == id) else return
  :wheel(_, wheel) = slot.face else return
  earlier = wheel_in(before, id) else Wheel(0, wheel.motion.duration)
  rim = if rolls_as_a_clock(before, after, options, id) { Rim.clock } else { Rim.decimal }
  change = before.change_to(after.number, start, chosen, options)
  prove change.direction == way
  route = change.route(slot.place)
  prove route is :straight
  prove earlier.window(start) == was
    and earlier.lag(start) == (digits_to_pass(before, id, start) else 0)
  rim_is_as_the_wheel_sees_it(before, after, options, id, start)
  unfold Sending { earlier, wheel, direction: way, start, route, rim }.goes_the_right_distance()
  lag_follows_steps(wheel, start)
}

proof fn rise_never_skips_old_digit(
  before: Strip,
  after: Strip,
  options: Options,
  start: Duration,
  chosen: Direction?,
  id: Int,
  now: Duration,
) {
  require after.was_set_from(before, start, chosen, options),
    required_way(before, after, chosen) == :up
  require digit_in(after, id) != digit_in(before, id)

  spec old_digit = digit_in(after, id) - (digit_in(after, id) - digit_in(before, id)).floor_mod(10)

  claim not (window_in(after, id, now).low < old_digit < window_in(after, id, now).high)

  wheel_was_sent(before, after, options, start, chosen, id)
}

proof fn wheel_turns_with_full_carrying(
  before: Strip,
  after: Strip,
  options: Options,
  start: Duration,
  id: Int,
  power: Int,
) {
  require after.was_set_from(before, start, none, options)
  require after.slots.any(slot => slot.id == id and slot.place == :digit(power))
  require options.mode is :full_carry

  spec change = before.change_to(after.number, start, none, options)
  spec sign = change.direction.sign
  spec least = if change.highest_lap is some(highest) and power <= highest { lap } else { 0 }
  spec difference = digit_in(after, id) - digit_in(before, id)

  claim if still_to_roll(after, id, start) is some(rest) and least > 0 { sign * rest >= lap }
  claim if still_to_roll(after, id, start) is some(rest)
      and (still_to_roll(before, id, start) else 0) == 0 {
    sign * rest == least + (sign * difference).floor_mod(10) * unit
  }

  claim every later: Duration {
    if still_to_roll(after, id, later) is some(rest) and least == 0 and difference == 0 {
      rest == (still_to_roll(before, id, later) else 0)
    }
  }

  wheel_was_sent(before, after, options, start, none, id)
  wheel_leaves_rest(before, after, options, start, none, id)
}
