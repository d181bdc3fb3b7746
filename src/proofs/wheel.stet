part of wheel

// What `set_off` leaves. The facts about its track are those that `Track.lay` claims.
spec fn Wheel.has_set_off(self, window: Window, course: Course, reach: Int, now: Duration) -> Bool {
  whole_steps = @motion.distance.abs() / unit
  first_span = window.high - window.low
  to_next = window.parts_to_next_digit(course.way)
  @digit == course.to
    and @motion.start == now
    and @motion.distance == course.way.sign * (to_next + whole_steps * unit)
    and whole_steps <= reach < 20
    and @track.span(whole_steps) == reach
    and @track.span(whole_steps + 1) == reach + max(first_span, 1)
    and @track.follows(course, whole_steps)
    and (every short: Int {
      if @track.skips(short) { 0 < short < reach or reach < short < reach + first_span }
    })
    and (course.rim is :clock or (whole_steps == reach and (first_span > 1 or @track.is_plain())))
    and if course.is_ordinary() and course.shows(reach) { whole_steps == course.clock_steps(reach) }
}

// A wheel that has set off as it was steered has done what `roll_to` claims.
proof fn request_is_obeyed(wheel: Wheel, earlier: Wheel, request: Request, now: Duration) {
  spec window = earlier.window(now)
  spec course = request.course(window)
  spec reach = request.reach(window, course.way)

  require request.from == earlier.digit, request.to != request.from or request.route is :with_lap
  require wheel.has_set_off(window, course, reach, now)

  claim wheel.window(now).looks_like(window)
  claim wheel.obeys(earlier, request.direction, now, request.route, request.rim)

  Request { from, to, direction, route, rim } = request
  way = course.way
  whole_steps = wheel.motion.distance.abs() / unit
  onward = steps(from, to, direction)

  // The new track starts with the same window, a whole number of laps away, so nothing jumps.
  shift = to - way.sign * reach - window.next_digit(way)
  prove shift % 10 == 0
  starts_at(wheel, way, whole_steps, window.parts_to_next_digit(way), now)
  prove wheel.window(now) == Window { ..window, low: window.low + shift, high: window.high + shift }
  prove wheel.window(now).looks_like(window)

  // From there on, it keeps to its rim.
  prove wheel.motion.distance == 0 or (wheel.motion.distance < 0) == (way is :down)
  sending = Sending { earlier, wheel, direction, start: now, route, rim }
  prove sending.shows_its_rim() by {
    // This saves each importer a search.
    unfold sending.shows_its_rim()
  }

  // And it goes just as far as it should.
  prove wheel.lag(now) == earlier.lag(now) + (to - from - shift) * unit
  prove if way != direction {
    wheel.lag(now) == (earlier.lag(now) - onward * unit).floor_mod(lap)
  }

  prove if course.is_ordinary() and reach == onward and way == direction {
    whole_steps == (direction.sign * (to - from)).floor_mod(6)
  } by {
    clock_counts_by_six(course)
  }

  prove sending.goes_the_right_distance() by {
    // So does this.
    unfold sending.goes_the_right_distance()
  }
}

proof fn starts_at(wheel: Wheel, way: Direction, whole_steps: Int, to_edge: Int, now: Duration) {
  require 0 <= whole_steps < 20, 0 <= to_edge < unit, wheel.motion.start == now
  require wheel.motion.distance == way.sign * (to_edge + whole_steps * unit)

  spec near = wheel.track.span(whole_steps)
  spec far = if to_edge == 0 { near } else { wheel.track.span(whole_steps + 1) }
  spec window = wheel.window(now)

  claim if way is :up {
    window.low == wheel.digit - far
      and window.high == wheel.digit - near
      and window.risen == (unit - to_edge) % unit
  } else {
    window.low == wheel.digit + near
      and window.high == wheel.digit + far
      and window.risen == to_edge
  }
}

// A wheel has as many digits to go as steps, or more if it skips some.
pub proof fn lag_follows_steps(wheel: Wheel, now: Duration) {
  spec rest = wheel.motion.remaining(now)

  claim wheel.lag(now).sign() == rest.sign() and wheel.lag(now).abs() >= rest.abs()
  claim if wheel.track.is_plain() { wheel.lag(now) == rest }
}

pub proof fn lag_only_shrinks(wheel: Wheel, earlier: Duration, later: Duration) {
  require earlier <= later

  spec (first, second) = (wheel.motion.remaining(earlier), wheel.motion.remaining(later))

  claim if wheel.motion.distance >= 0 {
    0 <= second <= first and second <= wheel.lag(later) <= wheel.lag(earlier)
  }

  claim if wheel.motion.distance <= 0 {
    0 >= second >= first and second >= wheel.lag(later) >= wheel.lag(earlier)
  }

  never_slips_backward(wheel.motion, earlier, later)
  (one, two) = ((-first).ceil_div(unit), (-second).ceil_div(unit))
  steps_cover_digits(wheel.track, min(one, two), max(one, two))
}

// A window is the one that the wheel set off from, or else it's on the rim.
pub proof fn window_is_on_rim(sending: Sending, now: Duration) {
  spec (earlier, wheel, start, rim) = (sending.earlier, sending.wheel, sending.start, sending.rim)

  require wheel.motion.start == start, sending.shows_its_rim()
  require wheel.motion.distance.abs() < 2 * lap

  spec window = wheel.window(now)
  spec first = wheel.window(start)
  spec (from, to) = (earlier.digit, wheel.digit)

  claim first.looks_like(earlier.window(start))
  claim window.high > to - 20 and window.low < to + 20
  claim first.has(window.low) or is_on_rim(window.low, rim, from, to)
  claim first.has(window.high) or is_on_rim(window.high, rim, from, to)
  claim (first.has(window.low) and first.has(window.high))
    or every digit in window.low + 1..window.high { not is_on_rim(digit, rim, from, to) }
  claim sending.direction is :down
    or wheel.motion.distance < 0
    or not (window.low < to - steps(from, to, :up) < window.high)

  way = if wheel.motion.distance < 0 { Direction.down } else { Direction.up }
  course = Course { from, to, way, rim }
  whole_steps = wheel.motion.distance.abs() / unit
  rest = wheel.motion.remaining(now).abs()
  (near, far) = (rest / unit, rest.ceil_div(unit))
  (near_span, far_span) = (wheel.track.span(near), wheel.track.span(far))
  starts_at(wheel, way, whole_steps, wheel.motion.distance.abs() % unit, start)
  prove if way is :up {
    window.low == to - far_span and window.high == to - near_span
  } else {
    window.low == to + near_span and window.high == to + far_span
  }

  steps_cover_digits(wheel.track, near, whole_steps)
  steps_cover_digits(wheel.track, 0, near)
  if far > whole_steps {
    prove window.low == wheel.window(start).low and window.high == wheel.window(start).high
  } else {
    steps_cover_digits(wheel.track, far, whole_steps)
    prove near == whole_steps or course.shows(near_span)
    prove far == whole_steps or course.shows(far_span)

    prove every digit in window.low + 1..window.high { not is_on_rim(digit, rim, from, to) } by {
      course_shows_its_rim(course, digit)
      prove near_span < way.sign * (to - digit) < far_span
      prove wheel.track.skips(way.sign * (to - digit))
    }
  }
}

proof fn course_shows_its_rim(course: Course, digit: Int) {
  require -200 <= digit <= 200

  claim course.shows(course.way.sign * (course.to - digit))
    == is_on_rim(digit, course.rim, course.from, course.to)
}

proof fn clock_counts_by_six(course: Course) {
  require course.is_ordinary()

  spec onward = steps(course.from, course.to, course.way)

  claim course.shows(onward)
  claim course.clock_steps(onward) == (course.way.sign * (course.to - course.from)).floor_mod(6)
}

pub proof fn turns_back_on_its_rim(sending: Sending, now: Duration) {
  spec (earlier, wheel, start, rim) = (sending.earlier, sending.wheel, sending.start, sending.rim)

  require sending.keeps_its_promises(), sending.route is :straight
  require earlier.motion.remaining(start) > 0, wheel.motion.remaining(start) < 0

  spec window = wheel.window(now)
  spec (from, to) = (earlier.digit, wheel.digit)

  claim is_on_rim(window.low, rim, from, to) and is_on_rim(window.high, rim, from, to)

  lag_follows_steps(wheel, start)
  prove earlier.window(start).is_on(rim, from, to)
  window_is_on_rim(sending, now)
  prove wheel.window(start).is_on(rim, from, to)
}

pub proof fn leaves_rest_as_promised(sending: Sending) {
  spec (earlier, wheel, start, rim) = (sending.earlier, sending.wheel, sending.start, sending.rim)

  require sending.keeps_its_promises(), earlier.is_settled(start)

  spec sign = sending.direction.sign
  spec onward = sign * (wheel.digit - earlier.digit)

  claim sign * wheel.lag(start) == sending.extra_lap() + onward.floor_mod(10) * unit
  claim rim is :clock or wheel.motion.remaining(start) == wheel.lag(start)
  claim if rim is :clock
      and earlier.digit <= 5
      and wheel.digit <= 5
      and sending.route is :straight {
    sign * wheel.motion.remaining(start) == onward.floor_mod(6) * unit
  }
}

pub proof fn goes_no_further_than_it_owes(sending: Sending) {
  spec (earlier, wheel, start, rim) = (sending.earlier, sending.wheel, sending.start, sending.rim)

  require sending.goes_the_right_distance(), sending.route is :straight, wheel.motion.start == start

  spec (sign, is_down) = (sending.direction.sign, sending.direction is :down)
  spec onward = (sign * (wheel.digit - earlier.digit)).floor_mod(10)
  spec owed = sign * earlier.lag(start) + onward * unit
  spec was = earlier.window(start)
  spec goes_round = was.low < earlier.digit - onward < was.high
    or (was.low < earlier.digit and not was.is_on(rim, earlier.digit, wheel.digit))

  claim if owed >= 0 and not (is_down and goes_round) { 0 <= sign * wheel.lag(start) <= owed }
  claim if owed < 0 and is_down { 0 <= wheel.lag(start) <= -owed }

  unfold sending.goes_the_right_distance()
  lag_follows_steps(wheel, start)
}
