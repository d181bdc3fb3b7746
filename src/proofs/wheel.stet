part of wheel

proof fn starts_at(wheel: Wheel, way: Direction, whole_steps: Int, to_edge: Int, now: Duration) {
  require 0 <= whole_steps < 20, 0 <= to_edge < unit, wheel.motion.start == now
  require wheel.motion.distance == way.sign * (to_edge + whole_steps * unit)

  spec near = wheel.track.span(whole_steps)
  spec far = if to_edge == 0 { near } else { wheel.track.span(whole_steps + 1) }
  spec window = wheel.window(now)

  claim if way is :up {
    window.low == wheel.digit - far
      and window.high == wheel.digit - near
      and window.risen == (unit - to_edge) % unit
  } else {
    window.low == wheel.digit + near
      and window.high == wheel.digit + far
      and window.risen == to_edge
  }
}

// A wheel has as many digits to go as steps, or more if it skips some.
pub proof fn lag_follows_steps(wheel: Wheel, now: Duration) {
  spec rest = wheel.motion.remaining(now)

  claim wheel.lag(now).sign() == rest.sign() and wheel.lag(now).abs() >= rest.abs()
  claim if wheel.track.is_plain() { wheel.lag(now) == rest }
}

pub proof fn lag_only_shrinks(wheel: Wheel, earlier: Duration, later: Duration) {
  require earlier <= later

  spec (first, second) = (wheel.motion.remaining(earlier), wheel.motion.remaining(later))

  claim if wheel.motion.distance >= 0 {
    0 <= second <= first and second <= wheel.lag(later) <= wheel.lag(earlier)
  }

  claim if wheel.motion.distance <= 0 {
    0 >= second >= first and second >= wheel.lag(later) >= wheel.lag(earlier)
  }

  never_slips_backward(wheel.motion, earlier, later)
  (one, two) = ((-first).ceil_div(unit), (-second).ceil_div(unit))
  steps_cover_digits(wheel.track, min(one, two), max(one, two))
}

// A window is the one that the wheel set off from, or else it's on the rim.
pub proof fn window_is_on_rim(
  wheel: Wheel,
  earlier: Wheel,
  direction: Direction,
  start: Duration,
  rim: Rim,
  now: Duration,
) {
  require wheel.motion.start == start, wheel.shows_its_rim(earlier, direction, start, rim)
  require wheel.motion.distance.abs() < 2 * lap

  spec window = wheel.window(now)
  spec first = wheel.window(start)
  spec (from, to) = (earlier.digit, wheel.digit)

  claim first.looks_like(earlier.window(start))
  claim window.high > to - 20 and window.low < to + 20
  claim first.has(window.low) or is_on_rim(window.low, rim, from, to)
  claim first.has(window.high) or is_on_rim(window.high, rim, from, to)
  claim (first.has(window.low) and first.has(window.high))
    or every digit in window.low + 1..window.high { not is_on_rim(digit, rim, from, to) }
  claim direction is :down
    or wheel.motion.distance < 0
    or not (window.low < to - steps(from, to, :up) < window.high)

  way = if wheel.motion.distance < 0 { Direction.down } else { Direction.up }
  course = Course { from, to, way, rim }
  whole_steps = wheel.motion.distance.abs() / unit
  rest = wheel.motion.remaining(now).abs()
  (near, far) = (rest / unit, rest.ceil_div(unit))
  (near_span, far_span) = (wheel.track.span(near), wheel.track.span(far))
  starts_at(wheel, way, whole_steps, wheel.motion.distance.abs() % unit, start)
  prove if way is :up {
    window.low == to - far_span and window.high == to - near_span
  } else {
    window.low == to + near_span and window.high == to + far_span
  }

  steps_cover_digits(wheel.track, near, whole_steps)
  steps_cover_digits(wheel.track, 0, near)
  if far > whole_steps {
    prove window.low == wheel.window(start).low and window.high == wheel.window(start).high
  } else {
    steps_cover_digits(wheel.track, far, whole_steps)
    prove near == whole_steps or course.shows(near_span)
    prove far == whole_steps or course.shows(far_span)

    prove every digit in window.low + 1..window.high { not is_on_rim(digit, rim, from, to) } by {
      course_shows_its_rim(course, digit)
      prove near_span < way.sign * (to - digit) < far_span
      prove wheel.track.skips(way.sign * (to - digit))
    }
  }
}

proof fn course_shows_its_rim(course: Course, digit: Int) {
  require -200 <= digit <= 200

  claim course.shows(course.way.sign * (course.to - digit))
    == is_on_rim(digit, course.rim, course.from, course.to)
}

proof fn clock_counts_by_six(course: Course) {
  require course.is_ordinary()

  spec onward = steps(course.from, course.to, course.way)

  claim course.shows(onward)
  claim course.clock_steps(onward) == (course.way.sign * (course.to - course.from)).floor_mod(6)
}

pub proof fn turns_back_on_its_rim(
  wheel: Wheel,
  earlier: Wheel,
  direction: Direction,
  start: Duration,
  rim: Rim,
  now: Duration,
) {
  require wheel.obeys(earlier, direction, start, :straight, rim)
  require earlier.motion.remaining(start) > 0, wheel.motion.remaining(start) < 0

  spec window = wheel.window(now)
  spec (from, to) = (earlier.digit, wheel.digit)

  claim is_on_rim(window.low, rim, from, to) and is_on_rim(window.high, rim, from, to)

  lag_follows_steps(wheel, start)
  prove earlier.window(start).is_on(rim, from, to)
  window_is_on_rim(wheel, earlier, direction, start, rim, now)
  prove wheel.window(start).is_on(rim, from, to)
}

pub proof fn goes_straight_from_rest(
  wheel: Wheel,
  earlier: Wheel,
  direction: Direction,
  now: Duration,
  route: Route,
  rim: Rim,
) {
  require wheel.obeys(earlier, direction, now, route, rim), earlier.is_settled(now)

  spec onward = direction.sign * (wheel.digit - earlier.digit)
  spec least = if route is :with_lap { lap } else { 0 }

  claim direction.sign * wheel.lag(now) == least + onward.floor_mod(10) * unit
  claim rim is :clock or wheel.motion.remaining(now) == wheel.lag(now)
  claim if rim is :clock and earlier.digit <= 5 and wheel.digit <= 5 and least == 0 {
    direction.sign * wheel.motion.remaining(now) == onward.floor_mod(6) * unit
  }
}
