// What a wheel promises when it's sent to a digit. steering.stet makes the decisions that these
// judge, and they mustn't call it, so that one slip can't change both.
import ./motion { unit }
import ./track { Course, Rim }
import ./wheel { Digit, Direction, Route, Wheel, lap, steps }

// A wheel just before and just after it was sent in `direction`, at the time `start`.
pub spec data Sending {
  earlier: Wheel,
  wheel: Wheel,
  direction: Direction,
  start: Duration,
  route: Route,
  rim: Rim,
}

pub spec fn Sending.keeps_its_promises(self) -> Bool {
  if @wheel.digit == @earlier.digit and @route is :straight { return identical(@wheel, @earlier) }
  @wheel.motion.start == @start and @goes_the_right_distance() and @shows_its_rim()
}

pub spec fn Sending.goes_the_right_distance(self) -> Bool {
  opaque

  if @must_carry_on() { return @stops_at_first_chance() }
  @keeps_the_limit_on_laps() and @takes_no_detour() and @goes_straight_from_rest()
}

// A wheel that's sent downward keeps rising if it has its new digit still ahead, or if it's on its
// way up and shows a digit that it should skip.
spec fn Sending.must_carry_on(self) -> Bool {
  was = @earlier.window(@start)
  rose_off_rim = was.low < @earlier.digit and not was.is_on(@rim, @earlier.digit, @wheel.digit)
  @direction is :down and @route is :straight and (@owed() < 0 or rose_off_rim)
}

// It goes upward, and stops the first time that it comes to its digit.
spec fn Sending.stops_at_first_chance(self) -> Bool {
  @wheel.lag(@start) == (-@owed()).floor_mod(lap)
}

// It goes the way that it's sent, for less than two laps. On a rim of ten digits, it goes at least
// as far as any lap that it's asked for.
spec fn Sending.keeps_the_limit_on_laps(self) -> Bool {
  least = if @rim is :decimal { @extra_lap() } else { 0 }
  least <= @travel() < 2 * lap
}

// It goes no further than it owes, unless it's asked for a lap or can only reach its digit by going
// round. That's so if the digit is behind it, or is one that it's in the middle of skipping.
spec fn Sending.takes_no_detour(self) -> Bool {
  was = @earlier.window(@start)
  was_skipping_it = @direction is :down and was.low < @earlier.digit - @onward() < was.high
  must_go_round = @route is :with_lap or @owed() < 0 or was_skipping_it
  must_go_round or @direction.sign * @wheel.lag(@start) <= @owed()
}

// From rest, it passes just the digits between its stops, and any lap that it's asked for. Each of
// those takes a step, except that a clock's rim has six steps in all between ordinary digits.
spec fn Sending.goes_straight_from_rest(self) -> Bool {
  if not @earlier.is_settled(@start) { return true }
  (from, to) = (@earlier.digit, @wheel.digit)
  straight = @extra_lap() + @onward() * unit
  @direction.sign * @wheel.lag(@start) == straight
    and (@rim is :clock or @travel() == straight)
    and if @rim is :clock and from <= 5 and to <= 5 and @route is :straight {
      @travel() == (@direction.sign * (to - from)).floor_mod(6) * unit
    }
}

// It leaves the step that the earlier wheel was on, and then follows its rim for less than two
// laps. If it's sent upward, it doesn't skip the old digit.
pub spec fn Sending.shows_its_rim(self) -> Bool {
  opaque

  (from, to, track) = (@earlier.digit, @wheel.digit, @wheel.track)
  was = @earlier.window(@start)
  way = if @wheel.motion.distance < 0 { Direction.down } else { Direction.up }
  whole_steps = @wheel.motion.distance.abs() / unit
  @wheel.window(@start).looks_like(was)
    and track.follows(Course { from, to, way, rim: @rim }, whole_steps)
    and track.span(whole_steps) < 20
    and (@direction is :down or not track.skips(steps(from, to, :up)))
    and (@rim is :clock or was.high - was.low > 1 or track.is_plain())
}

// How many digits lead from the old stop to the new one, in the direction that it's sent.
spec fn Sending.onward(self) -> Digit { steps(@earlier.digit, @wheel.digit, @direction) }

// This and the next two are in parts of a step, in the direction that it's sent. It owes what was
// left of its last roll, and the digits from there on.
spec fn Sending.owed(self) -> Int { @direction.sign * @earlier.lag(@start) + @onward() * unit }

spec fn Sending.travel(self) -> Int { @direction.sign * @wheel.motion.distance }

pub spec fn Sending.extra_lap(self) -> Int {
  if @route is :with_lap { lap } else { 0 }
}
