// A wheel with the ten digits around its rim.
import ./motion { Motion, Period, unit }
import ./track { Course, Rim, Track }

pub const lap = 10 * unit

pub type Digit = Int where 0 <= it <= 9

// Rolling up brings in the next higher digit, or zero after nine.
pub table Direction | sign: Int {
  up                | 1
  down              | -1
}

// How a wheel gets to its digit in the direction that it's sent. With `may_carry_on`, one that's
// sent downward, but has the digit ahead on its way upward, doesn't turn back but stops there.
pub type Route = straight | with_lap | may_carry_on

// How many steps it takes to get from one digit to another in this direction.
pub fn steps(from: Digit, to: Digit, direction: Direction) -> Digit {
  claim (from + direction.sign * result).floor_mod(10) == to

  (direction.sign * (to - from)).floor_mod(10)
}

// `digit` is where the wheel will stop. Its motion counts steps, and its track says which digits
// those show.
pub type Wheel { pub readonly digit: Digit, pub readonly motion: Motion, pub readonly track: Track }

pub fn Wheel.new(digit: Digit, duration: Period) -> Wheel {
  Wheel { digit, motion: Motion.at_rest(duration), track: Track.plain() }
}

// The digits that a wheel is between, which are the same if it shows one squarely. They're counted
// on from its stop without wrapping, so the 0 after a 9 may be 10. `low` has risen by `risen`
// parts.
pub data Window { low: Int, high: Int, risen: Int }

pub fn Wheel.window(self, now: Duration) -> Window {
  claim if @is_settled(now) { result == Window { low: @digit, high: @digit, risen: 0 } }

  past_stop = -@motion.remaining(now)
  Window {
    low: @digit + @track.span(past_stop.floor_div(unit)),
    high: @digit + @track.span(past_stop.ceil_div(unit)),
    risen: past_stop.floor_mod(unit),
  }
}

spec fn Window.looks_like(self, other: Window) -> Bool {
  @risen == other.risen and (@low - other.low) % 10 == 0 and (@high - other.high) % 10 == 0
}

// The digit that a wheel comes to first if it goes this way, and how many parts away that is.
fn Window.edge(self, way: Direction) -> (Int, Int) {
  if way is :up { (@high, (unit - @risen) % unit) } else { (@low, @risen) }
}

pub fn Wheel.is_settled(self, now: Duration) -> Bool {
  claim if now - @motion.start >= @motion.duration { result }

  @motion.remaining(now) == 0
}

// Whether this is what the earlier wheel should have become, when it was sent to this one's digit.
pub spec fn Wheel.obeys(
  self,
  earlier: Wheel,
  direction: Direction,
  now: Duration,
  route: Route,
  _rim: Rim,
) -> Bool {
  must_lap = route is :with_lap
  if @digit == earlier.digit and not must_lap { return identical(self, earlier) }
  travel = direction.sign * @motion.distance
  least = if must_lap { lap } else { 0 }
  owed =
    direction.sign * earlier.motion.remaining(now) + steps(earlier.digit, @digit, direction) * unit
  if route is :may_carry_on and owed < 0 { return @motion.start == now and -travel == -owed % lap }
  @motion.start == now
    and least <= travel < 2 * lap
    and (must_lap or owed < 0 or travel <= owed)
    and (not earlier.is_settled(now)
      or travel == least + steps(earlier.digit, @digit, direction) * unit)
}

// Sends the wheel to a digit, from wherever it is now.
pub fn Wheel.roll_to(
  edit self,
  digit: Digit,
  direction: Direction,
  now: Duration,
  route: Route = :straight,
  rim: Rim = :decimal,
) {
  claim @digit == digit
  claim @window(now).looks_like((old self).window(now))
  claim @obeys(old self, direction, now, route, rim)

  must_lap = route is :with_lap
  if digit == @digit and not must_lap { return }

  window = @window(now)
  onward = steps(@digit, digit, direction)
  goal = @digit + direction.sign * onward
  carries_on = route is :may_carry_on and goal >= window.high and goal > window.low
  way = if carries_on { Direction.up } else { direction }
  (edge, to_edge) = window.edge(way)

  // This is negative if the wheel is going the other way, and will pass the digit before it stops.
  ahead = way.sign * (goal - edge)
  direct = ahead.floor_mod(10)

  // If it's skipping the old digit right now, it goes round by way of that digit. Otherwise a value
  // that kept falling back would rock it on this step for good.
  misses_old_digit = direction is :up and window.low < edge + direct - onward < window.high

  // A wheel that has fallen behind owes one whole lap at most, or a busy counter would be a blur.
  laps = must_lap or misses_old_digit or (ahead >= 10 and not carries_on)
  reach = direct + if laps { 10 } else { 0 }
  course = Course { from: @digit, to: digit, way, rim }
  (track, whole_steps) = Track.lay(course, reach, window.high - window.low)
  @motion.redirect(way.sign * (to_edge + whole_steps * unit), now)
  @digit = digit
  @track = track
}
