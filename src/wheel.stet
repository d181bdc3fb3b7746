// A wheel with the ten digits around its rim.
part proofs/wheel

import ./motion { Distance, Motion, Period, never_slips_backward, unit }
import ./promises { Sending }
import ./steering { Request }
import ./track { Course, Rim, Track, steps_cover_digits }

pub const lap = 10 * unit

pub type Digit = Int where 0 <= it <= 9

// Rolling up brings in the next higher digit, or zero after nine.
pub table Direction | sign: Int {
  up                | 1
  down              | -1
}

// Whether a wheel goes all the way round before it stops at its digit.
pub type Route = straight | with_lap

// How many steps it takes to get from one digit to another in this direction.
pub fn steps(from: Digit, to: Digit, direction: Direction) -> Digit {
  claim (from + direction.sign * result).floor_mod(10) == to

  (direction.sign * (to - from)).floor_mod(10)
}

// `digit` is where the wheel will stop. Its motion counts steps, and its track says which digits
// those show.
pub type Wheel { pub readonly digit: Digit, pub readonly motion: Motion, pub readonly track: Track }

pub fn Wheel.new(digit: Digit, duration: Period) -> Wheel {
  Wheel { digit, motion: Motion.at_rest(duration), track: Track.plain() }
}

// The digits that a wheel is between, which are the same if it shows one squarely. They're counted
// on from its stop without wrapping, so the 0 after a 9 may be 10. `low` has risen by `risen`
// parts.
pub data Window { low: Int, high: Int, risen: Int }

pub fn Wheel.window(self, now: Duration) -> Window {
  claim never panics
  claim 0 <= result.risen < unit and result.low <= result.high <= result.low + 5
  claim (result.risen == 0) == (result.low == result.high)
  claim result.high <= @digit or result.low >= @digit
  claim (result.low < @digit) == (@motion.remaining(now) > 0)
  claim if @is_settled(now) { result == Window { low: @digit, high: @digit, risen: 0 } }

  past_stop = -@motion.remaining(now)
  Window {
    low: @digit + @track.span(past_stop.floor_div(unit)),
    high: @digit + @track.span(past_stop.ceil_div(unit)),
    risen: past_stop.floor_mod(unit),
  }
}

pub spec fn Window.has(self, digit: Int) -> Bool { digit == @low or digit == @high }

// Whether a wheel that's sent from one digit to another has this one on its rim.
pub spec fn is_on_rim(digit: Int, rim: Rim, from: Digit, to: Digit) -> Bool {
  rim is :decimal or digit.floor_mod(10) <= 5 or (digit - from) % 10 == 0 or (digit - to) % 10 == 0
}

pub fn Window.is_on(self, rim: Rim, from: Digit, to: Digit) -> Bool {
  claim never panics
  claim result == (is_on_rim(@low, rim, from, to) and is_on_rim(@high, rim, from, to))

  rim.has(@low.floor_mod(10), from, to) and rim.has(@high.floor_mod(10), from, to)
}

pub spec fn Window.looks_like(self, other: Window) -> Bool {
  @risen == other.risen and (@low - other.low) % 10 == 0 and (@high - other.high) % 10 == 0
}

// The digit that a wheel comes to first if it goes this way.
pub fn Window.next_digit(self, way: Direction) -> Int {
  if way is :up { @high } else { @low }
}

fn Window.parts_to_next_digit(self, way: Direction) -> Int {
  if way is :up { (unit - @risen) % unit } else { @risen }
}

pub fn Wheel.is_settled(self, now: Duration) -> Bool {
  claim if now - @motion.start >= @motion.duration { result }

  @motion.remaining(now) == 0
}

// How far below its stop the wheel is, in parts of a digit, counting any digits that it skips. In
// the middle of a skip, it's above those that it's skipping.
pub spec fn Wheel.lag(self, now: Duration) -> Int {
  window = @window(now)
  (@digit - window.high) * unit + (unit - window.risen) % unit
}

// Whether this is what the earlier wheel should have become, when it was sent to this one's digit.
pub spec fn Wheel.obeys(
  self,
  earlier: Wheel,
  direction: Direction,
  now: Duration,
  route: Route,
  rim: Rim,
) -> Bool {
  Sending { earlier, wheel: self, direction, start: now, route, rim }.keeps_its_promises()
}

// Sends the wheel to a digit, from wherever it is now.
pub fn Wheel.roll_to(
  edit self,
  digit: Digit,
  direction: Direction,
  now: Duration,
  route: Route = :straight,
  rim: Rim = :decimal,
) {
  claim @digit == digit
  claim @window(now).looks_like((old self).window(now))
  claim @obeys(old self, direction, now, route, rim)

  if digit == @digit and route is :straight { return }

  request = Request { from: @digit, to: digit, direction, route, rim }
  window = @window(now)
  course = request.course(window)
  @set_off(window, course, request.reach(window, course.way), now)
  proof request_is_obeyed(self, old self, request, now)
}

// Lays a track from the step that's in its window to a stop `reach` digits beyond that step, and
// starts along it.
fn Wheel.set_off(edit self, window: Window, course: Course, reach: Size, now: Duration) {
  proved require reach < 20, 0 <= window.risen < unit, 0 <= window.high - window.low <= 5

  claim @has_set_off(window, course, reach, now)

  (track, whole_steps) = Track.lay(course, reach, window.high - window.low)
  distance = course.way.sign * (window.parts_to_next_digit(course.way) + whole_steps * unit)
  if @is_rocked_by(window, distance) {
    @motion.redirect_briskly(distance, now)
  } else {
    @motion.redirect(distance, now)
  }

  @digit = course.to
  @track = track
}

// Whether going this far turns it back from the middle of its last step, to the other end of that
// step. Wheels that are each rocked on one step come together only as fast as they move, and from
// rest they hardly would, so a rocked wheel sets off briskly.
fn Wheel.is_rocked_by(self, window: Window, distance: Distance) -> Bool {
  is_on_last_step = window.risen > 0 and (window.low == @digit or window.high == @digit)
  turns_back = @motion.distance.sign() * distance.sign() < 0
  is_on_last_step and turns_back and distance.abs() < unit
}
