// A wheel with the ten digits around its rim.
import ./motion { Motion, Period, unit }

pub const lap = 10 * unit

pub type Digit = Int where 0 <= it <= 9

// Rolling up brings in the next higher digit, or zero after nine.
pub table Direction | sign: Int {
  up                | 1
  down              | -1
}

// How a wheel gets to its digit in the direction that it's sent. With `may_carry_on`, one that's
// going the other way, and has the digit before its stop, doesn't turn back but stops there.
pub type Route = straight | with_lap | may_carry_on

// How many steps it takes to get from one digit to another in this direction.
pub fn steps(from: Digit, to: Digit, direction: Direction) -> Digit {
  claim (from + direction.sign * result).floor_mod(10) == to

  (direction.sign * (to - from)).floor_mod(10)
}

// `digit` is where the wheel will stop.
pub type Wheel { pub readonly digit: Digit, pub readonly motion: Motion }

pub fn Wheel.new(digit: Digit, duration: Period) -> Wheel {
  Wheel { digit, motion: Motion.at_rest(duration) }
}

// Where the wheel is on its lap. It shows the digit d squarely at `d * unit`.
pub fn Wheel.position(self, now: Duration) -> Int {
  claim 0 <= result < lap
  claim if @is_settled(now) { result == @digit * unit }

  (@digit * unit - @motion.remaining(now)).floor_mod(lap)
}

pub fn Wheel.is_settled(self, now: Duration) -> Bool {
  claim if now - @motion.start >= @motion.duration { result }

  @motion.remaining(now) == 0
}

// Whether this is what the earlier wheel should have become, when it was sent to this one's digit.
pub spec fn Wheel.obeys(
  self,
  earlier: Wheel,
  direction: Direction,
  now: Duration,
  route: Route,
) -> Bool {
  must_lap = route is :with_lap
  if @digit == earlier.digit and not must_lap { return identical(self, earlier) }
  travel = direction.sign * @motion.distance
  least = if must_lap { lap } else { 0 }
  owed =
    direction.sign * earlier.motion.remaining(now) + steps(earlier.digit, @digit, direction) * unit
  if route is :may_carry_on and owed < 0 { return @motion.start == now and -travel == -owed % lap }
  @motion.start == now
    and least <= travel < 2 * lap
    and (must_lap or owed < 0 or travel <= owed)
    and (not earlier.is_settled(now)
      or travel == least + steps(earlier.digit, @digit, direction) * unit)
}

// Sends the wheel to a digit, from wherever it is now.
pub fn Wheel.roll_to(
  edit self,
  digit: Digit,
  direction: Direction,
  now: Duration,
  route: Route = :straight,
) {
  claim @digit == digit
  claim @position(now) == (old self).position(now)
  claim @obeys(old self, direction, now, route)

  must_lap = route is :with_lap
  if digit == @digit and not must_lap { return }

  // This is negative if the wheel is going the other way, and will pass the digit before it stops.
  ahead = direction.sign * @motion.remaining(now) + steps(@digit, digit, direction) * unit
  travel = if route is :may_carry_on and ahead < 0 {
    ahead % lap
  } else {
    // A wheel that has fallen behind owes one whole lap at most, or a busy counter would be a blur.
    ahead.floor_mod(lap) + if must_lap or ahead >= lap { lap } else { 0 }
  }

  @motion.redirect(direction.sign * travel, now)
  @digit = digit
}
