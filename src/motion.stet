// An eased journey toward a stop, which can be redirected on the way.
//
// Distances are whole numbers of tiny parts, so that a motion ends exactly on its stop and rounding
// never makes it slip backward.

// The number of parts in one whole step, such as from one digit to the next.
pub const unit = 65_536

// A launch that's as fast as the journey's average speed.
const average_speed = 256

// Any faster launch would overshoot.
const top_speed = 3 * average_speed

pub type Period = Duration where it > 0s
pub type Fraction = Int where 0 <= it <= unit

// Nothing has further to go than two laps of a wheel.
pub type Distance = Int where -20 * unit <= it <= 20 * unit

// The speed at which a journey begins. It's narrow to keep a Motion small, as each column has
// three.
type Launch = u16 where it <= top_speed

pub type Motion {
  pub readonly duration: Period,
  pub readonly start: Duration = 0s,
  pub readonly distance: Distance = 0,
  launch: Launch = 0,
  is_brisk: Bool = false,  // Whether `redirect_briskly` began this journey.
}

pub fn Motion.at_rest(duration: Period) -> Motion { Motion { duration } }

// Whether it takes this long, and has either nowhere to go or set off by the time `latest`.
pub spec fn Motion.is_on_time(self, duration: Period, latest: Duration) -> Bool {
  @duration == duration and (@distance == 0 or @start <= latest)
}

// How far there is still to go, with the sign of the whole distance.
pub fn Motion.remaining(self, now: Duration) -> Distance {
  claim min(@distance, 0) <= result <= max(@distance, 0)
  claim if now <= @start { result == @distance }
  claim if now - @start >= @duration { result == 0 }

  share = share_left(progress(now - @start, @duration), @launch)
  left = @distance * share / unit

  // Rounding doesn't end a brisk journey early, since the next one would then begin from rest.
  if @is_brisk and left == 0 and share > 0 { @distance.sign() } else { left }
}

// Begins a new journey. It keeps the speed that it had, unless it has to turn back or would
// overshoot, so that a stream of redirections doesn't stall it.
pub fn Motion.redirect(edit self, distance: Distance, now: Duration) {
  claim @distance == distance and @start == now and @duration == old @duration

  launch = if distance == 0 { 0 } else { (@speed(now) / distance).clamp(0, top_speed) }
  self = Motion { duration: @duration, start: now, distance, launch: u16(launch) }
}

// Begins a new journey at speed, whichever way it was going. That speed falls to nothing as the
// last journey ends, or a motion that had just stopped would part from one that hadn't quite.
pub fn Motion.redirect_briskly(edit self, distance: Distance, now: Duration) {
  claim @distance == distance and @start == now and @duration == old @duration

  launch = top_speed * (unit - progress(now - @start, @duration)) / unit
  self = Motion { duration: @duration, start: now, distance, launch: u16(launch), is_brisk: true }
}

// The distance that it would cover in one duration at this rate, times `average_speed`. The slope
// is that of `share_left`.
fn Motion.speed(self, now: Duration) -> Int {
  time = progress(now - @start, @duration)
  slope = (unit - time) * (6 * average_speed * time + Int(@launch) * (unit - 3 * time)) / unit
  @distance * slope / unit
}

// How much of a period has passed.
pub fn progress(elapsed: Duration, period: Period) -> Fraction {
  claim (result == unit) == (elapsed >= period)
  claim if elapsed <= 0s { result == 0 }

  if elapsed <= 0s { return 0 }
  if elapsed >= period { return unit }
  Int(i128(elapsed.micros()) * unit / i128(period.micros()))
}

// The cubic that falls from one to zero, beginning at the launch speed and ending at rest. It's a
// blend of the curves for the slowest and the fastest launch.
fn share_left(time: Fraction, launch: Launch) -> Fraction {
  time_left = unit - time
  blend = (top_speed - Int(launch)) * ease_in_out(time_left) + Int(launch) * ease_out(time_left)
  blend / (top_speed * unit * unit)
}

fn ease_in_out(time_left: Fraction) -> Int { time_left * time_left * (3 * unit - 2 * time_left) }
fn ease_out(time_left: Fraction) -> Int { time_left * time_left * time_left }

pub fn to_float(parts: Int) -> F64 { F64(parts) / F64(unit) }

pub proof fn never_slips_backward(motion: Motion, earlier: Duration, later: Duration) {
  require earlier <= later

  claim if motion.distance >= 0 { motion.remaining(later) <= motion.remaining(earlier) }
  claim if motion.distance <= 0 { motion.remaining(later) >= motion.remaining(earlier) }

  share_only_falls(
    progress(earlier - motion.start, motion.duration),
    progress(later - motion.start, motion.duration),
    motion.launch,
  )
}

proof fn share_only_falls(earlier: Fraction, later: Fraction, launch: Launch) {
  require earlier <= later

  claim share_left(later, launch) <= share_left(earlier, launch)

  more = unit - earlier
  less = unit - later
  easing_is_monotonic(less, more)
}

proof fn easing_is_monotonic(a: Fraction, b: Fraction) {
  require a <= b

  claim ease_out(a) <= ease_out(b)
  claim ease_in_out(a) <= ease_in_out(b)

  // The difference factors into terms that can't be negative.
  factor = a * (3 * unit - 2 * a - b) + b * (3 * unit - 2 * b - a)
  prove factor >= 0
  prove ease_in_out(b) - ease_in_out(a) == (b - a) * factor
}
