// Which digits a wheel shows on the way to its stop, and which it skips.
import ./wheel { Digit, Direction }

// A clock's rim goes from 5 straight to 0.
pub type Rim = decimal | clock

// Whether a wheel that's sent from one value's digit to the next one's shows this digit as it
// passes. A clock doesn't skip either value's digit, since one that has skipped it could only come
// back to it by going round.
pub fn Rim.has(self, digit: Digit, from: Digit, to: Digit) -> Bool {
  self is :decimal or digit <= 5 or digit == from or digit == to
}

// A wheel that's sent from one value's digit to the next one's.
pub data Course { from: Digit, to: Digit, way: Direction, rim: Rim }

// Whether it shows the digit that comes `short` digits before its stop.
pub fn Course.shows(self, short: Int) -> Bool {
  @rim.has((@to - @way.sign * short).floor_mod(10), @from, @to)
}

// Whether it's a clock's, between digits that a clock has.
pub spec fn Course.is_ordinary(self) -> Bool { @rim is :clock and @from <= 5 and @to <= 5 }

// How many of the digits up to `short` before its stop are below 6.
pub spec fn Course.clock_steps(self, short: Int) -> Int {
  if @way is :up {
    clock_digits_below(@to) - clock_digits_below(@to - short)
  } else {
    clock_digits_below(@to + short + 1) - clock_digits_below(@to + 1)
  }
}

spec fn clock_digits_below(digit: Int) -> Int {
  6 * digit.floor_div(10) + min(digit.floor_mod(10), 6)
}

// Nothing has further to go than two laps of a wheel.
pub type Steps = Int where -20 <= it <= 20

// `spans[n]` is how many digits the last n steps cover. It's empty if each step covers one, so that
// an ordinary wheel allocates nothing.
pub type Track { spans: List<Int> }
  claim @spans.is_empty() or @spans[0] == 0
  claim are_rising(@spans)

// A step covers at least one digit, and at most the five from 5 to 0.
spec fn are_rising(spans: [Int]) -> Bool {
  every right in 0..spans.size {
    every left in 0..right {
      right - left <= spans[right] - spans[left] <= 5 * (right - left)
    }
  }
}

pub fn Track.plain() -> Track { Track { spans: [] } }

pub spec fn Track.is_plain(self) -> Bool { @spans.is_empty() }

// Whether some step passes over the digit that comes `short` digits before the stop.
pub spec fn Track.skips(self, short: Int) -> Bool {
  any steps in 1..@spans.size { @spans[steps - 1] < short < @spans[steps] }
}

// Whether its last steps show each digit that the course shows, and no other but the first.
pub spec fn Track.follows(self, course: Course, steps: Steps) -> Bool {
  (every step in 0..steps { course.shows(@span(step)) }) and every short in 0..@span(steps) {
    if @skips(short) { not course.shows(short) }
  }
}

// The track for a wheel that's coming to the digit `reach` short of its stop, and how many steps it
// takes from there. The step that it's in the middle of, if any, covers `first_span` digits.
pub fn Track.lay(course: Course, reach: Size, first_span: Size) -> (Track, Size) {
  proved require reach < 20, first_span <= 5

  claim result.1 <= reach and result.0.span(result.1) == reach
  claim result.0.span(result.1 + 1) == reach + max(first_span, 1)
  claim result.0.follows(course, result.1)
  claim every short: Int {
    if result.0.skips(short) { 0 < short < reach or reach < short < reach + first_span }
  }

  claim if course.rim is :decimal {
    result.1 == reach and (first_span > 1 or result.0.is_plain())
  }

  claim if course.is_ordinary() and course.shows(reach) { result.1 == course.clock_steps(reach) }

  if course.rim is :decimal and first_span <= 1 { return (Track.plain(), reach) }

  var spans: List<Int> = [0]
  for short in 1..reach + 1 {
    invariant spans[spans.size - 1] < short and (short <= reach or spans[spans.size - 1] == reach)

    // No step covers more than five. An importer's search may not get that from the line below.
    invariant short == spans[spans.size - 1] + 1
      or (short <= spans[spans.size - 1] + 5 and not course.shows(spans[spans.size - 1] + 1))

    // It has passed over only what the course skips.
    invariant every passed in spans[spans.size - 1] + 1..short { not course.shows(passed) }
    invariant every span in spans { span == reach or course.shows(span) }
    invariant if course.is_ordinary() and course.shows(reach) {
      spans.size - 1 == course.clock_steps(short - 1)
    }

    proof skips_four_at_most(course, spans[spans.size - 1])
    if short == reach or course.shows(short) { spans.push(short) }
  }

  steps = spans.size - 1
  if first_span > 0 { spans.push(reach + first_span) }
  (Track { spans }, steps)
}

// How many digits above the stop this many steps lead, or below it if they're negative. Beyond the
// end of the track, each step is one digit.
pub fn Track.span(self, steps: Steps) -> Int {
  claim never panics

  if @spans.is_empty() { return steps }
  laid = min(steps.abs(), @spans.size - 1)
  steps.sign() * (@spans[laid] + steps.abs() - laid)
}

pub proof fn steps_cover_digits(track: Track, fewer: Steps, more: Steps) {
  require fewer <= more

  claim more - fewer <= track.span(more) - track.span(fewer) <= 5 * (more - fewer)
}

// Two digits that are four apart can't both be above 5.
proof fn skips_four_at_most(course: Course, shown: Int) {
  require 0 <= shown <= 20

  claim course.shows(shown + 1) or course.shows(shown + 5)
}
