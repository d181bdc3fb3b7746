// Which digits a wheel shows on the way to its stop, and which it skips.
import ./wheel { Digit, Direction }

// A clock's rim goes from 5 straight to 0.
pub type Rim = decimal | clock

// A wheel that's sent from one value's digit to the next one's.
pub data Course { from: Digit, to: Digit, way: Direction, rim: Rim }

// Whether it shows the digit that comes `short` digits before its stop. A clock doesn't skip either
// value's digit, since one that has skipped it could only come back to it by going round.
pub fn Course.shows(self, short: Int) -> Bool {
  digit = (@to - @way.sign * short).floor_mod(10)
  @rim is :decimal or digit <= 5 or digit == @from or digit == @to
}

// `spans[n]` is how many digits the last n steps cover. It's empty if each step covers one, so that
// an ordinary wheel allocates nothing.
pub type Track { spans: List<Int> }

pub fn Track.plain() -> Track { Track { spans: [] } }

// The track for a wheel that's coming to the digit `reach` short of its stop, and how many steps it
// takes from there. The step that it's in the middle of, if any, covers `first_span` digits.
pub fn Track.lay(course: Course, reach: Size, first_span: Size) -> (Track, Size) {
  if course.rim is :decimal and first_span <= 1 { return (Track.plain(), reach) }

  var spans: List<Int> = [0]
  for short in 1..reach + 1 {
    if short == reach or course.shows(short) { spans.push(short) }
  }

  steps = spans.size - 1
  if first_span > 0 { spans.push(reach + first_span) }
  (Track { spans }, steps)
}

// How many digits above the stop this many steps lead, or below it if they're negative. Beyond the
// end of the track, each step is one digit.
pub fn Track.span(self, steps: Int) -> Int {
  if @spans.is_empty() { return steps }
  laid = min(steps.abs(), @spans.size - 1)
  steps.sign() * (@spans[laid] + steps.abs() - laid)
}
