// Decides which way a wheel goes to a new digit, and how far, given what's in its window.
import ./track { Course, Rim }
import ./wheel { Digit, Direction, Route, Window, steps }

// What a new value asks of a wheel whose stop was `from`. `direction` is the way that it's sent.
// That's also the `way` of its course, which is how it really moves, unless it carries on.
pub data Request { from: Digit, to: Digit, direction: Direction, route: Route, rim: Rim }

pub fn Request.course(self, window: Window) -> Course {
  way = if @carries_on(window) { Direction.up } else { @direction }
  Course { from: @from, to: @to, way, rim: @rim }
}

// How many digits lie between the first one that the wheel comes to and its new stop. `way` is that
// of its course.
pub fn Request.reach(self, window: Window, way: Direction) -> Size {
  claim result < 20

  direct = @digits_to_goal(window, way).floor_mod(10)
  laps = @route is :with_lap or @owes_a_lap(window, way) or @would_miss_old_digit(window, direct)
  if laps { direct + 10 } else { direct }
}

// A wheel on its way upward isn't turned back if it has the digit ahead, or is showing one that it
// should skip. Otherwise a wavering number would rock it where it is for good.
fn Request.carries_on(self, window: Window) -> Bool {
  @direction is :down and @route is :straight and (@is_ahead_of(window) or @rises_off_rim(window))
}

fn Request.is_ahead_of(self, window: Window) -> Bool {
  @goal() >= window.high and @goal() > window.low
}

fn Request.rises_off_rim(self, window: Window) -> Bool {
  window.low < @from and not window.is_on(@rim, @from, @to)
}

// A wheel that has fallen behind owes one whole lap at most, or a busy counter would be a blur. One
// that carries on owes none.
fn Request.owes_a_lap(self, window: Window, way: Direction) -> Bool {
  way == @direction and @digits_to_goal(window, way) >= 10
}

// A rising wheel that's skipping the old digit right now goes round by way of that digit. Otherwise
// a value that kept falling back would rock it on this step for good. `direct` is its reach with no
// lap.
fn Request.would_miss_old_digit(self, window: Window, direct: Int) -> Bool {
  old_digit = window.high + direct - steps(@from, @to, :up)
  @direction is :up and window.low < old_digit < window.high
}

// Where the wheel would stop if it finished its roll first, and then went as it's sent. It's
// counted without wrapping, as a window's digits are.
fn Request.goal(self) -> Int { @from + @direction.sign * steps(@from, @to, @direction) }

// This is negative if the wheel has to go round to reach the goal this way.
fn Request.digits_to_goal(self, window: Window, way: Direction) -> Int {
  way.sign * (@goal() - window.next_digit(way))
}
