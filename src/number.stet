// The number that a formatted value stands for, and which way the wheels turn when it changes.
import ./wheel { Digit, Direction, steps }

// It's kept as digits so that it can be of any length. They're in the order they're written, and
// the first `whole_count` of them come before the decimal mark.
pub data Number { is_negative: Bool, digits: List<Digit>, whole_count: Size }
  where whole_count <= digits.size

// The digit that counts this power of ten, which is zero if it wasn't written.
pub fn Number.digit(self, power: Int) -> Digit {
  if @lowest_power() <= power < @whole_count { @digits[@whole_count - 1 - power] } else { 0 }
}

fn Number.lowest_power(self) -> Int { @whole_count - @digits.size }

fn Number.is_positive(self) -> Bool { not @is_negative and @digits.any(digit => digit > 0) }

// Below zero the wheels follow the digits, so that -5 to -6 is one step and not nine.
pub fn direction(from: Number, to: Number) -> Direction {
  is_up = if from.is_positive() == to.is_positive() { grows(from, to) } else { to.is_positive() }
  if is_up { :up } else { :down }
}

// Whether `to` is further from zero.
fn grows(from: Number, to: Number) -> Bool {
  lowest = min(from.lowest_power(), to.lowest_power())
  for power in reverse lowest..max(from.whole_count, to.whole_count) {
    if from.digit(power) != to.digit(power) { return from.digit(power) < to.digit(power) }
  }

  false
}

// The highest power whose wheel would go all the way round in a geared odometer, as all the lower
// ones then would too. A wheel passes between nine and zero once for each step of the one above it,
// so it needs a lap if going straight to its digit wouldn't account for those steps.
pub fn highest_lap(from: Number, to: Number, way: Direction) -> Int? {
  var steps_above = 0
  lowest = min(from.lowest_power(), to.lowest_power())
  for power in reverse lowest..max(from.whole_count, to.whole_count) {
    own_steps = steps(from.digit(power), to.digit(power), way)
    carries = if 0 <= from.digit(power) + way.sign * own_steps <= 9 { 0 } else { 1 }
    if steps_above > carries { return power }
    steps_above = own_steps
  }

  none
}
