// The number that a formatted value stands for, and which way the wheels turn when it changes.
part proofs/number

import ./wheel { Digit, Direction, steps }

// It's kept as digits so that it can be of any length. They're in the order they're written, and
// the first `whole_count` of them come before the decimal mark.
pub data Number { is_negative: Bool, digits: List<Digit>, whole_count: Size }
  where whole_count <= digits.size

// The number that a text with no digits and no sign stands for.
pub fn Number.empty() -> Number { Number { is_negative: false, digits: [], whole_count: 0 } }

// The digit that counts this power of ten, which is zero if it wasn't written.
pub fn Number.digit(self, power: Int) -> Digit {
  if @lowest_power() <= power < @whole_count { @digits[@whole_count - 1 - power] } else { 0 }
}

fn Number.lowest_power(self) -> Int { @whole_count - @digits.size }

fn Number.is_positive(self) -> Bool { not @is_negative and @digits.any(digit => digit > 0) }

// The whole number that's spelled by the digits at the powers `low..high`.
spec fn Number.magnitude(self, low: Int, high: Int) -> Int {
  decreases high - low
  claim result >= 0

  if low >= high { return 0 }
  10 * @magnitude(low + 1, high) + (@digits.get(@whole_count - 1 - low) else 0)
}

// Its value, counted in units of the lowest place that either number has.
pub spec fn Number.scaled_with(self, other: Number) -> Int {
  low = min(@lowest_power(), other.lowest_power())
  @magnitude(low, max(@whole_count, other.whole_count)) * if @is_negative { -1 } else { 1 }
}

// Below zero the wheels follow the digits, so that -5 to -6 is one step and not nine.
pub fn direction(from: Number, to: Number) -> Direction {
  spec before = from.scaled_with(to)
  spec after = to.scaled_with(from)

  claim if after > 0 and after > before { result == :up }
  claim if before > 0 and after < before { result == :down }

  proof positive_is_above_zero(from, to)
  is_up = if from.is_positive() == to.is_positive() { grows(from, to) } else { to.is_positive() }
  if is_up { :up } else { :down }
}

// Whether `to` is further from zero.
fn grows(from: Number, to: Number) -> Bool {
  spec low = min(from.lowest_power(), to.lowest_power())
  spec high = max(from.whole_count, to.whole_count)

  claim result == (from.magnitude(low, high) < to.magnitude(low, high))

  lowest = min(from.lowest_power(), to.lowest_power())
  for power in reverse lowest..max(from.whole_count, to.whole_count) {
    invariant from.magnitude(power, high) == to.magnitude(power, high)

    if from.digit(power) != to.digit(power) {
      proof higher_digits_decide(from, to, low, power, high)
      proof higher_digits_decide(to, from, low, power, high)
      return from.digit(power) < to.digit(power)
    }
  }

  false
}

// How far a geared odometer's wheel for this power of ten turns upward between the two numbers.
pub spec fn geared_steps(from: Number, to: Number, power: Int) -> Int {
  high = max(from.whole_count, to.whole_count)
  to.magnitude(power, high) - from.magnitude(power, high)
}

// The power of the last digit that either number has.
pub spec fn last_power(from: Number, to: Number) -> Int {
  min(from.lowest_power(), to.lowest_power())
}

// The highest power whose wheel would go all the way round in a geared odometer, as all the lower
// ones then would too. A wheel passes between nine and zero once for each step of the one above it,
// so it needs a lap if going straight to its digit wouldn't account for those steps.
pub fn highest_lap(from: Number, to: Number, way: Direction) -> Int? {
  spec low = last_power(from, to)
  spec follows_digits = way.sign * geared_steps(from, to, low) >= 0

  claim every power: Int {
    if follows_digits and power >= low {
      (result is some(highest) and power <= highest)
        == (way.sign * geared_steps(from, to, power) >= 10)
    }
  }

  var steps_above = 0
  lowest = min(from.lowest_power(), to.lowest_power())
  for power in reverse lowest..max(from.whole_count, to.whole_count) {
    invariant if follows_digits {
      steps_above == way.sign * geared_steps(from, to, power) and every higher: Int {
        if higher >= power { way.sign * geared_steps(from, to, higher) < 10 }
      }
    }

    proof lower_wheels_turn_further(from, to, way, low, power)
    own_steps = steps(from.digit(power), to.digit(power), way)
    carries = if 0 <= from.digit(power) + way.sign * own_steps <= 9 { 0 } else { 1 }
    if steps_above > carries { return power }
    steps_above = own_steps
  }

  none
}
