part of number

proof fn higher_digits_decide(less: Number, more: Number, low: Int, middle: Int, high: Int) {
  require low <= middle
  decreases middle - low

  claim if less.magnitude(middle, high) < more.magnitude(middle, high) {
    less.magnitude(low, high) < more.magnitude(low, high)
  }

  if low < middle { higher_digits_decide(less, more, low + 1, middle, high) }
}

proof fn positive_is_above_zero(number: Number, other: Number) {
  spec low = min(number.lowest_power(), other.lowest_power())
  spec high = max(number.whole_count, other.whole_count)

  claim number.is_positive() == (number.scaled_with(other) > 0)

  magnitude_needs_a_digit(number, low, high)
}

proof fn magnitude_needs_a_digit(number: Number, low: Int, high: Int) {
  decreases high - low

  claim (number.magnitude(low, high) > 0)
    == any at, digit in number.digits { digit > 0 and low <= number.whole_count - 1 - at < high }

  if low < high { magnitude_needs_a_digit(number, low + 1, high) }
}

pub proof fn lower_wheels_turn_further(
  from: Number,
  to: Number,
  way: Direction,
  low: Int,
  power: Int,
) {
  require low <= power
  decreases power - low

  spec turned = way.sign * geared_steps(from, to, power)

  claim if turned < 0 { way.sign * geared_steps(from, to, low) < 0 }
  claim if turned >= 10 {
    every lower in low..=power { way.sign * geared_steps(from, to, lower) >= 10 }
  }

  if low < power { lower_wheels_turn_further(from, to, way, low, power - 1) }
}
