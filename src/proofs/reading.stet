part of reading

// What's known of an earlier cell once `digits_seen` of the number's digits have been read.
spec fn Cell.is_placed(self, number: Number, digits_seen: Int, is_past_prefix: Bool) -> Bool {
  next_power = number.whole_count - 1 - digits_seen
  is_digit(@symbol) == (@place is :digit(_))
    and (is_past_prefix or @place is :prefix)
    and match @place {
      :prefix => true
      :digit(power) =>
        next_power < power < number.whole_count and @symbol.digit_value() == number.digit(power)
      :separator(power) => next_power <= power < number.whole_count
      :suffix => digits_seen == number.digits.size
    }
}

proof fn digits_split_at(symbols: [Symbol], at: Int) {
  require 0 <= at < symbols.size

  spec digits = symbols.filter_map(symbol => symbol.digit_value())
  spec seen = symbols[..at].filter_map(symbol => symbol.digit_value()).size

  claim seen <= digits.size
  claim if symbols[at] is :digit(_, digit) { seen < digits.size and digits[seen] == digit }

  if at < symbols.size - 1 { digits_split_at(symbols[..symbols.size - 1], at) }
}

proof fn prefix_comes_first(cells: [Cell]) {
  require are_in_order(cells)

  claim every at, cell in cells {
    (cell.place is :prefix) == (at < cells.count(each => each.place is :prefix))
  }

  if cells.size > 0 { prefix_comes_first(cells[..cells.size - 1]) }
}
