// Takes a formatted value apart, and gives each character its place.
part proofs/reading

import unicode
import ./number { Number }
import ./wheel { Digit }

// One character, as a person sees it. A digit is given by its script's zero and its value.
pub type Symbol = digit(Char, Digit) | other(Text)

pub fn Symbol.of(character: Str) -> Symbol {
  claim result.spelling() == character

  if character.char_list() is [only] and unicode.digit_value(only) is some(value) {
    :digit(shifted(only, -value), value)
  } else {
    :other(character)
  }
}

fn Symbol.digit_value(self) -> Digit? {
  if self is :digit(_, digit) { digit } else { none }
}

// The bytes of its character.
pub spec fn Symbol.spelling(self) -> [u8] {
  match self {
    :digit(zero, value) => if Int(zero) + value <= 0x10ffff {
      utf8_of(Int(zero) + value)
    } else {
      []
    }
    :other(character) => character.bytes
  }
}

pub fn Symbol.character(self) -> Text {
  claim result == @spelling()

  match self {
    :digit(zero, value) => "{shifted(zero, value)}"
    :other(character) => character
  }
}

fn shifted(digit: Char, by: Int) -> Char {
  Char.of(u32(Int(digit) + by)) else panic("Unicode keeps each script's ten digits in a row")
}

// A digit's place is its power of ten. A separator takes the power of the next digit to its right,
// so the comma of 1,234.5 is at 2 and the point is at -1.
pub type Place = prefix | digit(Int) | separator(Int) | suffix

pub fn Place.is_left_of(self, other: Place) -> Bool { @rank() > other.rank() }

fn Place.rank(self) -> (Int, Int, Int) {
  match self {
    :prefix => (1, 0, 0)
    :separator(power) => (0, power, 1)
    :digit(power) => (0, power, 0)
    :suffix => (-1, 0, 0)
  }
}

pub data Cell { place: Place, symbol: Symbol, is_clock_tens: Bool = false }
pub data Reading { cells: List<Cell>, number: Number }

// Whether both are digits, in the same place and the same script.
pub spec fn Cell.is_counterpart_of(self, other: Cell) -> Bool {
  @place is :digit(_)
    and @place == other.place
    and @symbol is :digit(zero, _)
    and other.symbol is :digit(its_zero, _)
    and zero == its_zero
}

// The cells go from left to right, and no two have the same digit's place.
pub spec fn are_in_order(cells: [Cell]) -> Bool {
  every right in 0..cells.size {
    every left in 0..right { cells[left].place.may_precede(cells[right].place) }
  }
}

pub spec fn Place.may_precede(self, other: Place) -> Bool {
  @is_left_of(other) or (self == other and self is not :digit(_))
}

// The number has the digits that are written, and each digit's place is its power of ten there.
pub spec fn are_digits_of(cells: [Cell], number: Number) -> Bool {
  number.digits == cells.filter_map(cell => cell.symbol.digit_value()) and every cell in cells {
    if cell.symbol is :digit(_, digit) {
      cell.place is :digit(power)
        and number.digit(power) == digit
        and number.whole_count - number.digits.size <= power < number.whole_count
    }
  }
}

// No cell has a place above the number's highest, except in the prefix.
pub spec fn Reading.has_room_for_padding(self) -> Bool {
  every cell in @cells {
    cell.place is :prefix or Place.digit(@number.whole_count).is_left_of(cell.place)
  }
}

pub fn Reading.empty() -> Reading { Reading { cells: [], number: Number.empty() } }

pub fn Reading.of(value: Str, decimal_mark: Char) -> Reading {
  claim result.cells.flat_map(cell => cell.symbol.spelling()) == value
  claim are_in_order(result.cells)
  claim are_digits_of(result.cells, result.number)
  claim result.has_room_for_padding()

  symbols = symbols_in(value)
  point = find_point(symbols, decimal_mark) else symbols.size
  first = min(symbols.find_where(is_digit) else symbols.size, point)
  number = Number {
    is_negative: has_minus(symbols[..first]),
    digits: symbols.filter_map(symbol => symbol.digit_value()),
    whole_count: symbols[..point].count(is_digit),
  }

  var cells = List<Cell>(), digits_seen = 0
  for at, symbol in symbols {
    invariant cells.map(cell => cell.symbol) == symbols[..at]
    invariant cells.flat_map(cell => cell.symbol.spelling())
      == symbols[..at].flat_map(done => done.spelling())
    invariant are_in_order(cells)
    invariant digits_seen == symbols[..at].count(is_digit)
    invariant symbols[..at].filter_map(done => done.digit_value()).size == digits_seen
    invariant cells.filter_map(cell => cell.symbol.digit_value())
      == symbols[..at].filter_map(done => done.digit_value())
    invariant every cell in cells { cell.is_placed(number, digits_seen, at > first) }

    proof digits_split_at(symbols, at)
    power = number.whole_count - 1 - digits_seen
    place: Place = if at < first {
      :prefix
    } else if is_digit(symbol) {
      :digit(power)
    } else if digits_seen < number.digits.size {
      :separator(power)
    } else {
      :suffix
    }

    cells.push(Cell { place, symbol, is_clock_tens: is_clock_tens(symbols, at) })
    if is_digit(symbol) { digits_seen += 1 }
  }

  Reading { cells, number }
}

pub fn symbols_in(value: Str) -> List<Symbol> {
  claim result.flat_map(symbol => symbol.spelling()) == value

  // The proof can only see that an iterator leaves no text behind when that iterator is a new one.
  var symbols = List<Symbol>(), rest = value
  symbols.reserve(value.size)
  while unicode.graphemes(rest).first() is some(grapheme) {
    invariant symbols.flat_map(symbol => symbol.spelling()) + rest.bytes == value

    character = rest[..character_size(grapheme)]
    symbols.push(Symbol.of(character))
    rest = rest[character.size..]
  }

  symbols
}

// Unicode ties an invisible joiner, such as Persian's half space, to the character before it. A
// digit has to stand alone to roll, so it leaves those behind.
fn character_size(grapheme: Str) -> Size {
  claim grapheme.is_empty() or result > 0  // So splitting a text comes to an end.

  chars = grapheme.char_list()
  if chars is [first, _, ..]
      and unicode.is_digit(first)
      and chars[1..].all(c => unicode.category(c) is :format) {
    return first.utf8_size()
  }

  grapheme.size
}

// Gives the padding just before the number the places of leading digits. From " 9" to "10", the
// blank then turns into the 1, as it would on a real board.
pub fn Reading.place_padding(edit self, is_padding: fn(Symbol) -> Bool) {
  proved require are_in_order(@cells), are_digits_of(@cells, @number), @has_room_for_padding()

  claim are_in_order(@cells) and are_digits_of(@cells, @number)
  claim @cells.map(cell => cell.symbol) == (old @cells).map(cell => cell.symbol)

  prefix_size = @cells.count(cell => cell.place is :prefix)
  proof prefix_comes_first(@cells)
  for at in reverse 0..prefix_size {
    if not is_padding(@cells[at].symbol) { return }
    @cells[at].place = :digit(@number.whole_count + prefix_size - 1 - at)
  }
}

// A decimal mark has a digit after it, and isn't the end of a word such as Rs., S/. or Loading...
fn find_point(symbols: [Symbol], decimal_mark: Char) -> Size? {
  mark = Symbol.other("{decimal_mark}")
  for at in reverse 0..symbols.size - 1 {
    if symbols[at] != mark or not is_digit(symbols[at + 1]) { continue }
    if at == 0 { return at }
    before = symbols[at - 1]
    if not (is_letter(before) or before is :other("/" | ")") or before == mark) { return at }
  }

  none
}

// A clock's tens is the first of exactly two digits after a colon that has a digit right before it.
fn is_clock_tens(symbols: [Symbol], at: Size) -> Bool {
  at >= 2
    and symbols[at - 2..] is [:digit(_, _), :other(":"), :digit(_, _), :digit(_, _), ..]
    and symbols.get(at + 2) is not some(:digit(_, _))
}

fn is_digit(symbol: Symbol) -> Bool { symbol is :digit(_, _) }

fn is_letter(symbol: Symbol) -> Bool { letter_script(symbol) is not none }

fn letter_script(symbol: Symbol) -> unicode.Script? {
  :other(character) = symbol else return none
  unicode.script(try character.char_list().first_where(unicode.is_letter))
}

// Accountants write a negative number in parentheses, so one that's still open counts as a minus.
fn has_minus(prefix: [Symbol]) -> Bool {
  var open_count = 0
  for at, symbol in prefix {
    match symbol {
      :other("−") => return true
      :other("-" | "–") if not is_inside_word(prefix, at) => return true
      :other("(") => open_count += 1
      :other(")") if open_count > 0 => open_count -= 1
      else => {}
    }
  }

  open_count > 0
}

// A word keeps to one script. Chinese puts no blank before an amount, so 余额-US$5 is negative.
fn is_inside_word(symbols: [Symbol], at: Size) -> Bool {
  0 < at < symbols.size - 1
    and letter_script(symbols[at - 1]) is some(script)
    and letter_script(symbols[at + 1]) == script
}
