// Takes a formatted value apart, and gives each character its place.
import unicode
import ./number { Number }
import ./wheel { Digit }

// One character, as a person sees it. A digit is given by its script's zero and its value.
pub type Symbol = digit(Char, Digit) | other(Text)

pub fn Symbol.of(character: Str) -> Symbol {
  claim result.spelling() == character

  if character.char_list() is [only] and unicode.digit_value(only) is some(value) {
    :digit(shifted(only, -value), value)
  } else {
    :other(character)
  }
}

// The bytes of its character.
pub spec fn Symbol.spelling(self) -> [u8] {
  match self {
    :digit(zero, value) => if Int(zero) + value <= 0x10ffff {
      utf8_of(Int(zero) + value)
    } else {
      []
    }
    :other(character) => character.bytes
  }
}

pub fn Symbol.character(self) -> Text {
  claim result == @spelling()

  match self {
    :digit(zero, value) => "{shifted(zero, value)}"
    :other(character) => character
  }
}

fn shifted(digit: Char, by: Int) -> Char {
  Char.of(u32(Int(digit) + by)) else panic("Unicode keeps each script's ten digits in a row")
}

// A digit's place is its power of ten. A separator takes the power of the next digit to its right,
// so the comma of 1,234.5 is at 2 and the point is at -1.
pub type Place = prefix | digit(Int) | separator(Int) | suffix

pub fn Place.is_left_of(self, other: Place) -> Bool { @rank() > other.rank() }

fn Place.rank(self) -> (Int, Int, Int) {
  match self {
    :prefix => (1, 0, 0)
    :separator(power) => (0, power, 1)
    :digit(power) => (0, power, 0)
    :suffix => (-1, 0, 0)
  }
}

pub data Cell { place: Place, symbol: Symbol }
pub data Reading { cells: List<Cell>, number: Number }

pub fn Reading.of(value: Str, decimal_mark: Char) -> Reading {
  claim result.cells.flat_map(cell => cell.symbol.spelling()) == value

  symbols = symbols_in(value)
  point = find_point(symbols, decimal_mark) else symbols.size
  first = min(symbols.find_where(is_digit) else symbols.size, point)
  number = Number {
    is_negative: symbols[..first].any(is_minus),
    digits: symbols.filter_map(symbol => if symbol is :digit(_, digit) { digit } else { none }),
    whole_count: symbols[..point].count(is_digit),
  }

  var cells = List<Cell>(), digits_seen = 0
  for at, symbol in symbols {
    invariant cells.map(cell => cell.symbol) == symbols[..at]
    invariant cells.flat_map(cell => cell.symbol.spelling())
      == symbols[..at].flat_map(done => done.spelling())

    power = number.whole_count - 1 - digits_seen
    place: Place = if at < first {
      :prefix
    } else if is_digit(symbol) {
      :digit(power)
    } else if digits_seen < number.digits.size {
      :separator(power)
    } else {
      :suffix
    }

    cells.push(Cell { place, symbol })
    if is_digit(symbol) { digits_seen += 1 }
  }

  Reading { cells, number }
}

fn symbols_in(value: Str) -> List<Symbol> {
  claim result.flat_map(symbol => symbol.spelling()) == value

  // The proof can only see that an iterator leaves no text behind when that iterator is a new one.
  var symbols = List<Symbol>(), rest = value
  symbols.reserve(value.size)
  while unicode.graphemes(rest).first() is some(character) {
    invariant symbols.flat_map(symbol => symbol.spelling()) + rest.bytes == value

    symbols.push(Symbol.of(character))
    rest = rest[character.size..]
  }

  symbols
}

// Gives the padding just before the number the places of leading digits. From " 9" to "10", the
// blank then turns into the 1, as it would on a real board.
pub fn Reading.place_padding(edit self, is_padding: fn(Symbol) -> Bool) {
  prefix_size = @cells.count(cell => cell.place is :prefix)
  for at in reverse 0..prefix_size {
    if not is_padding(@cells[at].symbol) { return }
    @cells[at].place = :digit(@number.whole_count + prefix_size - 1 - at)
  }
}

// A decimal mark has a digit after it. One that follows a letter ends an abbreviation, as in Rs.50.
fn find_point(symbols: [Symbol], decimal_mark: Char) -> Size? {
  mark = Symbol.other("{decimal_mark}")
  for at in reverse 0..symbols.size - 1 {
    if symbols[at] != mark or not is_digit(symbols[at + 1]) { continue }
    if at == 0 or not is_letter(symbols[at - 1]) { return at }
  }

  none
}

fn is_digit(symbol: Symbol) -> Bool { symbol is :digit(_, _) }

fn is_letter(symbol: Symbol) -> Bool {
  symbol is :other(character) and character.char_list().any(unicode.is_letter)
}

// Accountants write a negative number in parentheses.
fn is_minus(symbol: Symbol) -> Bool { symbol is :other("-" | "−" | "–" | "(") }
