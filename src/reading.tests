// Writes < for the prefix, > for the suffix, and s before a separator's power.
fn places(value: Str, decimal_mark: Char = '.') -> Text {
  names = Reading.of(value, decimal_mark).cells.map(cell => match cell.place {
    :prefix => "<"
    :digit(power) => "{power}"
    :separator(power) => "s{power}"
    :suffix => ">"
  })

  names.join(" ")
}

test "places are counted from the decimal mark" {
  expect places("$1,234.56") == "< 3 s2 2 1 0 s-1 -1 -2"
  expect places("1.234,5 €", ',') == "3 s2 2 1 0 s-1 -1 > >"
  expect places("١٢٫٥", '٫') == "1 0 s-1 -1"
  expect places("$.99") == "< s-1 -1 -2"
  expect places("1.2.3") == "1 s0 0 s-1 -1"
}

test "without a decimal mark, the last digit is the ones" {
  expect places("9:59") == "2 s1 1 0"
  expect places("12 pc.") == "1 0 > > > >"
  expect places("Rs.50") == "< < < 1 0"
  expect places(",,50", ',') == "< < 1 0"
  expect places("Rs.,50", ',') == "< < < s-1 -1 -2"
  expect places("р.50") == "< < 1 0"
  expect places("Rs.5.0") == "< < < 0 s-1 -1"
}

test "a value needn't have digits" {
  expect places("") == ""
  expect places("n/a") == "< < <"
  expect places("🇯🇵1️⃣") == "< <"
}

// Writes ^ in place of each clock's tens.
fn marked(value: Str) -> Text {
  cells = Reading.of(value, '.').cells
  cells.map(cell => if cell.is_clock_tens { "^" } else { cell.symbol.character() }).join("")
}

test "a clock's tens is the first of two digits after a digit and a colon" {
  expect marked("1:05:09.3") == "1:^5:^9.3"
  expect marked("-12:75 left") == "-12:^5 left"
  expect marked("1:5:09:123") == "1:5:^9:123"
  expect marked("١:٥٩") == "١:^٩"
  expect marked("1:५9") == "1:^9"
}

test "no other digit is a clock's tens" {
  value = each("1:5", "1:500", "Lap:50", ":50", "1 :50", "1: 50", "1::50", "1:5.0", "1.50", "1：50")
  expect marked(value) == value
}

test "a minus or a parenthesis before the digits makes a number negative" {
  expect Reading.of(each("-5", "−$5", "–5", "$-5", "(5)", "-.5"), '.').number.is_negative
  expect not Reading.of(each("5", "+5", "12.-", "3-2"), '.').number.is_negative
}

test "a minus still counts next to a letter, or after a word in parentheses" {
  value = each("CHF-5", "USD-.5", "-US$5", "余额-US$5", "Net−US$5", "(-) 5", "a) (5)", "((net) 5)")
  expect Reading.of(value, '.').number.is_negative
}

test "the cells spell the value" (value: Text, decimal_mark: Char) {
  cells = Reading.of(value, decimal_mark).cells
  expect cells.map(cell => cell.symbol.character()).join("") == value
}

test "every digit in Unicode has a whole wheel around it" {
  for code in 0..=0x10ffff {
    digit = Char.of(u32(code)) else continue
    if not unicode.is_digit(digit) { continue }
    :digit(zero, _) = Symbol.of("{digit}") else panic("{digit} wasn't read as a digit")
    for value in 0..=9 {
      expect Symbol.of(Symbol.digit(zero, value).character()) == :digit(zero, value)
    }
  }
}

// A grapheme is one character, unless it's a digit with only formatting characters after it.
fn parted(grapheme: Str) -> List<Text> {
  chars = grapheme.char_list()
  is_parted = chars.size > 1
    and unicode.is_digit(chars[0])
    and chars[1..].all(c => unicode.category(c) is :format)
  if is_parted { ["{chars[0]}", chars[1..].map(c => "{c}").join("")] } else { ["{grapheme}"] }
}

test "a column holds what a person sees as one character" (before: Text, after: Text) {
  middle = each("", "🇯🇵🇫🇷🇯", "👩‍👩‍👧e\u{301}", "क्षि\r\n", "ه\u{200c}۱\u{200c}1\u{332}\u{200c}")
  value = "{before}{middle}{after}"
  characters = Reading.of(value, '.').cells.map(cell => cell.symbol.character())
  expect characters == unicode.graphemes(value).list().flat_map(parted)
}
