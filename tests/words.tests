// The words around a number mustn't change how the number is read.
import odometer { Cycle, Display, Options }
import unicode
import ./helpers { changing, digit_columns, film, sketch, steps_taken, wheel_positions }

test "a row of dots or a word's full stop isn't a decimal mark" {
  words = each("Loading...", "Loading..", "S/.", "Total (net).")
  expect sketch(changing("{words}9", "{words}10").frame(50ms)) == "{words}[01][90]"
}

test "a hyphen or a bracketed word before a number isn't a minus sign" {
  (from, to, early) = each(
    ("Total 9", "Total (net) 10", "[01][90]"),
    ("Total 9", "Sub-total 10", "[01][90]"),
    ("P&L (USD): -2", "P&L (USD): 1", "[23]"),
    ("Year-end: 3", "Year-end: -5", "[23]"),
  )

  expect sketch(changing(from, to).frame(50ms)).ends_with(early)
}

test "an open parenthesis is a minus, but a trailing or a full-width minus isn't" {
  (from, to, steps) = each(("Inbox 7", "Inbox (8)", -9.0), ("7", "8-", 1.0), ("7", "－8", 1.0))
  display = changing(from, to)
  expect steps_taken(film(display), digit_columns(display)[0].id) == steps
}

test "the last digit rolls even if a Persian half space follows it" {
  expect sketch(changing("۱۹", "۲۰\u{200c}ام").frame(50ms)) == "[۱۲][۹۰]\u{200c}ام"
}

test "no formatting character hides the digit before it, in a value or in a cycle" {
  for code in 0..=0x10ffff {
    character = Char.of(u32(code)) else continue
    if unicode.category(character) is not :format { continue }
    for tail in ["{character}", "{character}\u{200d}"] {
      expect wheels(changing("19", "20{tail}")) == wheels(changing("19", "20"))
      flaps = Options { mode: :flap(Cycle("01{tail}")) }
      expect sketch(changing("0", "1", flaps).frame(40ms)) == "[01]"
    }
  }
}

table Word | text: Str {
  english  | "Total"
  initial  | "B"
  russian  | "руб"
  hindi    | "रु"
  chinese  | "余额"
}

type Shape = plain | hyphenated | dashed | bracketed | nested

// What follows a word. After one that ends in a full stop, a fraction needs its leading zero.
table Ending | text: Str {
  blank      | " "
  colon      | ": "
  equals     | "="
  dollar     | "$"
  stop       | "."
  stop_blank | ". "
  slash_stop | "/."
  two_dots   | ".."
  leader     | "......"
}

type Scaled = Int where -2000 <= it <= 2000
type Decimals = Int where 0 <= it <= 3

// How an amount is written if it's negative.
type Style = minus | before_currency | after_currency | accounting

// The number `scaled / 10^decimals`, with words before and after it.
data Worded {
  before: List<(Word, Shape, Ending)>,
  scaled: Scaled,
  decimals: Decimals,
  omits_zero: Bool,
  style: Style,
  after: List<(Word, Shape, Ending)>,
}

fn Word.shaped(self, shape: Shape) -> Text {
  match shape {
    :plain => @text
    :hyphenated => "{@text}-{@text}"
    :dashed => "{@text}–{@text}"
    :bracketed => "({@text})"
    :nested => "({@text} ({@text}))"
  }
}

fn phrase(words: [(Word, Shape, Ending)]) -> Text {
  words.map(((word, shape, ending)) => "{word.shaped(shape)}{ending.text}").join("")
}

fn Worded.digits(self) -> Text {
  scale = 10.pow(@decimals)
  whole = @scaled.abs() / scale
  if @decimals == 0 { return "{whole}" }
  fraction = (@scaled.abs() % scale).zero_pad(@decimals)
  is_omitted = @omits_zero and whole == 0 and not phrase(@before).ends_with(".")
  if is_omitted { ".{fraction}" } else { "{whole}.{fraction}" }
}

fn Worded.bare(self) -> Text {
  if @scaled < 0 { "-{@digits()}" } else { @digits() }
}

fn Worded.amount(self) -> Text {
  if @scaled >= 0 { return @digits() }
  match @style {
    :minus => "−{@digits()}"
    :before_currency => "-US${@digits()}"
    :after_currency => "CHF-{@digits()}"
    :accounting => "(US${@digits()})"
  }
}

fn Worded.value(self) -> Text { "{phrase(@before)}{@amount()}{phrase(@after)}" }

// Where each wheel stands early in its roll, when its place and its direction both show.
fn wheels(display: Display) -> List<F64> { wheel_positions(display.frame(100ms)) }

test "a number rolls the same with words around it as it does alone" (from: Worded, to: Worded) {
  options = Options { mode: each(:roll, :full_carry) }
  expect wheels(changing(from.value(), to.value(), options))
    == wheels(changing(from.bare(), to.bare(), options))
}
