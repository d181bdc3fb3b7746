// What the tests of a clock's tens, of timers and of catching up have in common.
import odometer { Column, Display, Frame }
import ./helpers { column_in, film, sketch, wheel_position }

// The characters that pass through a column's window, with ↑ or ↓ for the way that they move.
pub fn passage(frames: [Frame], id: Int) -> Text {
  windows = frames.filter_map(frame => column_in(frame, id)).map(column => column.glyphs)
  var seen = List<Text>(), arrows = List<Text>()
  for at in 1..windows.size {
    for glyph in windows[at] {
      earlier = windows[at - 1].first_where(its => its.character == glyph.character) else continue
      if glyph.y != earlier.y {
        arrows.push_unique(if glyph.y < earlier.y { "↑" } else { "↓" })
      }
    }
  }

  for at, glyphs in windows {
    for glyph in if arrows.has("↓") { glyphs.reversed() } else { glyphs } {
      is_new = at == 0 or windows[at - 1].all(its => its.character != glyph.character)
      if is_new { seen.push(glyph.character) }
    }
  }

  seen.join("") + arrows.join("")
}

// Each column's passage in the 600ms after `start`, by when the display has to have settled.
pub fn passages(display: Display, start: Duration = 0s) -> Text {
  expect display.is_settled(start + 600ms) and sketch(display.frame(start + 600ms)) == display.value
  frames = film(display, start)
  frames[60].columns.map(column => passage(frames, column.id)).join(" ")
}

// With `tenths`, the time is half a second more.
pub type Format = plain | padded | bare_seconds | tenths

pub fn timer(seconds: Int, format: Format = :plain) -> Text {
  sign = if seconds < 0 { "-" } else { "" }
  whole = if format is :tenths and seconds < 0 { -seconds - 1 } else { seconds.abs() }
  (h, m, s) = (whole / 3600, whole / 60 % 60, whole % 60)
  if format is :padded {
    return "{sign}{h.zero_pad(2)}:{m.zero_pad(2)}:{s.zero_pad(2)}"
  }

  end = if format is :tenths { ".5" } else { "" }
  if h > 0 { return "{sign}{h}:{m.zero_pad(2)}:{s.zero_pad(2)}{end}" }
  if m == 0 and format is :bare_seconds { "{sign}{s}" } else { "{sign}{m}:{s.zero_pad(2)}{end}" }
}

pub fn digits_in(column: Column) -> List<Int> {
  column.glyphs.filter_map(glyph => glyph.character.to_int())
}

// Where a wheel is on a rim of this many digits. A second glyph has to be the next one on it.
pub fn position_on(rim: Int, column: Column) -> F64 {
  digits = digits_in(column)
  expect digits.all(digit => digit < rim)
    and (digits.size == 1 or digits[1] == (digits[0] + 1) % rim)
  wheel_position(column) else panic("not a wheel")
}

pub type Minutes = Int where 0 <= it <= 2
pub type Tens = Int where 0 <= it <= 9

// A value that may have a colon or not, and any digit for its tens.
pub data Value { minutes: Minutes, has_colon: Bool, tens: Tens }

pub fn Value.text(self) -> Text { "{@minutes}{if @has_colon { ":" } else { "" }}{@tens}1" }
pub fn Value.count(self) -> Int { 10 * @minutes + @tens }

pub fn is_skipped(digit: Int, from: Value, to: Value) -> Bool {
  (from.has_colon or to.has_colon) and digit > 5 and digit != from.tens and digit != to.tens
}
