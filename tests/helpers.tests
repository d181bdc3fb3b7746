import odometer { Column, Display, Frame, Options }

// Writes a column that's between two characters as both, in brackets.
pub fn sketch(frame: Frame) -> Text { frame.columns.map(sketch_column).join("") }

fn sketch_column(column: Column) -> Text {
  characters = column.glyphs.map(glyph => glyph.character).join("")
  if column.glyphs.size == 1 { characters } else { "[{characters}]" }
}

// A display whose value changed at time zero.
pub fn changing(from: Str, to: Str, options: Options = Options { duration: 1s }) -> Display {
  var display = Display(from, options)
  display.set(to, 0s)
  display
}

// Where a column of the digits 0 to 9 is on its wheel.
pub fn wheel_position(column: Column) -> F64? {
  (try column.glyphs[0].character.to_float()) - column.glyphs[0].y
}

// How far a wheel has rolled upward, given that it's less than half a lap either way.
pub fn rolled(from: F64, to: F64) -> F64 { to - from - 10.0 * ((to - from) / 10.0).round() }
