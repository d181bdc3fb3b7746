import odometer { Column, Display, Frame, Options }

// Writes a column that's between two characters as both, in brackets.
pub fn sketch(frame: Frame) -> Text { frame.columns.map(sketch_column).join("") }

fn sketch_column(column: Column) -> Text {
  characters = column.glyphs.map(glyph => glyph.character).join("")
  if column.glyphs.size == 1 { characters } else { "[{characters}]" }
}

// A display whose value changed at time zero.
pub fn changing(from: Str, to: Str, options: Options = Options { duration: 1s }) -> Display {
  var display = Display(from, options)
  display.set(to, 0s)
  display
}
