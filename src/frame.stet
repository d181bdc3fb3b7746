// What the caller draws, and how it's laid out.
import ./motion { to_float, unit }
import ./reading { Cell, Symbol }

pub type Width = F64 where it.is_finite() and it >= 0.0

// How wide each character is, in any unit. A frame's x and width are in the same unit.
pub data Widths { usual: Width = 1.0, exceptions: Map<Text, Width> = Map() }

pub fn Widths.of(self, character: Str) -> Width { @exceptions.get(character) else @usual }

// `x` is the character's left edge, measured from the display's. `y` is in line heights below its
// resting place, and is always between -1 and 1.
pub data Glyph { character: Text, x: F64, y: F64, opacity: F64 }

// A column has one glyph, or two while it's between characters. Its id stays the same for as long
// as it's on show. `opacity` is for a tile or a border, and its glyphs' opacities already include
// it. `part` is the name of its part, even while it leaves.
pub data Column { id: Int, x: F64, width: F64, opacity: F64, glyphs: List<Glyph>, part: Text = "" }

// The columns go from left to right.
pub data Frame { width: F64, columns: List<Column> }

// What's in a column's window. `current` is `offset` parts below its resting place, and `next` is
// coming in one whole step behind it.
pub data View { current: Symbol, next: Symbol, offset: Int }

// A column at one instant, before it's laid out.
pub data Pose { id: Int, width: F64, opacity: F64, view: View }

// The same, with the name of its part.
pub data NamedPose { part: Text, pose: Pose }

pub spec fn Pose.rests_on(self, symbol: Symbol) -> Bool {
  @view.current == symbol and @view.offset == 0 and @opacity == 1.0
}

// Whether the column shows just this character, squarely and fully opaque.
pub spec fn reads(column: Column, character: [u8]) -> Bool {
  column.glyphs is [glyph]
    and glyph.character == character
    and glyph.y == 0.0
    and glyph.opacity == 1.0
}

// Whether the frame shows just this text, one character to a column, squarely and fully opaque.
pub spec fn Frame.reads(self, text: Str) -> Bool {
  @columns.all(column => column.glyphs is [glyph] and reads(column, glyph.character))
    and @columns.flat_map(column => column.glyphs.flat_map(glyph => glyph.character.bytes)) == text
}

// Whether the column has this pose's id and opacity, and what's in its window.
pub spec fn shows(column: Column, pose: Pose) -> Bool {
  View { current, next, offset } = pose.view
  column.id == pose.id and identical(column.opacity, pose.opacity) and match column.glyphs {
    [only] => offset == 0 and only.is_at(current, 0, pose.opacity)
    [first, second] => offset != 0
      and first.is_at(current, offset, pose.opacity)
      and second.is_at(next, offset - offset.sign() * unit, pose.opacity)
    else => false
  }
}

spec fn Glyph.is_at(self, symbol: Symbol, offset: Int, opacity: F64) -> Bool {
  y = F64(offset) / F64(unit)
  @character == symbol.spelling()
    and identical(@y, y)
    and identical(@opacity, opacity * (1.0 - y.abs()))
}

pub fn lay_out(poses: [NamedPose], widths: Widths) -> Frame {
  claim result.columns.size == poses.size
  claim every at, named in poses {
    shows(result.columns[at], named.pose) and result.columns[at].part == named.part
  }

  claim every at, named in poses {
    symbol = named.pose.view.current
    if named.pose.rests_on(symbol) { reads(result.columns[at], symbol.character()) }
  }

  var columns = List<Column>(), x = 0.0
  columns.reserve(poses.size)
  for named in poses {
    NamedPose { part, pose } = named
    View { current, next, offset } = pose.view
    var glyphs: List<Glyph> = [pose.glyph(current, offset, x, widths)]
    if offset != 0 {
      glyphs.push(pose.glyph(next, offset - offset.sign() * unit, x, widths))
    }

    columns.push(Column { id: pose.id, x, width: pose.width, opacity: pose.opacity, glyphs, part })
    x += pose.width
  }

  Frame { width: x, columns }
}

// A glyph is centered in its column, and fades as it moves away from its resting place.
fn Pose.glyph(self, symbol: Symbol, offset: Int, left: F64, widths: Widths) -> Glyph {
  character = symbol.character()
  x = left + (@width - widths.of(character)) / 2.0
  y = to_float(offset)
  Glyph { character, x, y, opacity: @opacity * (1.0 - y.abs()) }
}

pub proof fn columns_spell_cells(columns: [Column], cells: [Cell]) {
  require columns.size == cells.size
  require every at, cell in cells {
    columns[at].glyphs is [glyph] and glyph.character == cell.symbol.spelling()
  }

  claim columns.flat_map(column => column.glyphs.flat_map(glyph => glyph.character.bytes))
    == cells.flat_map(cell => cell.symbol.spelling())

  if cells.size > 0 {
    columns_spell_cells(columns[..cells.size - 1], cells[..cells.size - 1])
  }
}
