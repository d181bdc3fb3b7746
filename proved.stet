// The rules that take several calls to state. Each is proved of the real `set` and `frame`.
//
// This file has no `pub module` line, so the package's users can't import it.
import ./odometer { Column, Direction, Display }
import ./src/frame { reads }
import ./src/reading { Cell }
import ./src/slot as slots

// Once a display has settled, there's nothing more to draw.
pub proof fn stays_settled(display: Display, earlier: Duration, later: Duration) {
  require display.is_settled(earlier), earlier <= later

  claim display.is_settled(later)
  claim if display.frame(earlier) returns first and display.frame(later) returns second {
    identical(second, first)
  }

  prove every slot in display.slots {
    slot.is_settled(later) and identical(slot.pose(later), slot.pose(earlier))
  } by {
    slots.stays_settled(slot, earlier, later)
  }

  prove identical(
    display.slots.filter_map(slot => slot.pose(later)),
    display.slots.filter_map(slot => slot.pose(earlier)),
  )
}

// Whether the two have the same glyphs, at the same heights and opacities.
spec fn look_alike(a: Column, b: Column) -> Bool {
  a.glyphs.size == b.glyphs.size and every at, glyph in a.glyphs {
    other = b.glyphs[at]
    glyph.character == other.character
      and identical(glyph.y, other.y)
      and identical(glyph.opacity, other.opacity)
  }
}

// Without full carrying, a column whose digit is unchanged stays still. `set` claims that such a
// digit keeps its column.
pub proof fn unchanged_digit_stays_still(
  before: Display,
  after: Display,
  now: Duration,
  direction: Direction?,
  id: Int,
  digit: Cell,
  later: Duration,
) {
  require after.was_set_from(before, now, direction), before.options.mode is not :full_carry
  require before.settles_on(id, digit), after.settles_on(id, digit)

  // It looks just as it would have without the new value, even if it was spinning.
  claim if before.frame(later) returns undisturbed and after.frame(later) returns frame {
    every earlier in undisturbed.columns {
      if earlier.id == id and earlier.opacity != 0.0 {
        frame.columns.any(column => column.id == id and look_alike(column, earlier))
      }
    }
  }

  // So if the display had settled, the digit is level and opaque in every later frame.
  claim if before.is_settled(now) and later >= now and after.frame(later) returns frame {
    frame.columns.any(column => column.id == id and reads(column, digit.symbol.character()))
  }

  earlier = before.slots.first_where(slot => slot.id == id) else never
  slot = after.slots.first_where(slot => slot.id == id) else never
  prove every other in before.slots { other.id != id or identical(other, earlier) }
  prove earlier.cell() == digit and slot.cell() == digit
  prove identical(slot.face, earlier.face)
  prove if earlier.pose(later) is some(pose) and pose.opacity != 0.0 {
    slot.pose(later) is some(same)
      and same.view == pose.view
      and identical(same.opacity, pose.opacity)
  }

  if before.is_settled(now) and later >= now {
    slots.stays_settled(earlier, now, later)
    prove slot.pose(later) is some(pose) and pose.rests_on(digit.symbol)
  }
}
