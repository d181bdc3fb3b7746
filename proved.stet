// The rules that take several calls to state. Each is proved of the real `set` and `frame`.
//
// This file has no `pub module` line, so the package's users can't import it.
import ./odometer { Display }
import ./src/slot as slots

// Once a display has settled, there's nothing more to draw.
pub proof fn stays_settled(display: Display, earlier: Duration, later: Duration) {
  require display.is_settled(earlier), earlier <= later

  claim display.is_settled(later)
  claim if display.frame(earlier) returns first and display.frame(later) returns second {
    identical(second, first)
  }

  prove every slot in display.slots {
    slot.is_settled(later) and identical(slot.pose(later), slot.pose(earlier))
  } by {
    slots.stays_settled(slot, earlier, later)
  }

  prove identical(
    display.slots.filter_map(slot => slot.pose(later)),
    display.slots.filter_map(slot => slot.pose(earlier)),
  )
}
