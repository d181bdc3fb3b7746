// The state of one column, from when it arrives until it has faded away.
import ./face { Face }
import ./frame { Pose, Width }
import ./motion { Period }
import ./reading { Cell, Place, Symbol }
import ./tween { Tween }
import ./wheel { Direction }

pub type Slot {
  pub readonly id: Int,
  pub readonly place: Place,
  pub readonly face: Face,
  width: Tween,
  opacity: Tween,
}

pub fn Slot.settled(id: Int, cell: Cell, width: Width, duration: Period) -> Slot {
  face = Face.resting_on(cell.symbol, duration)
  Slot { id, place: cell.place, face, width: Tween(width, duration), opacity: Tween(1.0, duration) }
}

// A slot for a cell that's about to arrive. It takes no room until it's shown.
pub fn Slot.hidden(id: Int, cell: Cell, duration: Period) -> Slot {
  face = Face.resting_on(Face.resting_on(cell.symbol, duration).home(), duration)
  Slot { id, place: cell.place, face, width: Tween(0.0, duration), opacity: Tween(0.0, duration) }
}

pub fn Slot.fits(self, cell: Cell) -> Bool { @place == cell.place and @face.can_show(cell.symbol) }

// This also calls back a slot that was leaving.
pub fn Slot.show(edit self, symbol: Symbol, width: Width, direction: Direction, now: Duration) {
  @face.turn_to(symbol, direction, now)
  @width.ease_to(width, now)
  @opacity.ease_to(1.0, now)
}

pub fn Slot.leave(edit self, direction: Direction, now: Duration) {
  @face.turn_to(@face.home(), direction, now)
  @width.ease_to(0.0, now)
  @opacity.ease_to(0.0, now)
}

fn Slot.is_leaving(self) -> Bool { @opacity.target == 0.0 }

// Returns none if the slot can't be seen and takes no room.
pub fn Slot.pose(self, now: Duration) -> Pose? {
  if @is_hidden(now) { return none }
  Pose { id: @id, width: @width.value(now), opacity: @opacity.value(now), view: @face.view(now) }
}

fn Slot.is_hidden(self, now: Duration) -> Bool {
  @width.value(now) == 0.0 and @opacity.value(now) == 0.0
}

pub fn Slot.is_gone(self, now: Duration) -> Bool { @is_leaving() and @is_hidden(now) }

pub fn Slot.is_settled(self, now: Duration) -> Bool {
  @width.is_settled(now) and @opacity.is_settled(now) and (@is_leaving() or @face.is_settled(now))
}
