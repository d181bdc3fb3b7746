// The state of one column, from when it arrives until it has faded away.
part proofs/slot

import ./face { Face }
import ./flap { stops_in_one_turn }
import ./frame { Column, Pose, shows }
import ./motion
import ./options { Options }
import ./reading { Cell, Place, Symbol }
import ./track { Rim }
import ./tween { Tween }
import ./wheel { Direction, Route, Wheel }

// What every column is told when a new value arrives. The wheels at the power `highest_lap` and
// below make an extra lap. `has_clocks` says that this mode lets a clock's tens skip.
pub data Change { start: Duration, direction: Direction, highest_lap: Int?, has_clocks: Bool }

pub spec fn Change.suits(self, options: Options) -> Bool { @has_clocks == (options.mode is :roll) }

pub fn Change.route(self, place: Place) -> Route {
  if place is :digit(power) and @highest_lap is some(highest) and power <= highest {
    return :with_lap
  }

  :straight
}

// A column is on a clock's rim if it's a clock's tens in the last value or in the new one.
fn Change.rim(self, was_clock_tens: Bool, is_clock_tens: Bool) -> Rim {
  if @has_clocks and (was_clock_tens or is_clock_tens) { :clock } else { :decimal }
}

pub type Slot {
  pub readonly id: Int,
  pub readonly place: Place,
  pub readonly face: Face,
  pub readonly is_clock_tens: Bool = false,  // In the latest value.
  width: Tween,
  opacity: Tween,
}
  claim is_shown_or_hidden(@width.target, @opacity.target)
  claim @opacity.target == 1.0 or (@face.target() == @face.home() and not @is_clock_tens)

spec fn is_shown_or_hidden(width: F64, opacity: F64) -> Bool {
  opacity == 1.0 or (opacity == 0.0 and width == 0.0)
}

pub fn Slot.settled(id: Int, cell: Cell, options: Options) -> Slot {
  Slot {
    id,
    place: cell.place,
    face: Face.resting_on(cell.symbol, options),
    is_clock_tens: cell.is_clock_tens,
    width: Tween(options.widths.of(cell.symbol.character()), options.duration),
    opacity: Tween(1.0, options.duration),
  }
}

// A slot for a cell that's about to arrive. It takes no room until it's shown.
pub fn Slot.hidden(id: Int, cell: Cell, options: Options) -> Slot {
  face = Face.resting_on(cell.symbol, options).resting_at_home()
  zero = Tween(0.0, options.duration)
  Slot { id, place: cell.place, face, width: zero, opacity: zero }
}

pub fn Slot.fits(self, cell: Cell) -> Bool { @place == cell.place and @face.can_show(cell.symbol) }

// The slots go from left to right. Each has an id of its own, and a digit never has two to choose
// from.
pub spec fn stand_in_order(slots: [Slot]) -> Bool {
  every right in 0..slots.size {
    every left in 0..right { slots[left].may_precede(slots[right]) }
  }
}

pub spec fn Slot.may_precede(self, other: Slot) -> Bool {
  @id != other.id
    and (@place.may_precede(other.place)
      or (@place == other.place and not @face.competes_with(other.face)))
}

// Whether this is what the change should have made of the earlier slot.
pub spec fn Slot.follows(self, earlier: Slot, change: Change) -> Bool {
  rim = change.rim(earlier.is_clock_tens, @is_clock_tens)
  @id == earlier.id
    and @place == earlier.place
    and @face.obeys(earlier.face, change.direction, change.start, change.route(@place), rim)
    and if @opacity.target == earlier.opacity.target {
      identical(@opacity, earlier.opacity)
    } else {
      true
    }
}

// Whether this is what the change should have made of a new slot, whose wheel starts from zero.
pub spec fn Slot.arrives_with(self, change: Change) -> Bool {
  :wheel(_, wheel) = @face else return true
  at_zero = Wheel(0, wheel.motion.duration)
  rim = change.rim(false, @is_clock_tens)
  wheel.obeys(at_zero, change.direction, change.start, change.route(@place), rim)
}

// This also calls back a slot that was leaving.
pub fn Slot.showing(self, cell: Cell, change: Change, options: Options) -> Slot {
  proved require @face.can_show(cell.symbol)

  width = options.widths.of(cell.symbol.character())
  @heading_for(cell.symbol, cell.is_clock_tens, width, 1.0, change)
}

pub fn Slot.leaving(self, change: Change) -> Slot {
  @heading_for(@face.home(), false, 0.0, 0.0, change)
}

fn Slot.heading_for(
  self,
  symbol: Symbol,
  is_clock_tens: Bool,
  width: F64,
  opacity: F64,
  change: Change,
) -> Slot {
  proved require @face.can_show(symbol), is_shown_or_hidden(width, opacity)
  proved require opacity == 1.0 or (symbol == @face.home() and not is_clock_tens)

  claim identical(result.pose(change.start), @pose(change.start))
  claim result.follows(self, change) and result.face.target() == symbol
  claim result.opacity.target == opacity and result.is_clock_tens == is_clock_tens
  claim every options: Options, latest: Duration {
    if @is_on_time(options, latest) and latest <= change.start and change.suits(options) {
      result.is_on_time(options, change.start)
    }
  }

  claim if symbol == @face.target() and change.highest_lap is none { identical(result.face, @face) }

  var slot = self
  rim = change.rim(@is_clock_tens, is_clock_tens)
  slot.face.turn_to(symbol, change.direction, change.start, change.route(@place), rim)
  slot.is_clock_tens = is_clock_tens
  slot.width.ease_to(width, change.start)
  slot.opacity.ease_to(opacity, change.start)
  slot
}

pub fn Slot.is_leaving(self) -> Bool { @opacity.target == 0.0 }

// The cell of the latest value that this slot stands for.
pub spec fn Slot.cell(self) -> Cell? {
  if @is_leaving() { return none }
  Cell { place: @place, symbol: @face.target(), is_clock_tens: @is_clock_tens }
}

// Returns none if the slot can't be seen and takes no room.
pub fn Slot.pose(self, now: Duration) -> Pose? {
  claim if @is_settled(now) {
    if @cell() is some(cell) {
      result is some(pose) and pose.rests_on(cell.symbol)
    } else {
      result is none
    }
  }

  if @is_hidden(now) { return none }
  Pose { id: @id, width: @width.value(now), opacity: @opacity.value(now), view: @face.view(now) }
}

pub spec fn Slot.is_drawn_as(self, column: Column, now: Duration) -> Bool {
  @pose(now) is some(pose) and shows(column, pose)
}

fn Slot.is_hidden(self, now: Duration) -> Bool {
  @width.value(now) == 0.0 and @opacity.value(now) == 0.0
}

pub fn Slot.is_gone(self, now: Duration) -> Bool { @is_leaving() and @is_hidden(now) }

pub fn Slot.is_settled(self, now: Duration) -> Bool {
  @width.is_settled(now) and @opacity.is_settled(now) and (@is_leaving() or @face.is_settled(now))
}

pub spec fn Slot.is_on_time(self, options: Options, latest: Duration) -> Bool {
  @width.motion.is_on_time(options.duration, latest)
    and @opacity.motion.is_on_time(options.duration, latest)
    and @face.is_on_time(options, latest)
}

pub proof fn settle_in_time(slots: [Slot], options: Options, latest: Duration, now: Duration) {
  require slots.all(slot => slot.is_on_time(options, latest)), options.settles_in(now - latest)

  claim slots.all(slot => slot.is_settled(now))

  // This shortens the search a lot, and each importer has to make it.
  prove every slot in slots { slot.is_settled(now) } by {
    if slot.face is :flap(flap) { stops_in_one_turn(flap, latest, now) }
  }
}

pub proof fn stays_settled(slot: Slot, earlier: Duration, later: Duration) {
  require slot.is_settled(earlier), earlier <= later

  claim slot.is_settled(later) and identical(slot.pose(later), slot.pose(earlier))

  motion.never_slips_backward(slot.width.motion, earlier, later)
  motion.never_slips_backward(slot.opacity.motion, earlier, later)
  if slot.face is :wheel(_, wheel) { motion.never_slips_backward(wheel.motion, earlier, later) }
}

pub proof fn is_undisturbed(slot: Slot, earlier: Slot, change: Change, now: Duration) {
  require slot.follows(earlier, change), identical(slot.face, earlier.face)
  require not slot.is_leaving(), not earlier.is_leaving()

  claim if earlier.pose(now) is some(pose) and pose.opacity != 0.0 {
    slot.pose(now) is some(same)
      and same.view == pose.view
      and identical(same.opacity, pose.opacity)
  }
}

pub spec fn poses(slots: [Slot], now: Duration) -> [Pose] {
  spec cells = slots.filter_map(slot => slot.cell())

  claim if slots.all(slot => slot.is_settled(now)) {
    result.size == cells.size and every at, cell in cells { result[at].rests_on(cell.symbol) }
  }

  claim if slots.all(slot => slot.is_settled(now)) {
    every at, cell in cells {
      slots.any(slot => slot.id == result[at].id and slot.cell() == cell)
    }
  }

  claim if stand_in_order(slots) {
    every right in 0..result.size {
      every left in 0..right { result[left].id != result[right].id }
    }
  }

  proof settled_poses_follow_cells(slots, now)
  proof poses_have_their_own_ids(slots, now)

  slots.filter_map(slot => slot.pose(now))
}
