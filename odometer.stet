// Animates a formatted number from one value to the next, like an odometer.
//
// Call `set` with each new value, and draw what `frame` returns. Both take the time as a Duration
// since any starting point that you like.

pub module

import ./src/flap
import ./src/frame as layout
import ./src/motion
import ./src/number as numbers { Number }
import ./src/options as choices
import ./src/pairing
import ./src/reading { Cell, Reading, are_digits_of }
import ./src/slot { Change, Slot, poses, settle_in_time, stand_in_order }
import ./src/wheel

pub type Options = choices.Options
pub type Mode = choices.Mode
pub type Cycle = flap.Cycle
pub type BadCycle = flap.BadCycle
pub type NotInCycle = choices.NotInCycle
pub type Width = layout.Width
pub type Widths = layout.Widths
pub type Frame = layout.Frame
pub type Column = layout.Column
pub type Glyph = layout.Glyph
pub type Period = motion.Period
pub type Direction = wheel.Direction

pub type Display {
  pub readonly value: Text,  // The latest value, which it may still be moving toward.
  internal readonly options: Options,
  internal readonly number: Number,
  internal readonly slots: List<Slot>,
  next_id: Int,
  internal readonly changed_at: Duration? = none,
}
  // The columns that aren't leaving are headed for the latest value, each in its own place.
  claim if choices.read_value(@value, @options) returns reading {
    @slots.filter_map(slot => slot.cell()) == reading.cells and @number == reading.number
  }

  // Between them, they spell it, and hold the digits of its number.
  claim @slots.filter_map(slot => slot.cell()).flat_map(cell => cell.symbol.spelling()) == @value
  claim are_digits_of(@slots.filter_map(slot => slot.cell()), @number)

  // The columns are in order, and no id is given out twice.
  claim stand_in_order(@slots) and @slots.all(slot => slot.id < @next_id)

  // Everything that moves set off by the time of the latest change.
  claim every now: Duration {
    @slots.all(slot => slot.is_on_time(@options, max(now, @changed_at else now)))
  }

// Whether the column with this id is headed for this cell of the latest value.
internal spec fn Display.settles_on(self, id: Int, cell: Cell) -> Bool {
  @slots.any(slot => slot.id == id and slot.cell() == cell)
}

// What `set` makes of an earlier display. proved.stet says what that means for the frames.
internal spec fn Display.was_set_from(
  self,
  earlier: Display,
  now: Duration,
  direction: Direction?,
) -> Bool {
  change = earlier.change_to(@number, now, direction)
  every slot in @slots {
    (slot.id >= earlier.next_id and slot.arrives_with(change))
      or earlier.slots.any(its => slot.follows(its, change))
  }
}

// A display that has already settled on a value. Start from "" to have the first one roll in.
pub fn Display.new(value: Str, options: Options = Options {}) -> Display fails NotInCycle {
  claim succeeds == options.can_show(value)
  claim if succeeds { result.value == value and identical(result.options, options) }
  claim if succeeds {
    every now: Duration { result.is_settled(now) }
  }

  Reading { cells, number } = choices.read_value(value, options)
  slots = List.filled_by(cells.size, id => Slot.settled(id, cells[id], options))
  prove slots.filter_map(slot => slot.cell()) == cells
  Display { value, options, number, slots, next_id: cells.size }
}

// Starts moving toward a new value, from wherever the columns are at `now`. Give a direction when
// the digits would mislead, as from "999K" to "1.0M". Only flap mode can refuse a value.
pub fn Display.set(edit self, value: Str, now: Duration, direction: Direction? = none)
    fails NotInCycle {
  claim if fails { identical(self, old self) } else { @value == value }
  claim if @options.mode is not :flap(_) { succeeds }
  claim succeeds == @options.can_show(value)
  claim identical(@options, old @options)

  // Nothing jumps.
  spec start = max(now, old @changed_at else now)
  claim if (old self).frame(start) returns before and @frame(start) returns after {
    identical(after, before)
  }

  // It settles in time.
  claim if succeeds { @changed_at == start }
  claim if succeeds {
    every later: Duration {
      if @options.settles_in(later - start) { @is_settled(later) }
    }
  }

  // An id that has left isn't used again.
  claim @next_id >= old @next_id

  // A place keeps its column, and a column keeps its place.
  claim every id: Int, earlier: Cell, other_id: Int, cell: Cell {
    if (old self).settles_on(id, earlier) and @settles_on(other_id, cell) {
      (if earlier.is_counterpart_of(cell) { other_id == id })
        and if other_id == id { cell.place == earlier.place }
    }
  }

  // Each column stays still or rolls as the rules say.
  claim if succeeds { @was_set_from(old self, now, direction) }

  Reading { cells, number } = choices.read_value(value, @options)
  change = @change_to(number, now, direction)
  @slots = pairing.redirect(@slots, cells, @next_id, change, @options)
  @next_id += @slots.size
  @value = value
  @number = number
  @changed_at = change.start
  prove every later: Duration {
    if @options.settles_in(later - start) { @slots.all(slot => slot.is_settled(later)) }
  } by {
    settle_in_time(@slots, @options, start, later)
  }
}

internal fn Display.change_to(self, number: Number, now: Duration, chosen: Direction?) -> Change {
  direction = chosen else numbers.direction(@number, number)
  highest_lap = if @options.mode is :full_carry {
    numbers.highest_lap(@number, number, direction)
  } else {
    none
  }

  start = max(now, @changed_at else now)
  Change { start, direction, is_chosen: chosen is not none, highest_lap }
}

// What to draw at this time.
pub fn Display.frame(self, now: Duration) -> Frame {
  claim if @is_settled(now) { result.reads(@value) }
  claim if @is_settled(now) and choices.read_value(@value, @options) returns reading {
    result.columns.size == reading.cells.size and every at, cell in reading.cells {
      layout.reads(result.columns[at], cell.symbol.character())
        and @settles_on(result.columns[at].id, cell)
    }
  }

  claim every right in 0..result.columns.size {
    every left in 0..right { result.columns[left].id != result.columns[right].id }
  }

  // It draws each slot that can be seen, and nothing else.
  claim every column in result.columns { @slots.any(slot => slot.is_drawn_as(column, now)) }
  claim every slot in @slots {
    slot.pose(now) is none or result.columns.any(column => slot.is_drawn_as(column, now))
  }

  frame = layout.lay_out(poses(@slots, now), @options.widths)
  proof if @is_settled(now) {
    layout.columns_spell_cells(frame.columns, @slots.filter_map(slot => slot.cell()))
  }

  frame
}

// Once this is true, every frame is the same until the next value, so you can stop redrawing.
pub fn Display.is_settled(self, now: Duration) -> Bool { @slots.all(slot => slot.is_settled(now)) }
