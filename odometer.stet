// Animates a formatted number from one value to the next, like an odometer.
//
// Call `set` with each new value, and draw what `frame` returns. Both take the time as a Duration
// since any starting point that you like.

pub module

import ./src/flap
import ./src/frame as layout
import ./src/motion
import ./src/options as choices
import ./src/slot { poses, settle_in_time }
import ./src/strip { Strip }
import ./src/wheel

pub type Options = choices.Options
pub type Mode = choices.Mode
pub type Cycle = flap.Cycle
pub type BadCycle = flap.BadCycle
pub type NotInCycle = choices.NotInCycle
pub type Width = layout.Width
pub type Widths = layout.Widths
pub type Frame = layout.Frame
pub type Column = layout.Column
pub type Glyph = layout.Glyph
pub type Period = motion.Period
pub type Direction = wheel.Direction

pub type Display {
  pub readonly value: Text,  // The latest value, which it may still be moving toward.
  internal readonly options: Options,
  internal readonly strip: Strip,
  next_id: Int,
  internal readonly changed_at: Duration? = none,
}
  // The columns that aren't leaving are headed for the latest value, each in its own place.
  claim if choices.read_value(@value, @options) returns reading {
    @strip.cells() == reading.cells and @strip.number == reading.number
  }

  // Between them, they spell it.
  claim @strip.cells().flat_map(cell => cell.symbol.spelling()) == @value

  // No id is given out twice.
  claim @strip.slots.all(slot => slot.id < @next_id)

  // Everything that moves set off by the time of the latest change.
  claim every now: Duration { @strip.is_on_time(@options, max(now, @changed_at else now)) }

internal spec fn Display.has(self, strip: Strip) -> Bool { identical(@strip, strip) }

// A display that has already settled on a value. Start from "" to have the first one roll in.
pub fn Display.new(value: Str, options: Options = Options {}) -> Display fails NotInCycle {
  claim succeeds == options.can_show(value)
  claim if succeeds { result.value == value and identical(result.options, options) }
  claim if succeeds {
    every now: Duration { result.is_settled(now) }
  }

  strip = Strip.settled(choices.read_value(value, options), 0, options)
  next_id = strip.slots.size
  Display { value, options, strip, next_id }
}

// Starts moving toward a new value, from wherever the columns are at `now`. Give a direction when
// the digits would mislead, as from "999K" to "1.0M". Only flap mode can refuse a value.
pub fn Display.set(edit self, value: Str, now: Duration, direction: Direction? = none)
    fails NotInCycle {
  claim if fails { identical(self, old self) } else { @value == value }
  claim if @options.mode is not :flap(_) { succeeds }
  claim succeeds == @options.can_show(value)
  claim identical(@options, old @options)

  // Nothing jumps.
  spec start = max(now, old @changed_at else now)
  claim if (old self).frame(start) returns before and @frame(start) returns after {
    identical(after, before)
  }

  // It settles in time.
  claim if succeeds { @changed_at == start }
  claim if succeeds {
    every later: Duration {
      if @options.settles_in(later - start) { @is_settled(later) }
    }
  }

  // An id that has left isn't used again.
  claim @next_id >= old @next_id
  claim every slot in @strip.slots {
    slot.id >= old @next_id or (old @strip).slots.any(its => its.id == slot.id)
  }

  // Each column keeps its place, and stays still or rolls as the rules say.
  claim if succeeds {
    @strip.keeps_places_of(old @strip)
      and @strip.was_set_from(old @strip, start, direction, @options)
  }

  reading = choices.read_value(value, @options)
  changed_at = max(now, @changed_at else now)
  @strip.set(reading, changed_at, direction, @next_id, @options)
  @next_id += @strip.slots.size
  @value = value
  @changed_at = changed_at
  prove every later: Duration {
    if @options.settles_in(later - start) { @strip.is_settled(later) }
  } by {
    settle_in_time(@strip.slots, @options, start, later)
  }
}

// What to draw at this time.
pub fn Display.frame(self, now: Duration) -> Frame {
  claim if @is_settled(now) { result.reads(@value) }
  claim if @is_settled(now) and choices.read_value(@value, @options) returns reading {
    result.columns.size == reading.cells.size and every at, cell in reading.cells {
      layout.reads(result.columns[at], cell.symbol.character())
        and @strip.settles_on(result.columns[at].id, cell)
    }
  }

  claim every right in 0..result.columns.size {
    every left in 0..right { result.columns[left].id != result.columns[right].id }
  }

  // It draws each slot that can be seen, and nothing else.
  claim every column in result.columns { @strip.slots.any(slot => slot.is_drawn_as(column, now)) }
  claim every slot in @strip.slots {
    slot.pose(now) is none or result.columns.any(column => slot.is_drawn_as(column, now))
  }

  frame = layout.lay_out(poses(@strip.slots, now), @options.widths)
  proof if @is_settled(now) { layout.columns_spell_cells(frame.columns, @strip.cells()) }

  frame
}

// Once this is true, every frame is the same until the next value, so you can stop redrawing.
pub fn Display.is_settled(self, now: Duration) -> Bool { @strip.is_settled(now) }
