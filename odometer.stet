// Animates a formatted number from one value to the next, like an odometer.
//
// Call `set` with each new value, and draw what `frame` returns. Both take the time as a Duration
// since any starting point that you like. For several numbers on one display, call `set_parts`.

pub module

import ./src/flap
import ./src/frame as layout
import ./src/lineup
import ./src/motion
import ./src/options as choices
import ./src/parts as lists { have_own_names, joined_text, read_parts }
import ./src/reading { Reading }
import ./src/strip { Strip, poses }
import ./src/wheel

pub type Options = choices.Options
pub type Mode = choices.Mode
pub type Cycle = flap.Cycle
pub type BadCycle = flap.BadCycle
pub type NotInCycle = choices.NotInCycle
pub type Part = lists.Part
pub type PartKind = lists.Kind
pub type BadPart = lists.BadPart
pub type Fault = lists.Fault
pub type Width = layout.Width
pub type Widths = layout.Widths
pub type Frame = layout.Frame
pub type Column = layout.Column
pub type Glyph = layout.Glyph
pub type Period = motion.Period
pub type Direction = wheel.Direction

pub type Display {
  pub readonly value: Text,  // The latest value, which it may still be moving toward.
  internal readonly options: Options,
  internal readonly strips: List<Strip>,
  next_id: Int,
  internal readonly changed_at: Duration? = none,
}
  // The columns that aren't leaving are headed for the latest value, each in its own place.
  claim every strip in @strips {
    if strip.is_listed() and lists.read_part(strip.part, @options) returns reading {
      strip.cells() == reading.cells and strip.number == reading.number
    }
  }

  // Between them, they spell it.
  claim @strips.flat_map(strip => strip.part.text.bytes) == @value

  // No id is given out twice.
  claim every strip in @strips { strip.slots.all(slot => slot.id < @next_id) }

  // Everything that moves set off by the time of the latest change.
  claim every now: Duration {
    @strips.all(strip => strip.is_on_time(@options, max(now, @changed_at else now)))
  }

internal spec fn Display.has(self, strip: Strip) -> Bool {
  @strips.any(each => identical(each, strip))
}

// The latest value, as a list of parts.
internal spec fn Display.parts(self) -> [Part] {
  @strips.filter(strip => strip.is_listed()).map(strip => strip.part)
}

// What a new value, which takes effect at `start`, makes of an earlier display's strips.
internal spec fn Display.was_set_from(self, earlier: Display, start: Duration) -> Bool {
  every strip in @strips {
    every its in earlier.strips {
      if its.is_listed()
          and strip.is_listed()
          and its.part.name == strip.part.name
          and its.part.kind == strip.part.kind {
        strip.keeps_places_of(its)
          and strip.was_set_from(its, start, strip.part.direction, @options)
      }
    }
  }
}

// A display that has already settled on a value. Start from "" to have the first one roll in.
pub fn Display.new(value: Str, options: Options = Options {}) -> Display fails NotInCycle {
  claim succeeds == options.can_show(value)
  claim if succeeds { result.value == value and identical(result.options, options) }
  claim if succeeds {
    every now: Duration { result.is_settled(now) }
  }

  Display.settled([Part.number("", value)], [choices.read_value(value, options)], options)
}

// The same, for a value in parts. They're drawn side by side, and each is read on its own.
pub fn Display.of_parts(parts: [Part], options: Options = Options {}) -> Display fails BadPart {
  Display.settled(parts, read_parts(parts, options), options)
}

fn Display.settled(parts: [Part], readings: [Reading], options: Options) -> Display {
  var strips = List<Strip>(), next_id = 0
  for at, part in parts {
    strips.push(Strip.settled(part, readings[at], next_id, options))
    next_id += readings[at].cells.size
  }

  Display { value: joined_text(parts), options, strips, next_id }
}

// Starts moving toward a new value, from wherever the columns are at `now`. Give a direction when
// the digits would mislead, as from "999K" to "1.0M". Only flap mode can refuse a value.
pub fn Display.set(edit self, value: Str, now: Duration, direction: Direction? = none)
    fails NotInCycle {
  claim if fails { identical(self, old self) } else { @value == value }
  claim if @options.mode is not :flap(_) { succeeds }
  claim succeeds == @options.can_show(value)
  claim identical(@options, old @options)

  // Nothing jumps.
  spec start = max(now, old @changed_at else now)
  claim if (old self).frame(start) returns before and @frame(start) returns after {
    identical(after, before)
  }

  // It settles in time.
  claim if succeeds { @changed_at == start }
  claim if succeeds {
    every later: Duration {
      if @options.settles_in(later - start) { @is_settled(later) }
    }
  }

  // An id that has left isn't used again.
  claim @next_id >= old @next_id

  // Each column keeps its place, and stays still or rolls as the rules say.
  claim if succeeds { @was_set_from(old self, start) }

  @head_for([Part.number("", value, direction)], [choices.read_value(value, @options)], now)
}

// The same, for a value in parts, which are paired with the last value's by name. A plain value is
// one number with the empty name.
pub fn Display.set_parts(edit self, parts: [Part], now: Duration) fails BadPart {
  claim if fails { identical(self, old self) } else { @parts() == parts }

  readings = read_parts(parts, @options)
  lineup.check_order(@strips, parts)
  @head_for(parts, readings, now)
}

fn Display.head_for(edit self, parts: [Part], readings: [Reading], now: Duration) {
  start = max(now, @changed_at else now)
  strips = replace(edit @strips, [])
  @strips = lineup.redirect(strips, parts, readings, start, edit @next_id, @options)
  @value = joined_text(parts)
  @changed_at = start
}

// What to draw at this time.
pub fn Display.frame(self, now: Duration) -> Frame {
  spec cells = @strips.flat_map(strip => strip.cells())

  claim if @is_settled(now) { result.reads(@value) }
  claim if @is_settled(now) {
    result.columns.size == cells.size and every at, cell in cells {
      column = result.columns[at]
      layout.reads(column, cell.symbol.character())
        and @strips.any(strip => strip.settles_on(column.id, cell))
    }
  }

  claim every right in 0..result.columns.size {
    every left in 0..right { result.columns[left].id != result.columns[right].id }
  }

  // It draws each slot that can be seen, under its part's name, and nothing else.
  claim every column in result.columns {
    @strips.any(strip => strip.slots.any(slot => strip.draws(slot, column, now)))
  }

  claim every strip in @strips {
    every slot in strip.slots {
      slot.pose(now) is none or result.columns.any(column => strip.draws(slot, column, now))
    }
  }

  frame = layout.lay_out(poses(@strips, now), @options.widths)
  proof if @is_settled(now) { layout.columns_spell_cells(frame.columns, cells) }
  frame
}

// Once this is true, every frame is the same until the next value, so you can stop redrawing.
pub fn Display.is_settled(self, now: Duration) -> Bool {
  @strips.all(strip => strip.is_settled(now))
}
