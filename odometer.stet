// Animates a formatted number from one value to the next, like an odometer.
//
// Call `set` with each new value, and draw what `frame` returns. Both take the time as a Duration
// since any starting point that you like. For several numbers on one display, call `set_parts`.

pub module

import ./src/flap
import ./src/frame as layout
import ./src/lineup
import ./src/motion
import ./src/options as choices
import ./src/parts as lists {
  are_fit_for, can_show_all, have_own_names, joined_text, read_part, read_parts,
}
import ./src/reading { Reading }
import ./src/slot { settle_in_time }
import ./src/strip as runs { Strip, have_own_ids, list_each_name_once, poses_of }
import ./src/wheel

pub type Options = choices.Options
pub type Mode = choices.Mode
pub type Cycle = flap.Cycle
pub type BadCycle = flap.BadCycle
pub type NotInCycle = choices.NotInCycle
pub type Part = lists.Part
pub type PartKind = lists.Kind
pub type BadPart = lists.BadPart
pub type Fault = lists.Fault
pub type Width = layout.Width
pub type Widths = layout.Widths
pub type Frame = layout.Frame
pub type Column = layout.Column
pub type Glyph = layout.Glyph
pub type Period = motion.Period
pub type Direction = wheel.Direction

pub type Display {
  pub readonly value: Text,  // The latest value, which it may still be moving toward.
  internal readonly options: Options,
  internal readonly strips: List<Strip>,
  next_id: Int,
  internal readonly changed_at: Duration? = none,
}
  // The latest value is its parts' texts, and each has a name of its own.
  claim @strips.filter_map(strip => strip.listed_part()).flat_map(part => part.text.bytes) == @value
  claim list_each_name_once(@strips)

  // The columns that aren't leaving are headed for those texts, each in its own place.
  claim every strip in @strips {
    if strip.is_listed() and read_part(strip.part, @options) returns reading {
      strip.is_headed_for(reading)
    }
  }

  // No id is given out twice.
  claim have_own_ids(@strips) and @strips.all(strip => strip.has_ids_below(@next_id))

  // Everything that moves set off by the time of the latest change.
  claim every now: Duration {
    @strips.all(strip => strip.is_on_time(@options, max(now, @changed_at else now)))
  }

internal spec fn Display.has(self, strip: Strip) -> Bool {
  @strips.any(each => identical(each, strip))
}

// The latest value, as a list of parts.
internal spec fn Display.parts(self) -> [Part] { @strips.filter_map(strip => strip.listed_part()) }

// What a value that's accepted at `now` makes of an earlier display. Each column keeps its place,
// and stays still or rolls as the rules say. proved.stet says what that means for the frames.
internal spec fn Display.was_set_from(self, earlier: Display, now: Duration) -> Bool {
  start = max(now, earlier.changed_at else now)
  @changed_at == start
    and lineup.were_set_from(@strips, earlier.strips, start, earlier.next_id, @options)
    and @next_id >= earlier.next_id  // So an id that has left isn't used again.
}

internal spec fn Display.settles_in_time(self, start: Duration) -> Bool {
  every later: Duration {
    if @options.settles_in(later - start) { @is_settled(later) }
  }
}

// A display that has already settled on a value. Start from "" to have the first one roll in.
pub fn Display.new(value: Str, options: Options = Options {}) -> Display fails NotInCycle {
  claim succeeds == options.can_show(value)
  claim if succeeds { result.parts() == [Part.number("", value)] }
  claim if succeeds { result.value == value and identical(result.options, options) }
  claim if succeeds {
    every now: Duration { result.is_settled(now) }
  }

  Display.settled([Part.number("", value)], [choices.read_value(value, options)], options)
}

// The same, for a value in parts. They're drawn side by side, and each is read on its own.
pub fn Display.of_parts(parts: [Part], options: Options = Options {}) -> Display fails BadPart {
  claim succeeds == (have_own_names(parts) and can_show_all(parts, options))
  claim if succeeds {
    result.parts() == parts and identical(result.options, options)
  }

  claim if succeeds {
    every now: Duration { result.is_settled(now) }
  }

  Display.settled(parts, read_parts(parts, options), options)
}

fn Display.settled(parts: [Part], readings: [Reading], options: Options) -> Display {
  proved require have_own_names(parts), are_fit_for(readings, parts, options)
  proved require every at, part in parts {
    if read_part(part, options) returns reading { identical(readings[at], reading) }
  }

  claim result.parts() == parts and identical(result.options, options)
  claim every now: Duration { result.is_settled(now) }

  var strips = List<Strip>(), next_id = 0
  for at, part in parts {
    invariant strips.size == at and strips.filter_map(strip => strip.listed_part()) == parts[..at]

    strips.push(Strip.settled(part, readings[at], next_id, options))
    next_id += readings[at].cells.size
  }

  Display { value: joined_text(parts), options, strips, next_id }
}

// Starts moving toward a new value, from wherever the columns are at `now`. Give a direction when
// the digits would mislead, as from "999K" to "1.0M". Only flap mode can refuse a value.
pub fn Display.set(edit self, value: Str, now: Duration, direction: Direction? = none)
    fails NotInCycle {
  claim if fails { identical(self, old self) } else { @value == value }
  claim succeeds == @options.can_show(value)
  claim identical(@options, old @options)

  // Nothing jumps.
  spec start = max(now, old @changed_at else now)
  claim if (old self).frame(start) returns before and @frame(start) returns after {
    identical(after, before)
  }

  claim if succeeds { @parts() == [Part.number("", value, direction)] }
  claim if succeeds { @was_set_from(old self, now) and @settles_in_time(start) }

  @head_for([Part.number("", value, direction)], [choices.read_value(value, @options)], now)
}

// The same, for a value in parts, which are paired with the last value's by name. A plain value is
// one number with the empty name.
pub fn Display.set_parts(edit self, parts: [Part], now: Duration) fails BadPart {
  claim if fails { identical(self, old self) } else { @parts() == parts }
  claim succeeds
    == (have_own_names(parts)
      and can_show_all(parts, @options)
      and lineup.keeps_order(old @strips, parts))
  claim identical(@options, old @options)

  // Nothing jumps.
  spec start = max(now, old @changed_at else now)
  claim if (old self).frame(start) returns before and @frame(start) returns after {
    identical(after, before)
  }

  claim if succeeds { @was_set_from(old self, now) and @settles_in_time(start) }

  readings = read_parts(parts, @options)
  lineup.check_order(@strips, parts)
  @head_for(parts, readings, now)
}

fn Display.head_for(edit self, parts: [Part], readings: [Reading], now: Duration) {
  proved require have_own_names(parts), are_fit_for(readings, parts, @options)
  proved require every at, part in parts {
    if read_part(part, @options) returns reading { identical(readings[at], reading) }
  }

  proved require lineup.keeps_order(@strips, parts)

  spec begins = max(now, old @changed_at else now)

  claim @parts() == parts and identical(@options, old @options)
  claim @was_set_from(old self, now) and @settles_in_time(begins)
  claim if (old self).frame(begins) returns before and @frame(begins) returns after {
    identical(after, before)
  }

  start = max(now, @changed_at else now)
  strips = replace(edit @strips, [])
  @strips = lineup.redirect(strips, parts, readings, start, edit @next_id, @options)
  @value = joined_text(parts)
  @changed_at = start
  prove every later: Duration {
    every strip in @strips {
      if @options.settles_in(later - start) { strip.is_settled(later) }
    }
  } by {
    settle_in_time(strip.slots, @options, start, later)
  }
}

// What to draw at this time.
pub fn Display.frame(self, now: Duration) -> Frame {
  spec cells = @strips.flat_map(strip => strip.cells())

  claim if @is_settled(now) { result.reads(@value) }
  claim if @is_settled(now) {
    result.columns.size == cells.size and every at, cell in cells {
      column = result.columns[at]
      layout.reads(column, cell.symbol.character())
        and @strips.any(strip => strip.settles_on(column.id, cell))
    }
  }

  claim every right in 0..result.columns.size {
    every left in 0..right { result.columns[left].id != result.columns[right].id }
  }

  // It draws each slot that can be seen, under its part's name, and nothing else.
  claim every column in result.columns {
    @strips.any(strip => strip.slots.any(slot => strip.draws(slot, column, now)))
  }

  claim every strip in @strips {
    every slot in strip.slots {
      slot.pose(now) is none or result.columns.any(column => strip.draws(slot, column, now))
    }
  }

  frame = layout.lay_out(poses_of(@strips, now), @options.widths)
  proof runs.poses_are_of_slots(@strips, now)
  proof runs.poses_have_their_own_ids(@strips, now)
  proof if @is_settled(now) {
    runs.settled_poses_follow_cells(@strips, now)
    runs.cells_spell_texts(@strips)
    layout.columns_spell_cells(frame.columns, cells)
  }

  frame
}

// Once this is true, every frame is the same until the next value, so you can stop redrawing.
pub fn Display.is_settled(self, now: Duration) -> Bool {
  @strips.all(strip => strip.is_settled(now))
}
