// The run of columns that shows one part. The options, the clock and the ids are its display's.
part proofs/strip

import ./frame { Column, NamedPose }
import ./number as numbers { Number }
import ./options { Options }
import ./pairing
import ./parts { Part, is_fit_for }
import ./reading { Cell, Reading, are_digits_of, are_in_order }
import ./slot as columns { Change, Slot, stand_in_order }
import ./wheel { Direction }

// A part is `listed` if it's in the latest value. One that's `leaving` can be called back, but one
// that's `replaced` can't, since its name has arrived anew in another strip.
pub type Standing = listed | leaving | replaced

pub type Strip {
  pub readonly part: Part,
  pub readonly standing: Standing,
  pub readonly number: Number,
  pub readonly slots: List<Slot>,
}
  // The columns that aren't leaving spell its text, and hold the digits of its number.
  claim @slots.filter_map(slot => slot.cell()).flat_map(cell => cell.symbol.spelling())
    == @part.text
  claim @part.kind is :label or are_digits_of(@slots.filter_map(slot => slot.cell()), @number)
  claim stand_in_order(@slots)
  claim @standing is :listed or (@part.text == "" and @part.direction is none)

// The cells that its columns are headed for, apart from those that are leaving.
pub spec fn Strip.cells(self) -> [Cell] { @slots.filter_map(slot => slot.cell()) }

// Its part, if that's in the latest value.
pub spec fn Strip.listed_part(self) -> Part? {
  if @is_listed() { @part } else { none }
}

pub spec fn Strip.is_headed_for(self, reading: Reading) -> Bool {
  @cells() == reading.cells and @number == reading.number
}

pub spec fn Strip.has_ids_below(self, limit: Int) -> Bool { @slots.all(slot => slot.id < limit) }

pub spec fn Strip.shares_no_id_with(self, other: Strip) -> Bool {
  every slot in @slots {
    every its in other.slots { slot.id != its.id }
  }
}

pub spec fn have_own_ids(strips: [Strip]) -> Bool {
  every right in 0..strips.size {
    every left in 0..right { strips[left].shares_no_id_with(strips[right]) }
  }
}

pub spec fn list_each_name_once(strips: [Strip]) -> Bool {
  every right in 0..strips.size {
    every left in 0..right {
      if strips[left].is_listed() and strips[right].is_listed() {
        strips[left].part.name != strips[right].part.name
      }
    }
  }
}

// Whether the column with this id is headed for this cell of the latest value.
pub spec fn Strip.settles_on(self, id: Int, cell: Cell) -> Bool {
  @slots.any(slot => slot.id == id and slot.cell() == cell)
}

// Whether it has the mode and the pace of these options, and set off no later than `latest`.
pub spec fn Strip.is_on_time(self, options: Options, latest: Duration) -> Bool {
  @slots.all(slot => slot.is_on_time(options, latest))
}

// What `set` makes of an earlier strip. proved.stet says what that means for the frames.
pub spec fn Strip.was_set_from(
  self,
  earlier: Strip,
  start: Duration,
  chosen: Direction?,
  options: Options,
) -> Bool {
  change = earlier.change_to(@number, start, chosen, options)
  every slot in @slots {
    (earlier.slots.all(its => its.id < slot.id) and slot.arrives_with(change))
      or earlier.slots.any(its => slot.follows(its, change))
  }
}

// Whether each place has kept its column, and each column has kept its place.
pub spec fn Strip.keeps_places_of(self, earlier: Strip) -> Bool {
  every id: Int, its: Cell, other_id: Int, cell: Cell {
    if earlier.settles_on(id, its) and @settles_on(other_id, cell) {
      (if its.is_counterpart_of(cell) { other_id == id })
        and if other_id == id { cell.place == its.place }
    }
  }
}

// Whether the same part has been set by the rules, with its own direction, and any new column has
// an id from `first_id` on. No other part comes into it.
pub spec fn Strip.continues(
  self,
  earlier: Strip,
  start: Duration,
  first_id: Int,
  options: Options,
) -> Bool {
  @part.is_paired_with(earlier.part)
    and @keeps_places_of(earlier)
    and @was_set_from(earlier, start, @part.direction, options)
    and every slot in @slots {
      slot.id >= first_id or earlier.slots.any(its => its.id == slot.id)
    }
}

// Its columns get the ids from `first_id` on.
pub fn Strip.settled(part: Part, reading: Reading, first_id: Int, options: Options) -> Strip {
  proved require is_fit_for(reading, part, options)

  claim result.listed_part() == part and result.is_headed_for(reading)
  claim result.slots.all(slot => first_id <= slot.id < first_id + reading.cells.size)
  claim every now: Duration { result.is_settled(now) and result.is_on_time(options, now) }

  Reading { cells, number } = reading
  slots = List.filled_by(cells.size, at => Slot.settled(first_id + at, cells[at], options))
  prove slots.filter_map(slot => slot.cell()) == cells
  Strip { part, standing: :listed, number, slots }
}

// A strip for a part that's about to arrive.
pub fn Strip.empty(part: Part) -> Strip {
  Strip { part: part.emptied(), standing: :leaving, number: Number.empty(), slots: [] }
}

// A column that arrives gets `first_id` plus its position.
pub fn Strip.set(
  edit self,
  part: Part,
  reading: Reading,
  standing: Standing,
  start: Duration,
  first_id: Int,
  options: Options,
) {
  proved require is_fit_for(reading, part, options), part.is_paired_with(@part)
  proved require standing is :listed or (part.text == "" and part.direction is none)
  proved require @is_on_time(options, start), @has_ids_below(first_id)

  claim @part == part and @standing == standing and @is_headed_for(reading)
  claim @continues(old self, start, first_id, options)
  claim identical(@poses(start), (old self).poses(start))
  claim @is_on_time(options, start) and @has_ids_below(first_id + @slots.size)

  change = @change_to(reading.number, start, part.direction, options)
  slots = pairing.redirect(@slots, reading.cells, first_id, change, options)
  self = Strip { part, standing, number: reading.number, slots }
  proof places_keep_columns(old self, self, reading.cells, change, first_id)
}

pub fn Strip.change_to(
  self,
  number: Number,
  start: Duration,
  chosen: Direction?,
  options: Options,
) -> Change {
  direction = chosen else numbers.direction(@number, number)
  highest_lap = if options.mode is :full_carry {
    numbers.highest_lap(@number, number, direction)
  } else {
    none
  }

  has_clocks = options.mode is :roll
  Change { start, direction, highest_lap, has_clocks }
}

pub fn Strip.is_settled(self, now: Duration) -> Bool { @slots.all(slot => slot.is_settled(now)) }

pub fn Strip.is_listed(self) -> Bool { @standing is :listed }

pub spec fn Strip.is_listed_as(self, name: Str) -> Bool { @is_listed() and @part.name == name }

// Whether it has nothing left to show, and so is no different from an empty one.
pub fn Strip.is_gone(self, now: Duration) -> Bool { @slots.all(slot => slot.is_gone(now)) }

pub spec fn Strip.poses(self, now: Duration) -> [NamedPose] {
  columns.poses(@slots, now).map(pose => NamedPose { part: @part.name, pose })
}

// This fills one list, since a list for each strip would slow every frame by a third.
pub fn poses_of(strips: [Strip], now: Duration) -> List<NamedPose> {
  claim identical(result, strips.flat_map(strip => strip.poses(now)))

  var named = List<NamedPose>()
  named.reserve(strips.sum(strip => strip.slots.size))
  for strip in strips {
    spec before = named
    for index, slot in strip.slots {
      invariant identical(
        named,
        before + strip.slots[..index]
          .filter_map(done => done.pose(now))
          .map(pose => NamedPose { part: strip.part.name, pose }),
      )

      if slot.pose(now) is some(pose) { named.push(NamedPose { part: strip.part.name, pose }) }
    }
  }

  named
}

pub spec fn Strip.draws(self, slot: Slot, column: Column, now: Duration) -> Bool {
  slot.is_drawn_as(column, now) and column.part == @part.name
}
