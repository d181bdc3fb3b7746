part of pairing

spec fn is_passed_over(slot: Slot, cell: Cell) -> Bool {
  not slot.fits(cell) and not cell.place.is_left_of(slot.place)
}

spec fn Pair.place(self) -> Place {
  match self {
    :stays(slot, _) | :leaves(slot) => slot.place
    :arrives(cell) => cell.place
  }
}

// A new column only shares a place with an old one that couldn't have shown its cell.
spec fn Pair.may_precede(self, other: Pair) -> Bool {
  if @slot() is some(slot) and other.slot() is some(its_slot) { return slot.may_precede(its_slot) }
  @place().may_precede(other.place())
    or (self is :arrives(cell)
      and other.slot() is some(slot)
      and slot.place == cell.place
      and not slot.fits(cell))
}

spec fn is_wanted(slot: Slot, cell: Cell) -> Bool {
  slot.fits(cell) and cell.place is :digit(_) and cell.symbol is :digit(_, _)
}

// The pairs are in order, and no slot leaves if it could have shown a digit.
spec fn are_well_paired(pairs: [Pair], cells: [Cell]) -> Bool {
  (every right in 0..pairs.size {
    every left in 0..right { pairs[left].may_precede(pairs[right]) }
  })
    and every pair in pairs {
      every cell in cells {
        if pair is :leaves(slot) { not is_wanted(slot, cell) }
      }
    }
}

// The pairs so far can be followed by the slots from `next` on and the cells from `at` on.
spec fn is_merged_up_to(pairs: [Pair], slots: [Slot], next: Int, cells: [Cell], at: Int) -> Bool {
  require 0 <= next <= slots.size, 0 <= at <= cells.size

  are_well_paired(pairs, cells)
    and (every pair in pairs {
      every later in next..slots.size { pair.may_precede(:leaves(slots[later])) }
    })
    and (every pair in pairs {
      every later in at..cells.size { pair.place().may_precede(cells[later].place) }
    })
    and every done in 0..at {
      every later in next..slots.size { not is_wanted(slots[later], cells[done]) }
    }
}

spec fn all_leaving(slots: [Slot]) -> [Pair] { slots.map(slot => Pair.leaves(slot)) }

proof fn cell_stays(pairs: [Pair], slots: [Slot], next: Int, stop: Int, cells: [Cell], at: Int) {
  require 0 <= next <= stop < slots.size, 0 <= at < cells.size
  require stand_in_order(slots), are_in_order(cells), is_merged_up_to(pairs, slots, next, cells, at)
  require slots[stop].fits(cells[at]),
    every index in next..stop { is_passed_over(slots[index], cells[at]) }

  claim is_merged_up_to(
    pairs + all_leaving(slots[next..stop]) + [Pair.stays(slots[stop], cells[at])],
    slots,
    stop + 1,
    cells,
    at + 1,
  )
}

proof fn cell_arrives(pairs: [Pair], slots: [Slot], next: Int, stop: Int, cells: [Cell], at: Int) {
  require 0 <= next <= stop <= slots.size, 0 <= at < cells.size
  require stand_in_order(slots), are_in_order(cells), is_merged_up_to(pairs, slots, next, cells, at)
  require every index in next..slots.size {
    not (slots[index].fits(cells[at]) and cells[at].place is :digit(_))
      and slots[index].place.is_left_of(cells[at].place) == (index < stop)
  }

  claim is_merged_up_to(
    pairs + all_leaving(slots[next..stop]) + [Pair.arrives(cells[at])],
    slots,
    stop,
    cells,
    at + 1,
  )
}

// What `outcome` makes of a pair.
spec fn Pair.leads_to(self, slot: Slot, new_id: Int, change: Change, options: Options) -> Bool {
  slot.place == @place()
    and slot.cell() == @cell()
    and slot.is_on_time(options, change.start)
    and match self {
      :stays(earlier, _) | :leaves(earlier) => slot.follows(earlier, change)
      :arrives(cell) =>
        slot.id == new_id and slot.face.can_show(cell.symbol) and slot.arrives_with(change)
    }
}

spec fn lead_to(
  pairs: [Pair],
  slots: [Slot],
  first_id: Int,
  change: Change,
  options: Options,
) -> Bool {
  slots.size == pairs.size
    and every at, pair in pairs { pair.leads_to(slots[at], first_id + at, change, options) }
}

proof fn outcomes_stand_in_order(
  pairs: [Pair],
  outcomes: [Slot],
  first_id: Int,
  change: Change,
  options: Options,
) {
  require lead_to(pairs, outcomes, first_id, change, options)
  require every right in 0..pairs.size {
    every left in 0..right { pairs[left].may_precede(pairs[right]) }
  }

  require every pair in pairs {
    if pair.slot() is some(slot) {
      slot.id < first_id and slot.is_on_time(options, change.start)
    }
  }

  claim stand_in_order(outcomes) and outcomes.all(slot => slot.id < first_id + outcomes.size)
}

proof fn digits_keep_columns(
  slots: [Slot],
  cells: [Cell],
  pairs: [Pair],
  outcomes: [Slot],
  first_id: Int,
  change: Change,
  options: Options,
) {
  require lead_to(pairs, outcomes, first_id, change, options),
    are_well_paired(pairs, cells),
    are_in_order(cells)
  require identical(
    pairs.filter_map(pair => pair.slot()),
    slots.filter(slot => not slot.is_gone(change.start)),
  )
  require pairs.filter_map(pair => pair.cell()) == cells, every pair in pairs { pair.is_sound() }
  require slots.all(slot => slot.is_on_time(options, change.start)),
    cells.all(cell => options.accepts(cell.symbol))

  claim every earlier in slots {
    every cell in cells {
      if earlier.cell() is some(its) and its.is_counterpart_of(cell) {
        outcomes.any(slot => slot.id == earlier.id and slot.cell() == cell)
      }
    }
  } by {
    // Without these steps, the search is so long that it fails in a program that imports this.
    prove is_wanted(earlier, cell) and not earlier.is_gone(change.start)
    wanted_slot_stays(slots, cells, pairs, earlier, cell, change.start)

    // The slot stays with that cell, so what its pair leads to is the column that's wanted.
    staying_slot_keeps_its_id(pairs, outcomes, first_id, change, options, earlier, cell)
  }
}

proof fn wanted_slot_stays(
  slots: [Slot],
  cells: [Cell],
  pairs: [Pair],
  earlier: Slot,
  cell: Cell,
  now: Duration,
) {
  require are_well_paired(pairs, cells),
    are_in_order(cells),
    every pair in pairs { pair.is_sound() }
  require identical(
    pairs.filter_map(pair => pair.slot()),
    slots.filter(slot => not slot.is_gone(now)),
  )
  require pairs.filter_map(pair => pair.cell()) == cells
  require slots.any(slot => identical(slot, earlier)), cells.has(cell)
  require is_wanted(earlier, cell), not earlier.is_gone(now)

  claim pairs.any(pair => identical(pair, Pair.stays(earlier, cell)))

  prove pairs.any(pair => identical(pair.slot(), some(earlier)))

  pair = pairs.first_where(each => identical(each.slot(), some(earlier))) else never
  :stays(_, its_cell) = pair else never
  prove cells.has(its_cell) and its_cell.place == cell.place
  prove its_cell == cell
}

proof fn staying_slot_keeps_its_id(
  pairs: [Pair],
  outcomes: [Slot],
  first_id: Int,
  change: Change,
  options: Options,
  earlier: Slot,
  cell: Cell,
) {
  require lead_to(pairs, outcomes, first_id, change, options)
  require pairs.any(pair => identical(pair, Pair.stays(earlier, cell)))

  claim outcomes.any(slot => slot.id == earlier.id and slot.cell() == cell)
}

proof fn outcomes_follow_slots(
  slots: [Slot],
  pairs: [Pair],
  outcomes: [Slot],
  first_id: Int,
  change: Change,
  options: Options,
) {
  require lead_to(pairs, outcomes, first_id, change, options)
  require identical(
    pairs.filter_map(pair => pair.slot()),
    slots.filter(slot => not slot.is_gone(change.start)),
  )

  claim every slot in outcomes {
    (slot.id >= first_id and slot.arrives_with(change))
      or slots.any(earlier => slot.follows(earlier, change))
  }
}

proof fn dropping_keeps_order(slots: [Slot], now: Duration) {
  require stand_in_order(slots)

  claim stand_in_order(slots.filter(slot => not slot.is_gone(now)))
}

proof fn gone_slots_have_no_pose(slots: [Slot], now: Duration) {
  claim identical(
    slots.filter(slot => not slot.is_gone(now)).filter_map(slot => slot.pose(now)),
    slots.filter_map(slot => slot.pose(now)),
  )

  if slots.size > 0 { gone_slots_have_no_pose(slots[..slots.size - 1], now) }
}
