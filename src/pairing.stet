// Decides which column shows each character of a new value.
part proofs/pairing

import ./options { Options }
import ./reading { Cell, Place, are_in_order }
import ./slot { Change, Slot, stand_in_order }

type Pair = stays(Slot, Cell) | arrives(Cell) | leaves(Slot)

spec fn Pair.is_sound(self) -> Bool {
  if self is :stays(slot, cell) { slot.fits(cell) } else { true }
}

spec fn Pair.cell(self) -> Cell? {
  match self {
    :stays(_, cell) | :arrives(cell) => cell
    :leaves(_) => none
  }
}

spec fn Pair.slot(self) -> Slot? {
  match self {
    :stays(slot, _) | :leaves(slot) => slot
    :arrives(_) => none
  }
}

// Sends the slots toward a new value. A slot that arrives gets `first_id` plus its position.
pub fn redirect(
  slots: [Slot],
  cells: [Cell],
  first_id: Int,
  change: Change,
  options: Options,
) -> List<Slot> {
  proved require stand_in_order(slots), are_in_order(cells)
  proved require slots.all(slot => slot.id < first_id and slot.is_on_time(options, change.start))
  proved require cells.all(cell => options.accepts(cell.symbol)), change.suits(options)

  claim result.filter_map(slot => slot.cell()) == cells
  claim identical(
    result.filter_map(slot => slot.pose(change.start)),
    slots.filter_map(slot => slot.pose(change.start)),
  )

  claim result.all(slot => slot.is_on_time(options, change.start))
  claim stand_in_order(result) and result.all(slot => slot.id < first_id + result.size)

  // A digit takes over the column of the one that was in its place.
  claim every earlier in slots {
    every cell in cells {
      if earlier.cell() is some(its) and its.is_counterpart_of(cell) {
        result.any(slot => slot.id == earlier.id and slot.cell() == cell)
      }
    }
  }

  claim every slot in result {
    (slot.id >= first_id and slot.arrives_with(change))
      or slots.any(earlier => slot.follows(earlier, change))
  }

  proof gone_slots_have_no_pose(slots, change.start)
  proof dropping_keeps_order(slots, change.start)
  var redirected = List<Slot>()
  pairs = pair_up(slots.filter(slot => not slot.is_gone(change.start)), cells)
  redirected.reserve(pairs.size)
  prove every pair in pairs {
    if pair.slot() is some(slot) {
      slot.id < first_id and slot.is_on_time(options, change.start)
    }
  }

  prove every pair in pairs {
    if pair.cell() is some(cell) { options.accepts(cell.symbol) }
  }

  for at, pair in pairs {
    invariant identical(
      redirected.filter_map(slot => slot.pose(change.start)),
      pairs[..at].filter_map(done => done.slot()).filter_map(slot => slot.pose(change.start)),
    )
    invariant redirected.size == at and every index in 0..at {
      pairs[index].leads_to(redirected[index], first_id + index, change, options)
    }

    redirected.push(pair.outcome(first_id + at, change, options))
  }

  proof outcomes_stand_in_order(pairs, redirected, first_id, change, options)
  proof digits_keep_columns(slots, cells, pairs, redirected, first_id, change, options)
  proof outcomes_follow_slots(slots, pairs, redirected, first_id, change, options)
  redirected
}

fn Pair.outcome(self, new_id: Int, change: Change, options: Options) -> Slot {
  proved require @is_sound(), change.suits(options)
  proved require if @slot() is some(slot) { slot.is_on_time(options, change.start) }
  proved require if @cell() is some(cell) { options.accepts(cell.symbol) }

  claim @leads_to(result, new_id, change, options)
  claim result.cell() == @cell()
  claim identical(
    result.pose(change.start),
    if @slot() is some(slot) { slot.pose(change.start) } else { none },
  )

  match self {
    :stays(slot, cell) => slot.showing(cell, change, options)
    :arrives(cell) => Slot.hidden(new_id, cell, options).showing(cell, change, options)
    :leaves(slot) => slot.leaving(change)
  }
}

// Merges the slots and the cells, and keeps the order of both. Characters that share a place, as a
// sign and a currency do, each take the next slot there that can show them.
fn pair_up(slots: [Slot], cells: [Cell]) -> List<Pair> {
  proved require stand_in_order(slots), are_in_order(cells)

  claim result.filter_map(pair => pair.cell()) == cells
  claim every pair in result { pair.is_sound() }
  claim identical(result.filter_map(pair => pair.slot()), slots)
  claim are_well_paired(result, cells)

  var pairs = List<Pair>(), next = 0
  pairs.reserve(cells.size)
  for at, cell in cells {
    // Whatever is still to be paired belongs to the right of the pairs so far.
    invariant 0 <= next <= slots.size and is_merged_up_to(pairs, slots, next, cells, at)
    invariant identical(pairs.filter_map(pair => pair.slot()), slots[..next])

    // The prover can find this and the like below, but slowly, and each importer would have to.
    invariant pairs.filter_map(pair => pair.cell()) == cells[..at]

    stop = next + count_passed_over(slots[next..], cell, cells[at + 1..])
    spec first = next
    spec before = pairs
    while next < stop {
      invariant first <= next <= stop and identical(pairs, before + all_leaving(slots[first..next]))
      invariant identical(pairs.filter_map(pair => pair.slot()), slots[..next])
      invariant pairs.filter_map(pair => pair.cell()) == cells[..at]

      pairs.push(:leaves(slots[next]))
      next += 1
    }

    if next < slots.size and slots[next].fits(cell) {
      proof cell_stays(before, slots, first, stop, cells, at)
      pairs.push(:stays(slots[next], cell))
      next += 1
    } else {
      proof cell_arrives(before, slots, first, stop, cells, at)
      pairs.push(:arrives(cell))
    }
  }

  spec merged = pairs
  for at, slot in slots[next..] {
    invariant identical(pairs, merged + all_leaving(slots[next..next + at]))
    invariant pairs.filter_map(pair => pair.cell()) == cells

    pairs.push(:leaves(slot))
  }

  pairs
}

// How many slots stand to the left of the one that fits this cell, or of where a new one would go.
// `later` is the cells that come after it.
fn count_passed_over(slots: [Slot], cell: Cell, later: [Cell]) -> Size {
  proved require stand_in_order(slots)

  claim result <= slots.size
  claim every at in 0..result { is_passed_over(slots[at], cell) }
  claim (result < slots.size and slots[result].fits(cell)) or every at, slot in slots {
    not (slot.fits(cell) and cell.place is :digit(_))
      and slot.place.is_left_of(cell.place) == (at < result)
  }

  var to_the_left: Size = 0
  for at, slot in slots {
    invariant to_the_left <= at and every index in 0..at {
      is_passed_over(slots[index], cell)
        and slots[index].place.is_left_of(cell.place) == (index < to_the_left)
    }

    if slot.fits(cell) {
      if cell.place is :digit(_) { return at }

      // The first blank of "- R$ 5" mustn't take the blank of "R$ 5", which would push out the R$.
      passed = slots[to_the_left..at].find_last_where(each => not each.is_leaving()) else return at
      is_inserted = can_all_stay(slots[to_the_left + passed..], later, cell.place)
      return if is_inserted { to_the_left } else { at }
    }

    if cell.place.is_left_of(slot.place) { break }
    if slot.place != cell.place { to_the_left = at + 1 }
  }

  to_the_left
}

// Whether this place's cells have room, in order, for each of its slots that isn't leaving.
fn can_all_stay(slots: [Slot], cells: [Cell], place: Place) -> Bool {
  var rest = cells[..cells.find_where(cell => cell.place != place) else cells.size]
  for slot in slots {
    if slot.place != place { break }
    if slot.is_leaving() { continue }
    at = rest.find_where(cell => slot.fits(cell)) else return false
    rest = rest[at + 1..]
  }

  true
}
