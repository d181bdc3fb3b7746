// Decides which column shows each character of a new value.
import ./options { Options }
import ./reading { Cell }
import ./slot { Change, Slot }

type Pair = stays(Slot, Cell) | arrives(Cell) | leaves(Slot)

spec fn Pair.is_sound(self) -> Bool {
  if self is :stays(slot, cell) { slot.fits(cell) } else { true }
}

spec fn Pair.cell(self) -> Cell? {
  match self {
    :stays(_, cell) | :arrives(cell) => cell
    :leaves(_) => none
  }
}

spec fn Pair.slot(self) -> Slot? {
  match self {
    :stays(slot, _) | :leaves(slot) => slot
    :arrives(_) => none
  }
}

// Sends the slots toward a new value. A slot that arrives gets `first_id` plus its position.
pub fn redirect(
  slots: [Slot],
  cells: [Cell],
  first_id: Int,
  change: Change,
  options: Options,
) -> List<Slot> {
  claim result.filter_map(slot => slot.cell()) == cells
  claim identical(
    result.filter_map(slot => slot.pose(change.start)),
    slots.filter_map(slot => slot.pose(change.start)),
  )

  claim if slots.all(slot => slot.is_on_time(options, change.start)) {
    result.all(slot => slot.is_on_time(options, change.start))
  }

  proof gone_slots_have_no_pose(slots, change.start)
  var redirected = List<Slot>()
  pairs = pair_up(slots.filter(slot => not slot.is_gone(change.start)), cells)
  for at, pair in pairs {
    invariant identical(
      redirected.filter_map(slot => slot.pose(change.start)),
      pairs[..at].filter_map(done => done.slot()).filter_map(slot => slot.pose(change.start)),
    )

    redirected.push(pair.outcome(first_id + at, change, options))
  }

  redirected
}

fn Pair.outcome(self, new_id: Int, change: Change, options: Options) -> Slot {
  proved require @is_sound()

  claim result.cell() == @cell()
  claim identical(
    result.pose(change.start),
    if @slot() is some(slot) { slot.pose(change.start) } else { none },
  )

  match self {
    :stays(slot, cell) => slot.showing(cell.symbol, change, options)
    :arrives(cell) => Slot.hidden(new_id, cell, options).showing(cell.symbol, change, options)
    :leaves(slot) => slot.leaving(change)
  }
}

// Merges the slots and the cells, and keeps the order of both. Characters that share a place, as a
// sign and a currency do, each take the next slot there that can show them.
fn pair_up(slots: [Slot], cells: [Cell]) -> List<Pair> {
  claim result.filter_map(pair => pair.cell()) == cells
  claim every pair in result { pair.is_sound() }
  claim identical(result.filter_map(pair => pair.slot()), slots)

  var pairs = List<Pair>(), next = 0
  for cell in cells {
    stop = next + count_passed_over(slots[next..], cell)
    while next < stop {
      pairs.push(:leaves(slots[next]))
      next += 1
    }

    if next < slots.size and slots[next].fits(cell) {
      pairs.push(:stays(slots[next], cell))
      next += 1
    } else {
      pairs.push(:arrives(cell))
    }
  }

  for slot in slots[next..] { pairs.push(:leaves(slot)) }
  pairs
}

// How many slots stand to the left of the one that fits this cell, or of where a new one would go.
fn count_passed_over(slots: [Slot], cell: Cell) -> Size {
  claim result <= slots.size

  var to_the_left: Size = 0
  for at, slot in slots {
    if slot.fits(cell) { return at }
    if cell.place.is_left_of(slot.place) { break }
    if slot.place != cell.place { to_the_left = at + 1 }
  }

  to_the_left
}

proof fn gone_slots_have_no_pose(slots: [Slot], now: Duration) {
  claim identical(
    slots.filter(slot => not slot.is_gone(now)).filter_map(slot => slot.pose(now)),
    slots.filter_map(slot => slot.pose(now)),
  )

  if slots.size > 0 { gone_slots_have_no_pose(slots[..slots.size - 1], now) }
}
