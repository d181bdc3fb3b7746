// Decides which column shows each character of a new value.
import ./options { Options }
import ./reading { Cell }
import ./slot { Change, Slot }

type Pair = stays(Slot, Cell) | arrives(Cell) | leaves(Slot)

// Sends the slots toward a new value. A slot that arrives gets `first_id` plus its position.
pub fn redirect(
  slots: [Slot],
  cells: [Cell],
  first_id: Int,
  change: Change,
  options: Options,
) -> List<Slot> {
  var redirected = List<Slot>()
  pairs = pair_up(slots.filter(slot => not slot.is_gone(change.start)), cells)
  for at, pair in pairs {
    redirected.push(pair.outcome(first_id + at, change, options))
  }

  redirected
}

fn Pair.outcome(self, new_id: Int, change: Change, options: Options) -> Slot {
  match self {
    :stays(slot, cell) => slot.showing(cell.symbol, change, options)
    :arrives(cell) => Slot.hidden(new_id, cell, options).showing(cell.symbol, change, options)
    :leaves(slot) => slot.leaving(change)
  }
}

// Merges the slots and the cells, and keeps the order of both. Characters that share a place, as a
// sign and a currency do, each take the next slot there that can show them.
fn pair_up(slots: [Slot], cells: [Cell]) -> List<Pair> {
  var pairs = List<Pair>(), next = 0
  for cell in cells {
    stop = next + count_passed_over(slots[next..], cell)
    while next < stop {
      pairs.push(:leaves(slots[next]))
      next += 1
    }

    if next < slots.size and slots[next].fits(cell) {
      pairs.push(:stays(slots[next], cell))
      next += 1
    } else {
      pairs.push(:arrives(cell))
    }
  }

  for slot in slots[next..] { pairs.push(:leaves(slot)) }
  pairs
}

// How many slots stand to the left of the one that fits this cell, or of where a new one would go.
fn count_passed_over(slots: [Slot], cell: Cell) -> Size {
  claim result <= slots.size

  var to_the_left: Size = 0
  for at, slot in slots {
    if slot.fits(cell) { return at }
    if cell.place.is_left_of(slot.place) { break }
    if slot.place != cell.place { to_the_left = at + 1 }
  }

  to_the_left
}
