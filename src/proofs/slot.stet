part of slot

proof fn settled_poses_follow_cells(slots: [Slot], now: Duration) {
  spec cells = slots.filter_map(slot => slot.cell())
  spec shown = slots.filter_map(slot => slot.pose(now))

  claim if slots.all(slot => slot.is_settled(now)) {
    shown.size == cells.size and every at, cell in cells {
      shown[at].rests_on(cell.symbol)
        and slots.any(slot => slot.id == shown[at].id and slot.cell() == cell)
    }
  }

  if slots.size > 0 { settled_poses_follow_cells(slots[..slots.size - 1], now) }
}

proof fn poses_have_their_own_ids(slots: [Slot], now: Duration) {
  spec shown = slots.filter_map(slot => slot.pose(now))

  claim every pose in shown { slots.any(slot => slot.id == pose.id) }
  claim if stand_in_order(slots) {
    every right in 0..shown.size {
      every left in 0..right { shown[left].id != shown[right].id }
    }
  }

  if slots.size > 0 { poses_have_their_own_ids(slots[..slots.size - 1], now) }
}
