part of strip

proof fn places_keep_columns(
  before: Strip,
  after: Strip,
  cells: [Cell],
  change: Change,
  first_id: Int,
) {
  require after.cells() == cells, are_in_order(cells), before.has_ids_below(first_id)
  require every slot in after.slots {
    slot.id >= first_id or before.slots.any(earlier => slot.follows(earlier, change))
  }

  require every earlier in before.slots {
    every cell in cells {
      if earlier.cell() is some(its) and its.is_counterpart_of(cell) {
        after.slots.any(slot => slot.id == earlier.id and slot.cell() == cell)
      }
    }
  }

  claim after.keeps_places_of(before)

  prove every one in after.slots {
    every other in after.slots {
      if one.cell() is some(cell) and cell.place is :digit(_) and other.cell() == cell {
        one.id == other.id
      }
    }
  } by {
    digit_has_one_slot(after.slots)
  }
}

proof fn digit_has_one_slot(slots: [Slot]) {
  require are_in_order(slots.filter_map(slot => slot.cell()))

  claim every right in 0..slots.size {
    every left in 0..right {
      if slots[left].cell() is some(cell) and cell.place is :digit(_) {
        slots[right].cell() != cell
      }
    }
  }

  if slots.size > 0 { digit_has_one_slot(slots[..slots.size - 1]) }
}

pub proof fn settled_poses_follow_cells(strips: [Strip], now: Duration) {
  require strips.all(strip => strip.is_settled(now))

  spec cells = strips.flat_map(strip => strip.cells())
  spec shown = strips.flat_map(strip => strip.poses(now))

  claim shown.size == cells.size and every at, cell in cells {
    shown[at].pose.rests_on(cell.symbol)
      and strips.any(strip => strip.settles_on(shown[at].pose.id, cell))
  }

  if strips.size > 0 { settled_poses_follow_cells(strips[..strips.size - 1], now) }
}

pub proof fn cells_spell_texts(strips: [Strip]) {
  claim strips.flat_map(strip => strip.cells()).flat_map(cell => cell.symbol.spelling())
    == strips.filter_map(strip => strip.listed_part()).flat_map(part => part.text.bytes)

  if strips.size > 0 { cells_spell_texts(strips[..strips.size - 1]) }
}

pub proof fn poses_are_of_slots(strips: [Strip], now: Duration) {
  spec shown = strips.flat_map(strip => strip.poses(now))

  claim every named in shown {
    strips.any(
      strip => named.part == strip.part.name
        and strip.slots.any(slot => identical(slot.pose(now), some(named.pose)))
    )
  }

  claim every strip in strips {
    every slot in strip.slots {
      if slot.pose(now) is some(pose) {
        shown.any(named => named.part == strip.part.name and identical(named.pose, pose))
      }
    }
  }

  last = strips.last() else return
  poses_are_of_slots(strips[..strips.size - 1], now)
  every_pose_is_named(last, now)

  // The poses are those of the earlier strips, and then the last one's.
  prove identical(
    shown,
    strips[..strips.size - 1].flat_map(strip => strip.poses(now)) + last.poses(now),
  )
}

proof fn every_pose_is_named(strip: Strip, now: Duration) {
  claim every slot in strip.slots {
    if slot.pose(now) is some(pose) {
      strip.poses(now).any(named => named.part == strip.part.name and identical(named.pose, pose))
    }
  }
}

pub proof fn poses_have_their_own_ids(strips: [Strip], now: Duration) {
  require have_own_ids(strips)

  spec shown = strips.flat_map(strip => strip.poses(now))

  claim every named in shown {
    strips.any(strip => strip.slots.any(slot => slot.id == named.pose.id))
  }

  claim every right in 0..shown.size {
    every left in 0..right { shown[left].pose.id != shown[right].pose.id }
  }

  if strips.size > 0 { poses_have_their_own_ids(strips[..strips.size - 1], now) }
}

pub proof fn gone_strip_has_no_poses(strip: Strip, now: Duration) {
  require strip.is_gone(now)

  claim strip.poses(now).size == 0
}
