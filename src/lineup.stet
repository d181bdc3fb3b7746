// Decides which strip shows each part of a new list, as pairing.stet does for a part's characters.
part proofs/lineup

import ./options { Options }
import ./parts as lists { BadPart, Part, are_fit_for, have_own_names, positions_in }
import ./reading { Reading }
import ./strip { Standing, Strip, gone_strip_has_no_poses, have_own_ids, list_each_name_once }

// What becomes of a strip. `shows` holds its part's position in the new list.
type Role = shows(Size) | leaves | is_replaced | is_forgotten

data Move { strip: Strip, role: Role }

// Whether the names that the list shares with the latest value are in the same order in both.
pub spec fn keeps_order(strips: [Strip], parts: [Part]) -> Bool {
  every right in 0..strips.size {
    every left in 0..right {
      every first, one in parts {
        every second, other in parts {
          if strips[left].is_listed_as(one.name) and strips[right].is_listed_as(other.name) {
            first <= second
          }
        }
      }
    }
  }
}

pub fn check_order(strips: [Strip], parts: [Part]) fails BadPart {
  proved require list_each_name_once(strips), have_own_names(parts)

  claim succeeds == keeps_order(strips, parts)

  positions = positions_in(parts)
  var last = 0
  for at, strip in strips {
    invariant every done in 0..at {
      every position, part in parts {
        if strips[done].is_listed_as(part.name) { position <= last }
      }
    }

    invariant last == 0
      or (0 < last < parts.size
        and any done in 0..at { strips[done].is_listed_as(parts[last].name) })

    if not strip.is_listed() { continue }
    position = positions.get(strip.part.name) else continue
    if position < last { fail BadPart { name: strip.part.name, fault: :reordered } }
    last = position
  }
}

// Whether each strip has been set from one earlier strip of its part, or else from an empty one.
// A part that has columns, and is in both lists as the same kind, has kept its own.
pub spec fn were_set_from(
  strips: [Strip],
  earlier: [Strip],
  start: Duration,
  first_id: Int,
  options: Options,
) -> Bool {
  (every strip in strips {
    strip.continues(Strip.empty(strip.part), start, first_id, options)
      or earlier.any(its => strip.continues(its, start, first_id, options))
  })
    and every strip in strips {
      every its in earlier {
        if strip.is_listed()
            and its.is_listed()
            and strip.part.is_paired_with(its.part)
            and not its.is_gone(start) {
          strip.continues(its, start, first_id, options)
        }
      }
    }
}

// Sends the strips toward a new list of parts, which comes with a reading of each.
pub fn redirect(
  take strips: List<Strip>,
  parts: [Part],
  readings: [Reading],
  start: Duration,
  edit next_id: Int,
  options: Options,
) -> List<Strip> {
  proved require have_own_names(parts), are_fit_for(readings, parts, options)
  proved require list_each_name_once(strips), keeps_order(strips, parts), have_own_ids(strips)
  proved require strips.all(
    strip => strip.has_ids_below(next_id) and strip.is_on_time(options, start)
  )

  claim result.filter_map(strip => strip.listed_part()) == parts and list_each_name_once(result)
  claim every strip in result {
    not strip.is_listed()
      or any at, part in parts { strip.part == part and strip.is_headed_for(readings[at]) }
  }

  claim identical(
    result.flat_map(strip => strip.poses(start)),
    (old strips).flat_map(strip => strip.poses(start)),
  )

  claim were_set_from(result, old strips, start, old next_id, options)
  claim next_id >= old next_id and have_own_ids(result)
  claim result.all(strip => strip.has_ids_below(next_id) and strip.is_on_time(options, start))

  spec earlier = strips
  spec first_id = next_id
  roles = choose_roles(strips, parts, start)
  moves = line_up(strips, roles, parts)
  spec planned = moves
  proof moves_keep_poses(planned, earlier, roles, start)
  redirected = carry_out(moves, parts, readings, start, edit next_id, options)
  proof outcomes_follow_moves(planned, redirected, parts, readings, start, first_id, options)
  proof outcomes_follow_strips(
    earlier, roles, planned, redirected, parts, readings, start, first_id, options,
  )
  redirected
}

fn carry_out(
  take moves: List<Move>,
  parts: [Part],
  readings: [Reading],
  start: Duration,
  edit next_id: Int,
  options: Options,
) -> List<Strip> {
  proved require are_fit_for(readings, parts, options), are_in_line(moves, parts)
  proved require moves.all(
    move => move.strip.has_ids_below(next_id) and move.strip.is_on_time(options, start)
  )

  spec first_id = old next_id

  claim lead_to(old moves, result, parts, readings, start, first_id, options)
  claim next_id >= first_id
    and have_own_ids(result)
    and result.all(strip => strip.has_ids_below(next_id))

  var strips = List<Strip>()
  for at, move in take moves {
    invariant strips.size == at and every done in 0..at {
      (old moves)[done].leads_to(strips[done], parts, readings, start, first_id, options)
    }

    invariant next_id >= first_id
      and have_own_ids(strips)
      and strips.all(strip => strip.has_ids_below(next_id))
    invariant every done in 0..at {
      every later in at..(old moves).size {
        strips[done].shares_no_id_with((old moves)[later].strip)
      }
    }

    strip = move.outcome(parts, readings, start, next_id, options)
    next_id += strip.slots.size
    strips.push(strip)
  }

  strips
}

fn Move.outcome(
  take self,
  parts: [Part],
  readings: [Reading],
  start: Duration,
  first_id: Int,
  options: Options,
) -> Strip {
  proved require are_fit_for(readings, parts, options), @role.suits(@strip, parts)
  proved require @strip.has_ids_below(first_id), @strip.is_on_time(options, start)

  claim (old self).leads_to(result, parts, readings, start, first_id, options)
  claim result.has_ids_below(first_id + result.slots.size)

  var strip = take @strip
  if @role is :shows(at) {
    strip.set(parts[at], readings[at], :listed, start, first_id, options)
  } else {
    standing: Standing = if @role is :leaves { :leaving } else { :replaced }
    strip.set(strip.part.emptied(), Reading.empty(), standing, start, first_id, options)
  }

  strip
}

// Columns can't pass each other, so a strip is only called back if it can stay where it stands.
fn choose_roles(strips: [Strip], parts: [Part], now: Duration) -> List<Role> {
  proved require have_own_names(parts), list_each_name_once(strips), keeps_order(strips, parts)

  claim are_well_chosen(result, strips, parts, now) and have_rising_positions(result)

  positions = positions_in(parts)
  var roles = strips.map(strip => role_by_name(strip, parts, positions, now))

  // It has to come before the listed strips on its right.
  var limit = parts.size
  for at in reverse 0..strips.size {
    invariant are_well_chosen(roles, strips, parts, now)
    invariant every right in at..strips.size {
      if strips[right].is_listed() and roles[right] is :shows(its) {
        limit <= its and every left in at..right { roles[left].precedes(its) }
      }
    }

    :shows(position) = roles[at] else continue
    if strips[at].is_listed() {
      limit = position
    } else if position >= limit {
      roles[at] = :is_replaced
    }
  }

  // It has to come after every strip that's shown on its left.
  var next = 0
  for at in 0..strips.size {
    invariant have_rising_positions(roles[..at])
      and every left in 0..at { roles[left].precedes(next) }
    invariant every right in at..strips.size {
      if strips[right].is_listed() and roles[right] is :shows(its) {
        next <= its and every left in at..right { roles[left].precedes(its) }
      }
    }

    :shows(position) = roles[at] else continue
    if position >= next { next = position + 1 } else { roles[at] = :is_replaced }
  }

  roles
}

fn role_by_name(strip: Strip, parts: [Part], positions: Map<Text, Size>, now: Duration) -> Role {
  if strip.is_gone(now) { return :is_forgotten }
  if strip.standing is :replaced { return :is_replaced }
  position = positions.get(strip.part.name) else return :leaves
  if parts[position].is_paired_with(strip.part) { :shows(position) } else { :is_replaced }
}

// Puts in an empty strip for each part that has none, and drops those that are forgotten.
fn line_up(take strips: List<Strip>, roles: [Role], parts: [Part]) -> List<Move> {
  proved require roles.size == strips.size, have_rising_positions(roles), have_own_ids(strips)
  proved require every at, strip in strips { roles[at].suits(strip, parts) }

  claim is_lined_up_to(result, old strips, roles, roles.size, parts, parts.size)

  var moves = List<Move>(), next = 0
  for at, strip in take strips {
    invariant 0 <= next <= parts.size and is_lined_up_to(moves, old strips, roles, at, parts, next)

    role = roles[at]
    spec before = moves
    spec first = next
    if role is :shows(position) {
      add_arrivals(edit moves, parts, next, position)
      proof parts_arrive(before, old strips, roles, at, parts, first, position)
      next = position + 1
    }

    spec arrived = moves
    proof strip_joins(
      arrived,
      old strips,
      roles,
      at,
      parts,
      if role is :shows(position) { position } else { first },
    )
    if role is not :is_forgotten { moves.push(Move { strip, role }) }
  }

  proof parts_arrive(moves, old strips, roles, roles.size, parts, next, parts.size)
  add_arrivals(edit moves, parts, next, parts.size)
  moves
}

fn add_arrivals(edit moves: List<Move>, parts: [Part], from: Size, to: Size) {
  proved require from <= to <= parts.size

  claim identical(moves, old moves + arrivals(parts, from, to))

  for at in from..to {
    moves.push(Move { strip: Strip.empty(parts[at]), role: :shows(at) })
  }
}
