part of lineup

spec fn Role.suits(self, strip: Strip, parts: [Part]) -> Bool {
  if self is :shows(at) { at < parts.size and parts[at].is_paired_with(strip.part) } else { true }
}

spec fn Role.precedes(self, position: Int) -> Bool {
  if self is :shows(at) { at < position } else { true }
}

spec fn Role.may_precede(self, other: Role) -> Bool {
  if other is :shows(position) { @precedes(position) } else { true }
}

// Whether the parts that these roles show come in the order of the new list.
spec fn have_rising_positions(roles: [Role]) -> Bool {
  every right in 0..roles.size {
    every left in 0..right { roles[left].may_precede(roles[right]) }
  }
}

// Only a strip that's gone is forgotten, and any other that's listed shows its part.
spec fn are_well_chosen(roles: [Role], strips: [Strip], parts: [Part], now: Duration) -> Bool {
  roles.size == strips.size and every at, strip in strips {
    roles[at].suits(strip, parts)
      and (roles[at] is :is_forgotten) == strip.is_gone(now)
      and every position, part in parts {
        if strip.is_listed() and not strip.is_gone(now) and part.is_paired_with(strip.part) {
          roles[at] is :shows(its) and its == position
        }
      }
  }
}

spec fn Move.part(self, parts: [Part]) -> Part? {
  if @role is :shows(at) and at < parts.size { parts[at] } else { none }
}

spec fn are_in_line(moves: [Move], parts: [Part]) -> Bool {
  moves.all(move => move.role.suits(move.strip, parts)) and every right in 0..moves.size {
    every left in 0..right {
      moves[left].role.may_precede(moves[right].role)
        and moves[left].strip.shares_no_id_with(moves[right].strip)
    }
  }
}

// Whether it brings in a part that none of the roles shows.
spec fn Move.is_arrival(self, roles: [Role], parts: [Part]) -> Bool {
  @role is :shows(at)
    and at < parts.size
    and identical(@strip, Strip.empty(parts[at]))
    and not roles.has(@role)
}

// The strips that have any slots, apart from those that are forgotten.
spec fn kept(strips: [Strip], roles: [Role], count: Int) -> [Strip] {
  require 0 <= count <= strips.size, roles.size == strips.size
  decreases count

  if count == 0 { return [] }
  before = kept(strips, roles, count - 1)
  if roles[count - 1] is :is_forgotten or strips[count - 1].slots.is_empty() {
    before
  } else {
    before + [strips[count - 1]]
  }
}

spec fn Move.filled_strip(self) -> Strip? {
  if @strip.slots.is_empty() { none } else { @strip }
}

// The moves deal with the strips before `at` and the parts before `next`.
spec fn is_lined_up_to(
  moves: [Move],
  strips: [Strip],
  roles: [Role],
  at: Int,
  parts: [Part],
  next: Int,
) -> Bool {
  require 0 <= at <= strips.size, roles.size == strips.size, 0 <= next <= parts.size

  are_in_line(moves, parts)
    and moves.filter_map(move => move.part(parts)) == parts[..next]
    and identical(moves.filter_map(move => move.filled_strip()), kept(strips, roles, at))
    and moves.all(move => move.role.precedes(next))
    and (every index, role in roles {
      if role is :shows(position) { (position < next) == (index < at) }
    })
    and every move in moves {
      move.is_arrival(roles, parts) or any done in 0..at {
        identical(move.strip, strips[done]) and move.role == roles[done]
      }
    }
}

spec fn arrivals(parts: [Part], from: Size, to: Size) -> [Move] {
  require from <= to <= parts.size
  decreases to - from

  if from == to { return [] }
  arrivals(parts, from, to - 1) + [Move { strip: Strip.empty(parts[to - 1]), role: :shows(to - 1) }]
}

proof fn parts_arrive(
  moves: [Move],
  strips: [Strip],
  roles: [Role],
  at: Int,
  parts: [Part],
  from: Size,
  to: Size,
) {
  require 0 <= at <= strips.size, roles.size == strips.size, from <= to <= parts.size
  require is_lined_up_to(moves, strips, roles, at, parts, from)
  require every later in at..roles.size {
    if roles[later] is :shows(position) { to <= position }
  }

  decreases to - from

  claim is_lined_up_to(moves + arrivals(parts, from, to), strips, roles, at, parts, to)

  if from < to {
    parts_arrive(moves, strips, roles, at, parts, from, to - 1)
    part_arrives(moves + arrivals(parts, from, to - 1), strips, roles, at, parts, to - 1)
  }
}

proof fn part_arrives(
  moves: [Move],
  strips: [Strip],
  roles: [Role],
  at: Int,
  parts: [Part],
  next: Size,
) {
  require 0 <= at <= strips.size, roles.size == strips.size, next < parts.size
  require is_lined_up_to(moves, strips, roles, at, parts, next), not roles.has(:shows(next))

  claim is_lined_up_to(
    moves + [Move { strip: Strip.empty(parts[next]), role: :shows(next) }],
    strips,
    roles,
    at,
    parts,
    next + 1,
  )
}

proof fn strip_joins(
  moves: [Move],
  strips: [Strip],
  roles: [Role],
  at: Int,
  parts: [Part],
  next: Int,
) {
  require 0 <= at < strips.size, roles.size == strips.size, 0 <= next <= parts.size
  require have_rising_positions(roles), have_own_ids(strips), roles[at].suits(strips[at], parts)
  require is_lined_up_to(moves, strips, roles, at, parts, next)
  require if roles[at] is :shows(position) { position == next }

  spec joined = moves + [Move { strip: strips[at], role: roles[at] }]

  claim match roles[at] {
    :shows(_) => is_lined_up_to(joined, strips, roles, at + 1, parts, next + 1)
    :leaves | :is_replaced => is_lined_up_to(joined, strips, roles, at + 1, parts, next)
    :is_forgotten => is_lined_up_to(moves, strips, roles, at + 1, parts, next)
  }
}

proof fn moves_keep_poses(moves: [Move], strips: [Strip], roles: [Role], now: Duration) {
  require roles.size == strips.size
  require identical(moves.filter_map(move => move.filled_strip()), kept(strips, roles, strips.size))
  require every at, strip in strips {
    if roles[at] is :is_forgotten { strip.is_gone(now) }
  }

  claim identical(
    moves.flat_map(move => move.strip.poses(now)),
    strips.flat_map(strip => strip.poses(now)),
  )

  filled_strips_have_the_poses(moves, now)
  kept_strips_have_the_poses(strips, roles, strips.size, now)
}

proof fn filled_strips_have_the_poses(moves: [Move], now: Duration) {
  claim identical(
    moves.filter_map(move => move.filled_strip()).flat_map(strip => strip.poses(now)),
    moves.flat_map(move => move.strip.poses(now)),
  )

  if moves.size > 0 { filled_strips_have_the_poses(moves[..moves.size - 1], now) }
}

proof fn kept_strips_have_the_poses(strips: [Strip], roles: [Role], count: Int, now: Duration) {
  require 0 <= count <= strips.size, roles.size == strips.size
  require every at, strip in strips {
    if roles[at] is :is_forgotten { strip.is_gone(now) }
  }

  decreases count

  claim identical(
    kept(strips, roles, count).flat_map(strip => strip.poses(now)),
    strips[..count].flat_map(strip => strip.poses(now)),
  )

  if count > 0 {
    kept_strips_have_the_poses(strips, roles, count - 1, now)
    if strips[count - 1].is_gone(now) { gone_strip_has_no_poses(strips[count - 1], now) }
  }
}

// What `outcome` makes of a move.
spec fn Move.leads_to(
  self,
  strip: Strip,
  parts: [Part],
  readings: [Reading],
  start: Duration,
  first_id: Int,
  options: Options,
) -> Bool {
  strip.continues(@strip, start, first_id, options)
    and strip.is_on_time(options, start)
    and identical(strip.poses(start), @strip.poses(start))
    and strip.listed_part() == @part(parts)
    and if @role is :shows(at) {
      at < readings.size and strip.is_headed_for(readings[at])
    } else {
      true
    }
}

spec fn lead_to(
  moves: [Move],
  strips: [Strip],
  parts: [Part],
  readings: [Reading],
  start: Duration,
  first_id: Int,
  options: Options,
) -> Bool {
  strips.size == moves.size and every at, move in moves {
    move.leads_to(strips[at], parts, readings, start, first_id, options)
  }
}

proof fn outcomes_follow_moves(
  moves: [Move],
  outcomes: [Strip],
  parts: [Part],
  readings: [Reading],
  start: Duration,
  first_id: Int,
  options: Options,
) {
  require lead_to(moves, outcomes, parts, readings, start, first_id, options)

  claim outcomes.filter_map(strip => strip.listed_part())
    == moves.filter_map(move => move.part(parts))
  claim identical(
    outcomes.flat_map(strip => strip.poses(start)),
    moves.flat_map(move => move.strip.poses(start)),
  )

  if moves.size > 0 {
    outcomes_follow_moves(
      moves[..moves.size - 1],
      outcomes[..moves.size - 1],
      parts,
      readings,
      start,
      first_id,
      options,
    )
  }
}

proof fn outcomes_follow_strips(
  strips: [Strip],
  roles: [Role],
  moves: [Move],
  outcomes: [Strip],
  parts: [Part],
  readings: [Reading],
  start: Duration,
  first_id: Int,
  options: Options,
) {
  require are_well_chosen(roles, strips, parts, start),
    have_rising_positions(roles),
    have_own_names(parts)
  require is_lined_up_to(moves, strips, roles, roles.size, parts, parts.size)
  require lead_to(moves, outcomes, parts, readings, start, first_id, options)

  claim were_set_from(outcomes, strips, start, first_id, options)
  claim list_each_name_once(outcomes)
}
