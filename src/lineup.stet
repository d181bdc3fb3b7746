// Decides which strip shows each part of a new list, as pairing.stet does for a part's characters.
import ./options { Options }
import ./parts as lists { BadPart, Part, positions_in }
import ./reading { Reading }
import ./strip { Standing, Strip }

// What becomes of a strip. `shows` holds its part's position in the new list.
type Role = shows(Size) | leaves | is_replaced | is_forgotten

data Move { strip: Strip, role: Role }

pub fn check_order(strips: [Strip], parts: [Part]) fails BadPart {
  positions = positions_in(parts)
  var next = 0
  for strip in strips {
    if not strip.is_listed() { continue }
    position = positions.get(strip.part.name) else continue
    if position < next { fail BadPart { name: strip.part.name, fault: :reordered } }
    next = position + 1
  }
}

// Sends the strips toward a new list of parts, which comes with a reading of each.
pub fn redirect(
  take strips: List<Strip>,
  parts: [Part],
  readings: [Reading],
  start: Duration,
  edit next_id: Int,
  options: Options,
) -> List<Strip> {
  roles = choose_roles(strips, parts, start)
  var redirected = List<Strip>()
  for move in take line_up(strips, roles, parts) {
    var strip = take move.strip
    if move.role is :shows(at) {
      strip.set(parts[at], readings[at], :listed, start, next_id, options)
    } else {
      standing: Standing = if move.role is :leaves { :leaving } else { :replaced }
      strip.set(strip.part.emptied(), Reading.empty(), standing, start, next_id, options)
    }

    next_id += strip.slots.size
    redirected.push(strip)
  }

  redirected
}

// Columns can't pass each other, so a strip is only called back if it can stay where it stands.
fn choose_roles(strips: [Strip], parts: [Part], now: Duration) -> List<Role> {
  positions = positions_in(parts)
  var roles = strips.map(strip => role_by_name(strip, parts, positions, now))

  // It has to come before the listed strips on its right.
  var limit = parts.size
  for at in reverse 0..strips.size {
    :shows(position) = roles[at] else continue
    if strips[at].is_listed() {
      limit = position
    } else if position >= limit {
      roles[at] = :is_replaced
    }
  }

  // It has to come after every strip that's shown on its left.
  var next = 0
  for at in 0..strips.size {
    :shows(position) = roles[at] else continue
    if position >= next { next = position + 1 } else { roles[at] = :is_replaced }
  }

  roles
}

fn role_by_name(strip: Strip, parts: [Part], positions: Map<Text, Size>, now: Duration) -> Role {
  if strip.is_gone(now) { return :is_forgotten }
  if strip.standing is :replaced { return :is_replaced }
  position = positions.get(strip.part.name) else return :leaves
  if parts[position].kind == strip.part.kind { :shows(position) } else { :is_replaced }
}

// Puts in an empty strip for each part that has none, and drops those that are forgotten.
fn line_up(take strips: List<Strip>, roles: [Role], parts: [Part]) -> List<Move> {
  var moves = List<Move>(), next = 0
  for at, strip in take strips {
    role = roles[at]
    if role is :shows(position) {
      add_arrivals(edit moves, parts, next, position)
      next = position + 1
    }

    if role is not :is_forgotten { moves.push(Move { strip, role }) }
  }

  add_arrivals(edit moves, parts, next, parts.size)
  moves
}

fn add_arrivals(edit moves: List<Move>, parts: [Part], from: Size, to: Size) {
  for at in from..to {
    moves.push(Move { strip: Strip.empty(parts[at]), role: :shows(at) })
  }
}
