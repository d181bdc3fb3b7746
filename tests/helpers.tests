import odometer { Column, Cycle, Direction, Display, Frame, Mode, Options, Part, Period, Widths }

// How long a display's rolls take, and how far apart the frames of a film of one are.
pub table Pace | duration: Period | frame_time: Duration {
  usual        | 600ms            | 5ms
  quick        | 100ms            | 1ms
  brisk        | 20ms             | 1ms
}

// For tests that name a share of a roll by its time.
pub const one_second_rolls = Options { duration: 1s }

// A mode that a test can have generated.
pub type Kind = roll | full_carry | flap

pub const uneven_widths = Widths {
  usual: 0.6,
  exceptions: Map.of_pairs([("1", 0.4), ("-", 0.4), (",", 0.3), ("$", 0.0)]),
}

pub fn options_for(kind: Kind, cycle: Cycle, duration: Period = Pace.brisk.duration) -> Options {
  mode: Mode = match kind {
    :roll => :roll
    :full_carry => :full_carry
    :flap => :flap(cycle)
  }

  Options { mode, widths: uneven_widths, duration }
}

// Writes a column that's between two characters as both, in brackets.
pub fn sketch(frame: Frame) -> Text { frame.columns.map(sketch_column).join("") }

fn sketch_column(column: Column) -> Text {
  characters = column.glyphs.map(glyph => glyph.character).join("")
  if column.glyphs.size == 1 { characters } else { "[{characters}]" }
}

// A display that had settled on one value, and got another at time zero.
pub fn changing(
  from: Str,
  to: Str,
  options: Options = Options {},
  direction: Direction? = none,
) -> Display {
  var display = Display(from, options)
  display.set(to, 0s, direction)
  display
}

// The same, by the calls that take parts.
pub fn changing_parts(from: [Part], to: [Part], options: Options = Options {}) -> Display {
  var display = Display.of_parts(from, options)
  display.set_parts(to, 0s)
  display
}

pub fn opposite(direction: Direction) -> Direction {
  if direction is :up { :down } else { :up }
}

// Where a column of the digits 0 to 9 is on its wheel.
pub fn wheel_position(column: Column) -> F64? {
  (try column.glyphs[0].character.to_float()) - column.glyphs[0].y
}

pub fn wheel_positions(frame: Frame) -> List<F64> { frame.columns.filter_map(wheel_position) }

// How far a wheel has rolled upward, given that it's less than half a lap either way.
pub fn rolled(from: F64, to: F64) -> F64 { to - from - 10.0 * ((to - from) / 10.0).round() }

// How far apart the least and the greatest are.
pub fn spread(amounts: [F64]) -> F64 {
  sorted = amounts.sorted_by(amount => amount)
  sorted[sorted.size - 1] - sorted[0]
}

// The columns that the digits will settle in, by their powers of ten.
pub fn digit_columns(display: Display) -> Map<Int, Column> {
  (whole, _) = display.value.cut('.')
  highest = whole.bytes.count(byte => byte.is_digit()) - 1
  digits = display.frame(1h).columns.filter(column => wheel_position(column) is not none)
  Map.of_pairs(List.filled_by(digits.size, at => (highest - at, digits[at])))
}

// The frames of one duration, from `start` to its end.
pub fn film(display: Display, start: Duration = 0s, pace: Pace = :usual) -> List<Frame> {
  count = pace.duration / pace.frame_time + 1
  List.filled_by(count, tick => display.frame(start + tick * pace.frame_time))
}

pub fn column_in(frame: Frame, id: Int) -> Column? {
  frame.columns.first_where(each => each.id == id)
}

// Where one wheel is in each frame that shows it.
pub fn positions_of(frames: [Frame], id: Int) -> List<F64> {
  frames.filter_map(frame => wheel_position(try column_in(frame, id)))
}

// How far a wheel is seen to roll upward. One that isn't on show counts as a zero.
pub fn steps_taken(frames: [Frame], id: Int) -> F64 {
  var positions = List<F64>(), total = 0.0
  for frame in frames {
    positions.push(
      if column_in(frame, id) is some(column) {
        wheel_position(column) else panic("not a wheel")
      } else {
        0.0
      }
    )
  }

  for at in 1..positions.size { total += rolled(positions[at - 1], positions[at]) }
  total
}

// How far a real odometer's wheel for this power of ten turns upward between two counts. If it's
// driven away from the new count, it wraps round at the highest digit that changes.
pub fn geared_steps(from: Int, to: Int, way: Int, power: Int) -> Int {
  var wrap = 1
  while from / wrap != to / wrap { wrap *= 10 }
  worth = 10.pow(power)
  if worth >= wrap { return 0 }
  end = if way * (to - from) < 0 { to + way * wrap } else { to }
  end.floor_div(worth) - from / worth
}
