// The rules, checked on what a caller would draw, over generated runs of early and late values.
import odometer { Column, Cycle, Direction, Display, Frame, Period }
import ./helpers {
  Kind, Pace, column_in, digit_columns, film, geared_steps, options_for, positions_of, rolled,
  sketch, steps_taken, uneven_widths,
}

const cycle = " 0123456789-"
const flip = 3ms

type Format = plain | dollars | padded | percent
type Scaled = Int where -20_000 <= it <= 2_000_000
type Decimals = Int where 0 <= it <= 4
type Wait = Int where 0 <= it <= 25

// The value `scaled / 10^decimals` arrives `wait` frames after the last one, perhaps with a
// direction.
data Update { scaled: Scaled, decimals: Decimals, format: Format, wait: Wait, chosen: Direction? }

fn Update.millionths(self) -> Int { @scaled * 10.pow(6 - @decimals) }

fn Update.value(self) -> Text {
  scale = 10.pow(@decimals)
  sign = if @scaled < 0 { "-" } else { "" }
  var digits = (@scaled.abs() / scale).with_commas()
  if @decimals > 0 { digits.add(".{(@scaled.abs() % scale).zero_pad(@decimals)}") }
  match @format {
    :plain => "{sign}{digits}"
    :dollars => "{sign}${digits}"
    :padded => "{sign}{digits}".pad_start(6)
    :percent => "{sign}{digits} %"
  }
}

// A display just before and just after it was given a value. The numbers are in millionths.
data Scene {
  before: Display,
  after: Display,
  now: Duration,
  from: Int,
  to: Int,
  chosen: Direction?,
}

// 1 if the wheels have to roll up, and -1 if down.
fn Scene.way(self) -> Int {
  if @chosen is some(chosen) {
    return if chosen is :up { 1 } else { -1 }
  }

  if @from > 0 or @to > 0 { (@to - @from).sign() } else { (@from - @to).sign() }
}

// How far each place's wheel still had to roll upward. A leaving one may fade before it stops, so
// this writes the old number out in every place, which calls it back and changes no digit.
fn Scene.steps_left(self) -> Map<Int, F64> {
  var display = copy @before
  digits = @from.abs().zero_pad(13)
  display.set("{digits[..7]}.{digits[7..]}", @now)
  frames = film(display, @now, :brisk)
  Map.of_pairs(
    digit_columns(display).map((power, column) => (power, steps_taken(frames, column.id)))
  )
}

// How far a wheel carries on upward when sent down, or none if it doesn't. It had `left` steps
// still to go upward, and its new digit is `short` steps before that stop.
fn Scene.steps_carried_on(self, left: F64, short: Int) -> F64? {
  if @way() != -1 or left <= F64(short) { return none }
  onward = left - F64(short)
  if onward >= 10.0 { onward - 10.0 } else { onward }
}

fn scenes(kind: Kind, updates: [Update]) -> List<Scene> {
  var display = Display("0", options_for(kind, Cycle(cycle, flip)))
  var now = 0s
  var from = 0
  var played = List<Scene>()
  for update in updates {
    now += update.wait * 1ms
    before = display
    display.set(update.value(), now, update.chosen)
    to = update.millionths()
    played.push(Scene { before, after: display, now, from, to, chosen: update.chosen })
    from = to
  }

  played
}

fn expect_to_read(frame: Frame, value: Str) {
  expect sketch(frame) == value
  var x = 0.0
  for column in frame.columns {
    expect column.glyphs is [glyph] and (glyph.x, glyph.y, glyph.opacity) == (x, 0.0, 1.0)
    x += uneven_widths.exceptions.get(column.glyphs[0].character) else uneven_widths.usual
  }

  expect frame.width == x
}

test "once settled, it reads the latest value" (kind: Kind, updates: List<Update>) {
  for scene in scenes(kind, updates) {
    var now = scene.now
    while not scene.after.is_settled(now) { now += 1ms }
    expect now - scene.now <= if kind is :flap { cycle.size * flip } else { Pace.brisk.duration }
    expect_to_read(scene.after.frame(now), scene.after.value)
    expect scene.after.frame(1h) == scene.after.frame(now)
  }
}

test "nothing jumps when a value arrives, or afterward" (kind: Kind, updates: List<Update>) {
  // The fastest ease is three times as fast as its average.
  limit = 3.0 / F64(Pace.brisk.duration / Pace.brisk.frame_time)
  for scene in scenes(kind, updates) {
    frames = film(scene.after, scene.now, :brisk)
    expect frames[0] == scene.before.frame(scene.now)
    for tick, frame in frames {
      expect Set.of(frame.columns.map(column => column.id)).size == frame.columns.size
      for column in frame.columns {
        expect column.glyphs.all(glyph => glyph.y.abs() < 1.0 and 0.0 <= glyph.opacity <= 1.0)
        for neighbor in frames[max(tick - 1, 0)..].first_items(if tick == 0 { 2 } else { 3 }) {
          same = column_in(neighbor, column.id)
          expect (column.opacity - (same?.opacity else 0.0)).abs() <= limit
          expect (column.width - (same?.width else 0.0)).abs() <= limit * uneven_widths.usual
        }
      }
    }
  }
}

test "in every frame, columns stand side by side around their glyphs" (
  kind: Kind,
  updates: List<Update>,
) {
  for scene in scenes(kind, updates) {
    for frame in film(scene.after, scene.now, :brisk) {
      var x = 0.0
      for column in frame.columns {
        expect column.x == x and column.width >= 0.0
        for glyph in column.glyphs {
          width = uneven_widths.exceptions.get(glyph.character) else uneven_widths.usual
          expect (glyph.x + width / 2.0 - (x + column.width / 2.0)).abs() < 1e-9
        }

        x += column.width
      }

      expect frame.width == x
    }
  }
}

test "an id that has left is never used again" (kind: Kind, updates: List<Update>) {
  var seen = Set<Int>()
  for scene in scenes(kind, updates) {
    before = scene.before.frame(scene.now).columns + scene.before.frame(1h).columns
    seen.extend(before.map(column => column.id))
    for column in scene.after.frame(1h).columns {
      expect not seen.has(column.id) or before.any(earlier => earlier.id == column.id)
    }
  }
}

test "repeating the latest value changes nothing" (kind: Kind, updates: List<Update>) {
  for scene in scenes(kind, updates) {
    var display = copy scene.after
    display.set(scene.after.value, scene.now + 2ms, scene.chosen)
    expect display.frame(scene.now + 10ms) == scene.after.frame(scene.now + 10ms)
  }
}

test "a place keeps its column" (kind: Kind, updates: List<Update>) {
  for scene in scenes(kind, updates) {
    before = digit_columns(scene.before)
    for power, column in digit_columns(scene.after) {
      if before.get(power) is some(earlier) { expect column.id == earlier.id }
    }
  }
}

test "an unchanged digit isn't disturbed" (is_flap: Bool, updates: List<Update>) {
  for scene in scenes(if is_flap { :flap } else { :roll }, updates) {
    before = digit_columns(scene.before)
    undisturbed = film(scene.before, scene.now, :brisk)
    frames = film(scene.after, scene.now, :brisk)
    for power, column in digit_columns(scene.after) {
      earlier = before.get(power) else continue
      if earlier.glyphs[0].character != column.glyphs[0].character { continue }
      expect positions_of(frames, column.id) == positions_of(undisturbed, column.id)
    }
  }
}

fn expect_changed_digits_to_roll_the_right_way(carries: Bool, updates: [Update]) {
  for scene in scenes(if carries { :full_carry } else { :roll }, updates) {
    before = digit_columns(scene.before)
    left = scene.steps_left()
    frames = film(scene.after, scene.now, :brisk)
    for power, column in digit_columns(scene.after) {
      earlier = if before.get(power) is some(shown) { shown.glyphs[0].character } else { "0" }
      if earlier == column.glyphs[0].character { continue }
      geared = geared_steps(scene.from.abs(), scene.to.abs(), scene.way(), power + 6).abs()
      onward = if carries and geared >= 10 {
        none
      } else {
        scene.steps_carried_on(left.get(power) else panic("no such place"), geared % 10)
      }

      if onward is some(steps) { expect steps_taken(frames, column.id) == steps }
      way = if onward is none { F64(scene.way()) } else { 1.0 }
      positions = positions_of(frames, column.id)
      for at in 1..positions.size {
        // Two laps at the fastest ease come to three steps in a frame.
        expect 0.0 <= way * rolled(positions[at - 1], positions[at]) <= 3.0
      }
    }
  }
}

test "changed digits roll the chosen way, or else the number's, unless they carry on upward" (
  carries: Bool,
  updates: List<Update>,
) {
  expect_changed_digits_to_roll_the_right_way(carries, updates)
}

test "a leaving wheel that would have faded in the middle of its lap is called back and carries on" {
  updates = [
    Update { scaled: 0, decimals: 3, format: :percent, wait: 0, chosen: none },
    Update { scaled: 0, decimals: 1, format: :percent, wait: 1, chosen: none },
    Update { scaled: 1, decimals: 0, format: :percent, wait: 0, chosen: none },
    Update { scaled: 1, decimals: 2, format: :percent, wait: 8, chosen: :up },
    Update { scaled: 1, decimals: 3, format: :padded, wait: 0, chosen: none },
  ]

  expect_changed_digits_to_roll_the_right_way(true, updates)
}

test "full carrying laps as gears would, however early a value is" (updates: List<Update>) {
  for scene in scenes(:full_carry, updates) {
    way = scene.way()
    before = digit_columns(scene.before)
    undisturbed = film(scene.before, scene.now, :brisk)
    frames = film(scene.after, scene.now, :brisk)
    for power, column in digit_columns(scene.after) {
      if not before.has(power) { continue }
      geared = way * geared_steps(scene.from.abs(), scene.to.abs(), way, power + 6)
      if geared == 0 {
        expect positions_of(frames, column.id) == positions_of(undisturbed, column.id)
        continue
      }

      left = steps_taken(undisturbed, column.id)
      if geared < 10 and scene.steps_carried_on(left, geared) is some(steps) {
        expect steps_taken(frames, column.id) == steps
        continue
      }

      // What's left of the last roll counts too, and never comes to a second lap.
      owed = F64(way) * left + F64(geared % 10)
      direct = owed - 10.0 * (owed / 10.0).floor()
      laps = geared >= 10 or owed >= 10.0
      expect F64(way) * steps_taken(frames, column.id) == if laps { direct + 10.0 } else { direct }
    }
  }
}

test "a flap only advances, and skips nothing" (updates: List<Update>) {
  for scene in scenes(:flap, updates) {
    frames = film(scene.after, scene.now, :brisk)
    for tick in 1..frames.size {
      for column in frames[tick].columns {
        earlier = column_in(frames[tick - 1], column.id) else continue
        (from, to) = (earlier.glyphs[0], column.glyphs[0])
        if from.character == to.character {
          expect to.y >= from.y
        } else {
          expect cycle.repeat(2).contains(from.character + to.character)
        }
      }
    }
  }
}

test "any text at any time is reached without a jump" (
  kind: Kind,
  duration: Period,
  any_flip: Period,
  updates: List<(Text, Bool, Duration)>,
) {
  options = options_for(kind, Cycle(cycle, any_flip), duration)
  var display = Display("", options), latest: Duration? = none
  for (text, has_arabic_digit, now) in updates {
    value = if has_arabic_digit { "{text}٣" } else { text }
    before = display
    display.set(value, now) catch refusal {
      expect kind is :flap and value.contains(refusal.digit) and not cycle.contains(refusal.digit)
      continue
    }

    start = max(now, latest else now)
    latest = start
    expect display.frame(start) == before.frame(start)
    if display.is_settled(start + duration) {
      expect_to_read(display.frame(start + duration), value)
    }
  }
}
