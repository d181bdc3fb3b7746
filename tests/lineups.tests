// The rules for a value in parts, over generated runs of lists.
import odometer { BadPart, Cycle, Direction, Display, Frame, Part }
import ./helpers { Kind, Pace, column_in, film, options_for, sketch }

// Unless a test gives other symbols, it has no 9.
fn cycle(symbols: Str = " 012345678-A") -> Cycle { Cycle(symbols, 2ms) }

table Sample | text: Str {
  empty      | ""
  zero       | "0"
  seven      | "7"
  nine       | "9"
  padded     | " 8"
  hundred    | "100"
  price      | "$1,207.5"
  negative   | "-36"
  bracket    | "A1 ("
  dash       | " - "
  unit       | "4.25 m2"
}

table Name | text: Str {
  unnamed  | ""
  b        | "b"
  c        | "c"
  d        | "d"
}

// A list may be dated before the last one.
type Wait = Int where -3 <= it <= 25

data Entry { sample: Sample, chosen: Direction? }

fn Entry.number(self, name: Str) -> Part { Part.number(name, @sample.text, @chosen) }

// How a part's columns are drawn, apart from their ids and where they stand.
fn looks(frame: Frame, name: Str) -> List<(F64, F64, List<(Text, F64, F64)>)> {
  frame.columns.filter(column => column.part == name).map(column => {
    (
      column.width,
      column.opacity,
      column.glyphs.map(glyph => (glyph.character, glyph.y, glyph.opacity)),
    )
  })
}

fn expect_to_look_alike(display: Display, name: Str, alone: Display, now: Duration) {
  for tick in [-1, 0, 1, 7, 19, 30] {
    expect looks(display.frame(now + tick * 1ms), name) == looks(alone.frame(now + tick * 1ms), "")
  }
}

// A bar stands between each two numbers, so a name always returns to where it stood.
test "numbers that come and go are each drawn as a display of their own" (
  kind: Kind,
  updates: List<(Wait, [Entry?; 3])>,
) {
  options = options_for(kind, cycle(" 0123456789-A"))
  var display = Display.of_parts([], options), now = 0s
  var alone = List.filled(3, Display("", options))
  for (wait, entries) in updates {
    now += wait * 1ms
    var parts = List<Part>()
    for at, entry in entries {
      if entry is some(given) { parts.push(given.number("{at}")) }
      parts.push(Part.label("bar {at}", "|"))
      alone[at].set(
        entry?.sample.text else "",
        now,
        if entry is some(given) { given.chosen } else { none },
      )
    }

    display.set_parts(parts, now)
    for at, own in alone { expect_to_look_alike(display, "{at}", own, now) }
  }
}

// Most lists are tidied, so that they have no name twice, and many are also put in order.
type Tidying = untidy | distinct | sorted | reversed

data Update { entries: List<(Name, Bool, Entry)>, tidying: Tidying, wait: Wait }

fn Update.parts(self) -> List<Part> {
  var parts = List<Part>()
  for (name, is_label, entry) in @entries.first_items(5) {
    if @tidying is not :untidy and parts.any(part => part.name == name.text) { continue }
    is_label_now = is_label and name is :c | :d
    parts.push(
      if is_label_now { Part.label(name.text, entry.sample.text) } else { entry.number(name.text) }
    )
  }

  if @tidying is :sorted | :reversed { parts.sort_by(part => part.name[..]) }
  if @tidying is :reversed { parts.reverse() }
  parts
}

// Everything that a refusal may truly say about this list.
fn faults(kind: Kind, latest: [Part], parts: [Part]) -> List<BadPart> {
  var found = List<BadPart>()
  for at, part in parts {
    name = part.name
    if kind is :flap and part.kind is :number and part.text.contains("9") {
      found.push(BadPart { name, fault: :not_in_cycle("9") })
    }

    for other_at, other in parts {
      if other_at != at and other.name == name { found.push(BadPart { name, fault: :repeated }) }
      was_at = latest.find_where(each => each.name == name) else continue
      other_was_at = latest.find_where(each => each.name == other.name) else continue
      if (was_at - other_was_at) * (at - other_at) < 0 {
        found.push(BadPart { name, fault: :reordered })
      }
    }
  }

  found
}

// A display just before and just after it accepted a list, which took effect at `start`.
data Scene { before: Display, after: Display, parts: List<Part>, start: Duration }

// This checks each refusal as it goes.
fn scenes(kind: Kind, updates: [Update]) -> List<Scene> {
  var display = Display.of_parts([], options_for(kind, cycle())), now = 0s, played = List<Scene>()
  for update in updates {
    now += update.wait * 1ms
    (before, parts) = (display, update.parts())
    allowed = faults(kind, played.last()?.parts else [], parts)
    display.set_parts(parts, now) catch refusal {
      expect allowed.has(refusal) and display.value == before.value
      expect [now, now + 5ms, 1h].all(later => display.frame(later) == before.frame(later))
      continue
    }

    expect allowed.is_empty()
    played.push(Scene {
      before,
      after: display,
      parts,
      start: max(now, played.last()?.start else now),
    })
  }

  played
}

test "once settled, it reads the latest parts in order" (kind: Kind, updates: List<Update>) {
  for scene in scenes(kind, updates) {
    now = scene.start + if kind is :flap { 24ms } else { Pace.brisk.duration }
    frame = scene.after.frame(now)
    expect scene.after.is_settled(now) and frame == scene.after.frame(1h)
    expect scene.after.value == scene.parts.map(part => part.text).join("")
    expect sketch(frame) == scene.after.value
    expect frame.columns.map(column => column.part)
      == scene.parts.flat_map(part => List.filled(part.text.size, part.name))
    fresh = Display.of_parts(scene.parts, options_for(kind, cycle())).frame(0s)
    expect frame.columns.map(column => column.glyphs) == fresh.columns.map(column => column.glyphs)
  }
}

test "no list makes a column jump, or pass another" (kind: Kind, updates: List<Update>) {
  // The fastest ease is three times as fast as its average.
  limit = 3.0 / F64(Pace.brisk.duration / Pace.brisk.frame_time)
  for scene in scenes(kind, updates) {
    var last = scene.before.frame(scene.start)
    frames = film(scene.after, scene.start, :brisk)
    expect frames[0] == last
    for frame in frames[1..] {
      expect shared_ids(frame, last) == shared_ids(last, frame)
      for (one, other) in [(frame, last), (last, frame)] {
        for column in one.columns {
          expect (column.opacity - (column_in(other, column.id)?.opacity else 0.0)).abs() <= limit
        }
      }

      last = frame
    }
  }
}

fn shared_ids(frame: Frame, other: Frame) -> List<Int> {
  frame.columns.map(column => column.id).filter(id => column_in(other, id) is not none)
}

test "an id belongs to one column of one part, and isn't used again" (
  kind: Kind,
  updates: List<Update>,
) {
  var owners = Map<Int, Text>()
  for scene in scenes(kind, updates) {
    before = scene.before.frame(scene.start).columns + scene.before.frame(1h).columns
    columns = scene.after.frame(scene.start + 5ms).columns
    expect Set.of(columns.map(column => column.id)).size == columns.size
    for column in columns {
      if owners.get(column.id) is some(owner) {
        expect owner == column.part and before.any(earlier => earlier.id == column.id)
      }

      owners[column.id] = column.part
    }
  }
}

test "a number is drawn as a display of its own, whatever the parts around it do" (
  kind: Kind,
  updates: List<(Update, Entry)>,
) {
  var display = Display.of_parts([Part.number("watched", "5")], options_for(kind, cycle()))
  var alone = Display("5", options_for(kind, cycle())), now = 0s
  for (update, entry) in updates {
    now += update.wait * 1ms
    var parts = update.parts()
    parts.insert(parts.size / 2, entry.number("watched"))
    display.set_parts(parts, now) catch _ { continue }
    alone.set(entry.sample.text, now, entry.chosen)
    expect_to_look_alike(display, "watched", alone, now)
  }
}

table Mark | in_label: Str | in_prefix: Str {
  blank    | " "           | " "
  dash     | "-"           | "-"
  dollar   | "$"           | "$"
  on_flap  | "2"           | "I"
  printed  | "9"           | "P"
}

// A letter stands in for each digit, and a bar keeps the prefix from being taken for padding.
test "a label's characters stay, arrive and leave as a prefix's do" (
  kind: Kind,
  updates: List<(Wait, List<Mark>)>,
) {
  var display = Display.of_parts([Part.label("", "|")], options_for(kind, cycle(" -2A")))
  var alone = Display("|", options_for(kind, cycle(" -IA"))), now = 0s
  for (wait, marks) in updates {
    now += wait * 1ms
    display.set_parts([Part.label("", marks.map(mark => mark.in_label).join("") + "|")], now)
    alone.set(marks.map(mark => mark.in_prefix).join("") + "|", now)
    var expected = alone.frame(now + 3ms)
    for edit column in expected.columns {
      for edit glyph in column.glyphs {
        glyph.character = glyph.character.replace("I", "2").replace("P", "9")
      }
    }

    expect display.frame(now + 3ms) == expected
  }
}

test "any parts at any time are reached without a jump" (
  kind: Kind,
  updates: List<(List<(Text, Text, Bool)>, Duration)>,
) {
  var display = Display("", options_for(kind, cycle())), latest: Duration? = none
  for (entries, now) in updates {
    parts = entries.map(((name, text, is_label)) => {
      if is_label { Part.label(name, text) } else { Part.number(name, text) }
    })

    before = display
    display.set_parts(parts, now) catch refusal {
      expect parts.any(part => part.name == refusal.name)
      continue
    }

    start = max(now, latest else now)
    latest = start
    expect display.frame(start) == before.frame(start)
    if display.is_settled(start + 24ms) {
      expect sketch(display.frame(start + 24ms)) == entries.map(entry => entry.1).join("")
    }
  }
}
