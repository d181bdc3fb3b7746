// Several numbers and their labels on one display.
import odometer { BadPart, Cycle, Display, Frame, Options, Part }
import ./helpers {
  changing, changing_parts, column_in, film, one_second_rolls, sketch, steps_taken,
}

fn score(home: Str, away: Str) -> List<Part> {
  [Part.number("home", home), Part.number("away", away)]
}

fn ids(frame: Frame) -> List<Int> { frame.columns.map(column => column.id) }
fn names(frame: Frame) -> Text { frame.columns.map(column => column.part).join(" ") }

// How far each of a part's wheels rolls upward in the 600ms from time zero.
fn steps(display: Display, name: Str) -> List<F64> {
  wheels = display.frame(300ms).columns.filter(column => column.part == name)
  wheels.map(column => steps_taken(film(display), column.id))
}

test "a display that's made from parts has settled on their texts" {
  display = Display.of_parts(score("12", "3"))
  expect display.value == "123" and display.is_settled(0s)
  expect sketch(display.frame(0s)) == "123" and names(display.frame(0s)) == "home home away"
  expect display.frame(0s).columns.map(column => column.x) == [0.0, 1.0, 2.0]
}

test "no character spans two parts" {
  frame = Display.of_parts(score("1", "\u{332}")).frame(0s)
  expect frame.columns.map(column => column.glyphs[0].character) == ["1", "\u{332}"]
}

test "with full carrying, only the number that changes makes laps" {
  display = changing_parts(score("100", "100"), score("200", "100"), Options { mode: :full_carry })
  expect steps(display, "home") == [1.0, 10.0, 10.0]
  for frame in film(display) { expect frame.columns[3..] == display.frame(0s).columns[3..] }
}

test "each number has its own direction, sign and decimal mark" {
  to = [Part.number("home", "-1.6"), Part.number("away", "4", direction: :down)]
  display = changing_parts(score("-1.5", "2"), to)
  expect sketch(display.frame(300ms)) == "-1.[56]8" and steps(display, "away") == [-8.0]
}

test "each number keeps its own time, and the display settles when all have" {
  var display = changing_parts(score("0", "0"), score("1", "0"))
  display.set_parts(score("1", "1"), 300ms)
  expect display.frame(300ms).columns[0].glyphs.map(glyph => glyph.y) == [-0.5, 0.5]
  expect [600ms, 700ms, 900ms].map(now => sketch(display.frame(now))) == ["1[01]", "1[01]", "11"]
  expect not display.is_settled(700ms) and display.is_settled(900ms)
}

test "a part that's dated before the last list arrives when that one did" {
  var display = changing_parts([], [Part.number("home", "2")])
  display.set_parts(score("2", "4"), -1h)
  expect [0s, 300ms, 600ms].map(now => sketch(display.frame(now))) == ["", "12", "24"]
}

fn hour_and_minutes() -> List<Part> { [Part.number("hours", "1h "), Part.number("minutes", "0m")] }

test "a part whose name is gone leaves where it stands, and its columns still name it" {
  display = changing_parts(hour_and_minutes(), [Part.number("minutes", "59m", direction: :down)])
  halfway = display.frame(300ms)
  expect sketch(display.frame(100ms)) == "[01]h [90][90]m" and sketch(halfway) == "[01]h [78][90]m"
  expect names(halfway) == "hours hours hours minutes minutes minutes"
  expect halfway.columns.map(column => column.opacity) == [0.5, 0.5, 0.5, 0.5, 1.0, 1.0]
  expect [0, 3, 4].map(at => steps_taken(film(display), ids(halfway)[at])) == [-1.0, -5.0, -1.0]
  expect display.is_settled(600ms) and sketch(display.frame(600ms)) == "59m"
}

test "a part leaves with no direction, whatever it was last given" {
  expect steps(changing_parts([Part.number("home", "2", direction: :up)], []), "home") == [-2.0]
}

test "a new name arrives to the right of one that's leaving" {
  to = [Part.number("guests", "4"), Part.number("away", "6")]
  halfway = changing_parts(score("2", "6"), to).frame(300ms)
  expect sketch(halfway) == "126" and names(halfway) == "home guests away"
}

test "a name that returns while it's leaving calls its columns back" {
  var display =
    changing_parts(hour_and_minutes(), [Part.number("minutes", "59m", direction: :down)])
  before = display.frame(300ms)
  display.set_parts(hour_and_minutes(), 300ms)
  expect display.frame(300ms) == before
  expect display.frame(900ms) == Display.of_parts(hour_and_minutes()).frame(0s)
}

// Each word is a list of one-letter names, and they come 100ms apart. Returns the columns' parts
// just after the last one, in capitals if they're leaving, and with a + if that list added them.
fn lineup(words: Str) -> Text {
  lists = words.split(' ').map(word => word.char_list().map(name => Part.number("{name}", "1")))
  var display = Display.of_parts(lists[0]), now = 0s, before = List<Int>()
  for list in lists[1..] {
    now += 100ms
    before = ids(display.frame(now))
    display.set_parts(list, now)
  }

  staying = ids(display.frame(1h))
  marked = display.frame(now + 50ms).columns.map(column => {
    if not staying.has(column.id) { return column.part.upper_ascii() }
    if before.has(column.id) { column.part } else { "+{column.part}" }
  })

  marked.join(" ")
}

test "a name is called back if it can stay where it stands, and otherwise arrives anew" {
  (words, expected) = each(
    ("abc  abc", "a b c"),
    ("abc b axbyc", "a +x b +y c"),
    ("abc b cba", "A +c b C +a"),
    ("abc c bca", "A b c +a"),  // One that can't come back doesn't hold up another.
    ("abc  bac", "+b a B c"),
    ("ab ac abc", "a b c"),
    ("ab ac acb", "a B c +b"),
  )

  expect lineup(words) == expected
}

test "once a name has arrived anew, only its new columns are called back" {
  (words, expected) =
    each(("ab b ba b a", "A B a"), ("ab b ba  ba", "A b a"), ("ab b ba a", "A B a"))
  expect lineup(words) == expected
}

test "a part that has faded away doesn't keep another from being called back" {
  var display = changing_parts(score("1", "2"), [Part.number("away", "2")])
  id = ids(display.frame(0s))[1]
  display.set_parts([], 500ms)
  display.set_parts(score("1", "2").reversed(), 700ms)
  expect ids(display.frame(1h))[0] == id
}

test "an empty part doesn't keep another from being called back" {
  empty = Part.number("empty", "")
  var display = changing_parts([Part.number("home", "1")], [empty])
  before = ids(display.frame(300ms))
  display.set_parts([empty, Part.number("home", "1")], 300ms)
  expect ids(display.frame(1h)) == before
}

test "a plain value is one number with the empty name" {
  expect names(changing("9", "10", one_second_rolls).frame(500ms)) == " "
  var display = Display.of_parts([Part.number("away", "2"), Part.number("", "4")])
  id = ids(display.frame(0s))[1]
  display.set("6", 0s)
  expect sketch(display.frame(300ms)) == "15" and ids(display.frame(600ms)) == [id]
  expect display.value == "6"
}

fn flaps(cycle: Str) -> Options { Options { mode: :flap(Cycle(cycle)) } }

test "a refused list names a part at fault, and changes no part" {
  (parts, refusal) = each<(List<Part>, BadPart)>(
    (
      [Part.number("home", "2"), Part.number("home", "3")],
      BadPart { name: "home", fault: :repeated },
    ),
    (
      [Part.number("away", "2"), Part.number("home", "2")],
      BadPart { name: "away", fault: :reordered },
    ),
    (score("2", "7"), BadPart { name: "away", fault: :not_in_cycle("7") }),
  )

  untouched = Display.of_parts(score("1", "2"), flaps(" 012345"))
  var display = copy untouched
  expect display.set_parts(parts, 1h) fails BadPart { .. }
  display.set_parts(parts, 1h) catch e { expect e == refusal }
  expect display.value == "12" and film(display) == film(untouched)

  // The refused list's time doesn't count either.
  display.set_parts(score("2", "2") + [Part.label("gate", " G7")], 0s)
  expect display.is_settled(600ms) and sketch(display.frame(600ms)) == "22 G7"
}

test "a repeated name is refused before a missing digit, and that before a change of order" {
  (a, b, bad_b) = (Part.number("a", "1"), Part.number("b", "2"), Part.number("b", "7"))
  var display = Display.of_parts([a, b], flaps(" 012345"))
  expect display.set_parts([bad_b, a, a], 0s) fails BadPart { name: "a", fault: :repeated }
  expect display.set_parts([bad_b, a], 0s) fails BadPart { name: "b", fault: :not_in_cycle("7") }
  expect display.set_parts([b, a], 0s) fails BadPart { name: "b", fault: :reordered }
  expect display.value == "12"
}

test "a display can't be made from a bad list" {
  expect Display.of_parts([Part.number("", ""), Part.number("", "")]) fails BadPart {
    name: "",
    fault: :repeated,
  }

  expect Display.of_parts(score("7", "1"), flaps("01")) fails BadPart {
    name: "home",
    fault: :not_in_cycle("7"),
  }
}

test "empty parts have to keep their order, but one that's leaving doesn't" {
  var display = Display.of_parts(score("", ""))
  expect display.set_parts(score("", "").reversed(), 0s) fails BadPart { fault: :reordered, .. }
  display = changing_parts(score("1", "2"), [Part.number("away", "2")])
  display.set_parts(score("1", "2").reversed(), 300ms)
  expect sketch(display.frame(900ms)) == "21"
}

test "a refused list says what's wrong" {
  expect "{BadPart { name: "a", fault: :repeated }}" == "more than one part is named 'a'"
  expect "{BadPart { name: "a", fault: :reordered }}"
    == "the part 'a' has changed its order among the others"
  expect "{BadPart { name: "a", fault: :not_in_cycle("7") }}"
    == "the flap cycle has no digit '7', which the part 'a' needs"
}

fn with_label(parts: [Part], name: Str, text: Str) -> List<Part> {
  [parts[0], Part.label(name, text), parts[1]]
}

test "one side of a score rolls, and the other side and the dash don't move at all" {
  display = changing_parts(
    with_label(score("98", "99"), "dash", " - "),
    with_label(score("98", "101"), "dash", " - "),
  )

  before = Display.of_parts(with_label(score("98", "99"), "dash", " - ")).frame(0s)
  for frame in film(display) { expect frame.columns[..5] == before.columns[..5] }
  expect steps(display, "away") == [1.0, 1.0, 2.0]
  last = display.frame(600ms)
  expect display.is_settled(600ms) and sketch(last) == "98 - 101" and last.width == 8.0
  expect names(last) == "home home dash dash dash away away away"
}

test "one number rolls down while another rolls up" {
  slash = each("/", "-", " (")  // None of these is a minus.
  display = changing_parts(
    [Part.number("wins", "5"), Part.label("slash", slash), Part.number("losses", "3")],
    [Part.number("wins", "4"), Part.label("slash", slash), Part.number("losses", "7")],
  )

  expect steps(display, "wins") == [-1.0] and steps(display, "losses") == [4.0]
}

fn area(quarter: Str, size: Str) -> List<Part> {
  [Part.label("quarter", quarter), Part.number("area", size), Part.label("unit", " m2")]
}

test "a label's digits fade, and neither roll nor hold a number's places" {
  options = Options { mode: each(:roll, :full_carry) }
  display = changing_parts(area("Q1 ", "9"), area("Q2 ", "9.5"), options)
  halfway = display.frame(300ms)
  expect sketch(halfway) == "Q21 9.[23] m2"
  expect halfway.columns.map(column => column.opacity)
    == [1.0, 0.5, 0.5, 1.0, 1.0, 0.5, 0.5, 1.0, 1.0, 1.0]
  expect sketch(display.frame(600ms)) == "Q2 9.5 m2"

  before = Display.of_parts(area("Q1 ", "9"), options).frame(0s)
  expect ids(before).filter(id => not ids(display.frame(600ms)).has(id)) == [ids(before)[1]]
  for frame in film(display) {
    for column in frame.columns {
      expect column.id == ids(halfway)[6] or (column.glyphs is [glyph] and glyph.y == 0.0)
    }
  }
}

test "a label's symbols flip, matched from the left" {
  options = flaps(" ABCDEFGHIJKLMNOPQRSTUVWXYZ0123456789")
  display = changing_parts([Part.label("city", "ROME")], [Part.label("city", "LONDON")], options)
  expect sketch(display.frame(40ms)) == "[RS]O[MN][EF][ A][ A]"
  expect sketch(display.frame(120ms)) == "[ST]ON[FG][AB][AB]"
  expect sketch(display.frame(36 * 80ms)) == "LONDON" and display.is_settled(36 * 80ms)
  expect ids(display.frame(1h))[..4] == ids(display.frame(0s))
}

test "a label's digit flips if it's in the cycle, and otherwise fades" {
  display =
    changing_parts([Part.label("gate", "1-7")], [Part.label("gate", "3-8")], flaps(" 012345"))
  expect sketch(display.frame(40ms)) == "[12]-87"
}

test "a label's blank isn't a number's padding" {
  (from, to) = (
    [Part.label("gap", " "), Part.number("", "9")],
    [Part.label("gap", " "), Part.number("", "10")],
  )
  expect sketch(changing_parts(from, to, flaps(" 0123456789")).frame(40ms)) == " [ 0][9 ]"
}

test "a name that changes its kind is one part leaving and another arriving" {
  (number, label) = (Part.number("a", "2"), Part.label("a", "2"))
  expect sketch(changing_parts([label], [number]).frame(300ms)) == "21"
  var display = changing_parts([number], [label])
  halfway = display.frame(300ms)
  expect sketch(halfway) == "12" and names(halfway) == "a a"
  display.set_parts([number], 300ms)
  expect display.frame(300ms) == halfway
  expect ids(display.frame(900ms)) is [id] and column_in(halfway, id) is none
}

test "a name has to keep its order even if it changes its kind" {
  var display = Display.of_parts(score("1", "2"))
  expect display.set_parts([Part.label("away", "2"), Part.number("home", "1")], 0s) fails BadPart {
    fault: :reordered,
    ..,
  }
}

test "a plain value gains a unit, and then an empty list clears the display" {
  var display = Display("99")
  nines = ids(display.frame(0s))
  display.set_parts([Part.number("", "100"), Part.label("unit", " pts")], 0s)
  expect ids(display.frame(600ms))[1..3] == nines and steps(display, "") == [1.0, 1.0, 1.0]
  expect display.is_settled(600ms) and sketch(display.frame(600ms)) == "100 pts"
  display.set_parts([], 600ms)
  expect display.value == "" and display.is_settled(1200ms)
  expect display.frame(1200ms) == Frame { width: 0.0, columns: [] }
}

test "a ticker of many parts is replaced, and called back" {
  ticker = List.filled_by(20_000, at => Part.number("{at}", "1"))
  var display = changing_parts(ticker, ticker.map(part => Part.number("new {part.name}", "2")))
  before = ids(display.frame(0s))
  display.set_parts(ticker, 300ms)
  expect ids(display.frame(900ms)) == before
}
