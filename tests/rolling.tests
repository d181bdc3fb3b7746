// Plain values in the default mode, by example.
import odometer { Cycle, Direction, Display, Mode, Options, Widths }
import ./helpers { changing, one_second_rolls, sketch }

test "a new display is settled, and laid out by the caller's widths" {
  widths = Widths { usual: 10.0, exceptions: Map.of_pairs([("1", 7.0), (".", 3.0)]) }
  display = Display("$1.50", Options { widths })
  frame = display.frame(0s)
  expect display.is_settled(0s) and sketch(frame) == "$1.50"
  expect frame.columns.map(column => column.glyphs[0].x) == [0.0, 10.0, 17.0, 20.0, 30.0]
  expect frame.width == 40.0
}

test "nine rolls up to zero, and the unchanged digit stays still" {
  display = changing("519", "520", one_second_rolls)
  expect sketch(display.frame(0s)) == "519"
  expect sketch(display.frame(250ms)) == "5[12][90]"
  expect display.frame(250ms).columns[2].glyphs.map(glyph => glyph.y) == [-0.15625, 0.84375]
  expect not display.is_settled(900ms)
  expect display.is_settled(1s) and sketch(display.frame(1s)) == "520"
}

test "a falling number rolls down from zero to nine" {
  glyphs = changing("20", "19", one_second_rolls).frame(250ms).columns[1].glyphs
  expect glyphs.map(glyph => (glyph.character, glyph.y)) == [("9", -0.84375), ("0", 0.15625)]
}

test "new digits and separators widen and fade in, and leave the same way" {
  (from, to) = each(("999", "1,000"), ("1,000", "999"))
  display = changing(from, to, one_second_rolls)
  halfway = display.frame(500ms)
  expect sketch(halfway) == "[01],[90][90][90]"
  expect halfway.columns.map(column => column.width) == [0.5, 0.5, 1.0, 1.0, 1.0]
  expect halfway.columns.map(column => column.opacity) == [0.5, 0.5, 1.0, 1.0, 1.0]
  expect sketch(display.frame(1s)) == to
}

test "an early value redirects a spinning column" {
  var display = changing("10", "18", one_second_rolls)
  display.set("12", 500ms)
  expect [500ms, 1s, 1500ms].map(now => sketch(display.frame(now))) == ["14", "13", "12"]
}

test "a spinning column whose digit is unchanged finishes its roll" {
  var display = changing("18", "58", one_second_rolls)
  display.set("56", 500ms)
  expect [500ms, 1s, 1500ms].map(now => sketch(display.frame(now))) == ["38", "57", "56"]
}

test "a column that's leaving is called back" {
  var display = changing("10", "9", one_second_rolls)
  ids = display.frame(0s).columns.map(column => column.id)
  display.set("11", 500ms)
  expect display.frame(2s).columns.map(column => column.id) == ids
}

table Mark | text: Str {
  blank    | " "
  minus    | "-"
  dollar   | "$"
}

test "signs and units keep their columns while they keep their order" (
  marks: List<(Mark, Bool)>,
  is_unit: Bool,
  grows: Bool,
) {
  all = marks.map(((mark, _)) => mark.text).join("")
  kept = marks.filter(((_, is_kept)) => is_kept).map(((mark, _)) => mark.text).join("")
  (short, long) = if is_unit { ("5{kept}", "5{all}") } else { ("{kept}5", "{all}5") }
  (from, to) = if grows { (short, long) } else { (long, short) }
  display = changing(from, to, one_second_rolls)
  expect sketch(display.frame(500ms)) == long
}

test "a sign that's leaving isn't called back at the cost of the currency" {
  var display = changing("$-5", "$5", one_second_rolls)
  display.set("-$5", 500ms)
  expect sketch(display.frame(750ms)) == "-$-5" and display.frame(750ms).columns[1].opacity == 1.0
}

test "the caller can choose the direction" {
  var display = Display("23:59")
  display.set("00:00", 0s, direction: :up)
  expect sketch(display.frame(50ms)) == "[23][34]:[50][90]"
}

test "a chosen direction wins over the digits, either way" {
  (from, to, direction, early) = each(
    ("00:00", "23:59", Direction.down, "[90][90]:[50][90]"),
    ("1.0M", "999K", Direction.down, "[90][90][01].0KM"),
    ("999K", "1.0M", Direction.up, "[90][90][90].0MK"),
  )

  var display = Display(from)
  display.set(to, 0s, direction)
  expect sketch(display.frame(50ms)) == early
}

test "a chosen direction is only for that value" {
  var display = Display("1", one_second_rolls)
  display.set("3", 0s, direction: :down)
  display.set("5", 1s)
  expect sketch(display.frame(1500ms)) == "4"
}

test "digits roll in their own script, around the caller's decimal mark" {
  display = changing("٩٫٥", "١٠٫٥١", Options { decimal_mark: '٫' })
  expect sketch(display.frame(300ms)) == "[٠١][٩٠]٫٥[٠١]"
}

test "every mode counts places from the caller's decimal mark" {
  mode = each(Mode.roll, Mode.full_carry, Mode.flap(Cycle("0123456789")))
  display = changing("7,5", "7,50", Options { mode, decimal_mark: ',' })
  expect sketch(display.frame(40ms)) == "7,50"
}

test "rolling, arriving and leaving all take the duration, which is 600ms by default" {
  (options, duration) = each((Options {}, 600ms), (Options { duration: 1h }, 1h))
  halfway = changing("$0", "2%", options).frame(duration / 2)
  expect sketch(halfway) == "$1%"
  expect halfway.columns.map(column => column.opacity) == [0.5, 1.0, 0.5]
}

test "a value that's dated before the last one starts when that one did" {
  var display = changing("0", "2", one_second_rolls)
  display.set("4", -1h)
  expect [-1s, 0s, 500ms, 1s].map(now => sketch(display.frame(now))) == ["0", "0", "2", "4"]
}

test "a value that's dated far ahead holds up the ones after it" {
  var display = Display("1")
  display.set("2", 1h)
  display.set("3", 2s)
  for now in [3s, 1h] {
    expect sketch(display.frame(now)) == "1" and not display.is_settled(now)
  }

  expect sketch(display.frame(1h + 600ms)) == "3" and display.is_settled(1h + 600ms)
}

test "a counter that's set on every frame keeps up" {
  var display = Display("9,990")
  for tick in 1..=60 { display.set((9990 + tick).with_commas(), tick * 16ms) }
  expect sketch(display.frame(960ms)).starts_with("10,0[23]")
}
