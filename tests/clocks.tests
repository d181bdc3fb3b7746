// A clock's tens, which skips 6 to 9.
import odometer { Cycle, Direction, Display, Frame, Options, Part }
import ./helpers { changing, column_in, film, sketch }

// The characters that pass through a column's window, with ↑ or ↓ for the way that they move.
fn passage(frames: [Frame], id: Int) -> Text {
  windows = frames.filter_map(frame => column_in(frame, id)).map(column => column.glyphs)
  var seen = List<Text>(), arrows = List<Text>()
  for at in 1..windows.size {
    for glyph in windows[at] {
      earlier = windows[at - 1].first_where(its => its.character == glyph.character) else continue
      if glyph.y != earlier.y {
        arrows.push_unique(if glyph.y < earlier.y { "↑" } else { "↓" })
      }
    }
  }

  for at, glyphs in windows {
    for glyph in if arrows.has("↓") { glyphs.reversed() } else { glyphs } {
      is_new = at == 0 or windows[at - 1].all(its => its.character != glyph.character)
      if is_new { seen.push(glyph.character) }
    }
  }

  seen.join("") + arrows.join("")
}

// Each column's passage in the 600ms after `start`, by when the display has to have settled.
fn passages(display: Display, start: Duration = 0s) -> Text {
  expect display.is_settled(start + 600ms) and sketch(display.frame(start + 600ms)) == display.value
  frames = film(display, start)
  frames[60].columns.map(column => passage(frames, column.id)).join(" ")
}

test "from 2:00 to 1:59, each wheel rolls down one step" {
  display = changing("2:00", "1:59")
  expect passages(display) == "21↓ : 05↓ 09↓"
  glyphs = display.frame(300ms).columns[2].glyphs
  expect glyphs.map(glyph => (glyph.character, glyph.y)) == [("5", -0.5), ("0", 0.5)]
}

test "an hour turns with one step of each wheel, and each keeps its column" {
  display = changing("9:59:59", "10:00:00")
  expect passages(display) == "01↑ 90↑ : 50↑ 90↑ : 50↑ 90↑"
  ids = Display("9:59:59").frame(0s).columns.map(column => column.id)
  expect display.frame(600ms).columns[1..].map(column => column.id) == ids
}

test "a clock in another script skips too" {
  expect passages(changing("١:٥٩", "٢:٠٠")) == "١٢↑ : ٥٠↑ ٩٠↑"
}

test "a clock's tens shows each digit up to 5 on its way" {
  expect passages(changing("1:40", "2:10")) == "12↑ : 4501↑ 0"
  expect passages(changing("1:10", "1:40")) == "1 : 1234↑ 0"
}

test "it's enough to be a clock's tens in the last value or in the new one" {
  var display = changing("1:00.0", "59.9")
  expect passages(display) == "10↓ : 05↓ 09↓ . 09↓"
  display.set("1:00.0", 600ms)
  expect passages(display, 600ms) == "01↑ : 50↑ 90↑ . 90↑"
}

test "the hours' wheels have all ten digits" {
  expect passages(changing("23:59", "00:00", direction: :up)) == "234567890↑ 34567890↑ : 50↑ 90↑"
}

// The passages of the last four digits, and of the colon between them.
fn minutes_and_seconds(display: Display) -> Text {
  frames = film(display)
  frames[120].columns.last_items(5).map(column => passage(frames, column.id)).join(" ")
}

test "a timer whose digits go against the time takes a direction" {
  (from, to, direction, directed, guessed) = each(
    (
      "1 day, 0:00:00",
      "23:59:59",
      Direction.down,
      "05↓ 09↓ : 05↓ 09↓",
      "012345↑ 0123456789↑ : 012345↑ 0123456789↑",
    ),
    (
      "12:59:59",
      "1:00:00",
      Direction.up,
      "50↑ 90↑ : 50↑ 90↑",
      "543210↓ 9876543210↓ : 543210↓ 9876543210↓",
    ),
  )

  expect minutes_and_seconds(changing(from, to, direction: direction)) == directed
  expect minutes_and_seconds(changing(from, to)) == guessed
}

test "below zero the digits grow as the time falls, so a timer there takes no direction" {
  expect passages(changing("-0:05", "-0:06")) == "- 0 : 0 56↑"
  expect passages(changing("-0:05", "-0:06", direction: :down)) == "- 0 : 0 5432109876↓"
}

test "a number with no clock's tens rolls through 6 to 9" {
  expect passages(changing("159", "200")) == "12↑ 567890↑ 90↑"
  expect passages(changing("1:500", "2:000")) == "12↑ : 567890↑ 0 0"
  expect passages(changing("Lap:50", "Lap:00", direction: :up)) == "L a p : 567890↑ 0"
}

test "a stopwatch's hundredths skip after a colon, and not after a decimal mark" {
  expect passages(changing("0:01:20", "0:01:90")) == "0 : 0 1 : 23459↑ 0"
  expect passages(changing("0:01.20", "0:01.90")) == "0 : 0 1 . 23456789↑ 0"
}

fn match_clock(score: Str, time: Str) -> List<Part> {
  [Part.number("score", score), Part.label("gap", " "), Part.number("time", time)]
}

test "only the part that's a clock skips" {
  var display = Display.of_parts(match_clock("59", "0:59"))
  display.set_parts(match_clock("100", "1:00"), 0s)
  expect passages(display) == "01↑ 567890↑ 90↑   01↑ : 50↑ 90↑"
}

test "a colon in a label makes no clock" {
  colon = Part.label("colon", ":")
  var display = Display.of_parts([Part.number("minutes", "1"), colon, Part.number("seconds", "59")])
  display.set_parts([Part.number("minutes", "2"), colon, Part.number("seconds", "00", :up)], 0s)
  expect passages(display) == "12↑ : 567890↑ 90↑"
}

test "full carrying still gears a clock by ten" {
  display = changing("1:59", "2:00", Options { mode: :full_carry })
  expect passages(display) == "12↑ : 567890↑ 901234567890↑"
}

test "a clock's flaps keep their cycle" {
  display = changing("1:59", "2:00", Options { mode: :flap(Cycle(" 0123456789")) })
  expect passages(display) == "12↓ : 56789 0↓ 9 0↓"
}

test "a clock's tens that's given a digit above 5 skips the others" {
  expect passages(changing("0:59", "0:60")) == "0 : 56↑ 90↑"
  expect passages(changing("0:60", "1:00")) == "01↑ : 60↑ 0"
  expect passages(changing("1:15", "75")) == "10↓ : 107↓ 5"
  expect passages(changing("0:40", "0:90")) == "0 : 459↑ 0"
}

test "a clock's tens skips as it arrives and as it leaves" {
  expect passages(changing("9", "0:49", direction: :down)) == "0 : 054↓ 9"
  expect passages(changing("0:49", "9", direction: :up)) == "0 : 450↑ 9"
}

test "a column in another script doesn't skip for the one whose place it takes" {
  expect passages(changing("0:50", "٠٤٠", direction: :down)) == "٠ 0 : ٠٩٨٧٦٥٤↓ 543210↓ ٠ 0"
}

test "once neither value is a clock, the wheel has all ten digits again" {
  var display = changing("1:00", "50")
  display.set("100", 600ms)
  expect passages(display, 600ms) == "01↑ 567890↑ 0"
}

test "a wheel that becomes a clock's tens in the middle of a roll skips from there on" {
  (value, now, passed) = each(
    ("1:10", 100ms, "12345901↑"),  // It hasn't reached the last value's 9.
    ("1:10", 380ms, "67901↑"),
    ("1:90", 100ms, "123456789↑"),  // Its digit is unchanged, so it's left as it was.
  )

  var display = changing("10", "90")
  before = display.frame(now)
  display.set(value, now)
  expect display.frame(now) == before
  expect passages(display, now) == "01↑ : {passed} 0"
}

test "a clock's tens that's rising past a digit that it should skip carries on against a fall" {
  (value, now, passed) = each(
    ("0:50", 380ms, "679012345↑"),
    ("0:50", 200ms, "345↑"),  // It has the digit ahead.
    ("0:20", 200ms, "432↓"),  // It shows no digit above 5.
    ("0:50", 600ms, "95↓"),   // It's at rest on the last value's digit.
  )

  var display = changing("10", "90")
  display.set(value, now)
  expect passages(display, now) == "0 : {passed} 0"
}

test "a wheel between 5 and 0 stays there when its colon has gone" {
  var display = changing("1:00", "50")
  before = display.frame(300ms)
  display.set("90", 300ms)
  display.set("80", 300ms)
  expect display.frame(300ms) == before
  expect passage(film(display, 300ms), before.columns[2].id) == "5012345678↑"
}
