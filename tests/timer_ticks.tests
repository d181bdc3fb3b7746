// When a timer gains or loses a second, no wheel of its minutes or seconds moves more than a step.
import odometer { Direction, Display }
import ./clock_helpers { Format, passage, passages, timer }
import ./helpers { changing, column_in, film, one_second_rolls }

test "from 2:00 to 1:59, each wheel rolls down one step" {
  display = changing("2:00", "1:59")
  expect passages(display) == "21↓ : 05↓ 09↓"
  glyphs = display.frame(300ms).columns[2].glyphs
  expect glyphs.map(glyph => (glyph.character, glyph.y)) == [("5", -0.5), ("0", 0.5)]
}

test "an hour turns with one step of each wheel, and each keeps its column" {
  display = changing("9:59:59", "10:00:00")
  expect passages(display) == "01↑ 90↑ : 50↑ 90↑ : 50↑ 90↑"
  ids = Display("9:59:59").frame(0s).columns.map(column => column.id)
  expect display.frame(600ms).columns[1..].map(column => column.id) == ids
}

test "a second more or less moves no wheel of a settled timer more than one step" {
  (format, change) = (each(Format.all), each(1, -1))
  for seconds in -70..=3670 {
    display = changing(timer(seconds, format), timer(seconds + change, format), one_second_rolls)
    for column in display.frame(250ms).columns { expect_one_step_at_most(display, column.id) }
  }
}

// The display's duration is a second.
fn expect_one_step_at_most(display: Display, id: Int) {
  early = column_in(display.frame(250ms), id) else panic("no such column")
  late = column_in(display.frame(750ms), id) else panic("no such column")

  // By then a roll of one step has moved 5/32 of a line, and a longer one further.
  expect early.glyphs.size == 1 or early.glyphs.any(glyph => glyph.y.abs() == 0.15625)
  expect early.glyphs.map(glyph => glyph.character) == late.glyphs.map(glyph => glyph.character)
}

// Formats whose digits can go against the time.
type Dial = days | short_days | twelve_hours | time_of_day

fn Dial.text(self, seconds: Int) -> Text {
  (days, hours) = (seconds / 86_400, seconds / 3600 % 24)
  end = "{(seconds / 60 % 60).zero_pad(2)}:{(seconds % 60).zero_pad(2)}"
  match self {
    :days if days > 0 => "{days.with_noun("day", "days")}, {hours}:{end}"
    :short_days if days > 0 => "{days}d {hours}:{end}"
    :twelve_hours => "{(hours + 11) % 12 + 1}:{end}"
    else => "{hours}:{end}"
  }
}

test "given the true direction, nor does it move the minutes or seconds of any other clock" {
  (dial, direction) = (each(Dial.all), each(Direction.all))
  for hour in 1..=49 {
    for seconds in hour * 3600 - 2..=hour * 3600 + 1 {
      (from, to) = (dial.text(seconds), dial.text(seconds + direction.sign))
      display = changing(from, to, one_second_rolls, direction)
      for column in display.frame(1s).columns.last_items(5) {
        expect_one_step_at_most(display, column.id)
      }
    }
  }
}

// The passages of the last four digits, and of the colon between them.
fn minutes_and_seconds(display: Display) -> Text {
  frames = film(display)
  frames[120].columns.last_items(5).map(column => passage(frames, column.id)).join(" ")
}

test "a timer whose digits go against the time takes a direction" {
  (from, to, direction, directed, guessed) = each(
    (
      "1 day, 0:00:00",
      "23:59:59",
      Direction.down,
      "05↓ 09↓ : 05↓ 09↓",
      "012345↑ 0123456789↑ : 012345↑ 0123456789↑",
    ),
    (
      "12:59:59",
      "1:00:00",
      Direction.up,
      "50↑ 90↑ : 50↑ 90↑",
      "543210↓ 9876543210↓ : 543210↓ 9876543210↓",
    ),
  )

  expect minutes_and_seconds(changing(from, to, direction: direction)) == directed
  expect minutes_and_seconds(changing(from, to)) == guessed
}

test "below zero the digits grow as the time falls, so a timer there takes no direction" {
  expect passages(changing("-0:05", "-0:06")) == "- 0 : 0 56↑"
  expect passages(changing("-0:05", "-0:06", direction: :down)) == "- 0 : 0 5432109876↓"
}
