// Flap mode, by example.
import odometer { BadCycle, Cycle, Display, NotInCycle, Options }
import ./helpers { changing, sketch }

fn flaps(cycle: Str = " 0123456789") -> Options { Options { mode: :flap(Cycle(cycle, flip: 1s)) } }

// What's on show at each whole second, from the given one until it has settled.
fn each_second(display: Display, from: Duration = 0s) -> Text {
  var now = from, sketches = sketch(display.frame(from))
  while not display.is_settled(now) {
    now += 1s
    sketches.add("|{sketch(display.frame(now))}")
  }

  sketches
}

test "a flap goes the long way round to a lower digit" {
  expect each_second(changing("73", "72", flaps())) == "73|74|75|76|77|78|79|7 |70|71|72"
}

test "every symbol of a cycle is on the flap, which takes no more flips than it needs" {
  symbols: List<Text> = [" ", "7", "A", "-", "$", ",", ".", "(", "٣", "🇯🇵"]
  (from, flips) = (each(0..symbols.size), each(0..symbols.size))
  passed = (symbols + symbols)[from..=from + flips]
  expect each_second(changing(passed[0], passed[flips], flaps(symbols.join(""))))
    == passed.join("|")
}

test "values with no digits are matched from the right, back to the last printed character" {
  expect sketch(changing("BC", "ABC", flaps(" ABC")).frame(300ms)) == "[ A]BC"
  expect sketch(changing("A:C", "AB:BC", flaps(" ABC")).frame(300ms)) == "A[ A]:[ A]C"
}

test "each flap stops when it reaches its own symbol" {
  expect each_second(changing("AB ", "BAC", flaps(" ABC"))) == "AB |BCA|B B|BAC"
}

test "the next symbol falls in from above" {
  glyphs = changing("3", "5", flaps()).frame(1250ms).columns[0].glyphs
  expect glyphs.map(glyph => (glyph.character, glyph.y)) == [("4", 0.25), ("5", -0.75)]
}

test "an early value stops a flap sooner" {
  var display = changing("0", "9", flaps())
  display.set("3", 1500ms)
  expect each_second(display, 2s) == "2|3"
}

test "a flap that has begun to leave a symbol has to go all the way round" {
  var display = changing("A", "C", flaps("ABC"))
  display.set("A", 1ms)
  expect each_second(display, 1s) == "B|C|A"
}

test "a flap that's squarely on the new symbol stops there" {
  var display = changing("A", "C", flaps("ABC"))
  display.set("B", 1s)
  expect each_second(display, 1s) == "B"
}

test "padding turns into a leading digit" {
  expect each_second(changing("$  9", "$ 10", flaps())) == "$  9|$ 0 |$ 10"
}

test "padding of any length holds places, back to the first printed character" {
  expect sketch(changing("   1", "1001", flaps()).frame(300ms)) == "[ 0][ 0][ 0]1"
  expect sketch(changing(" $ 1", "1001", flaps()).frame(300ms)) == " $[ 0][ 0][ 0]1"
}

test "a leaving flap turns toward the first symbol, but doesn't keep the display waiting" {
  display = changing("15", "5", Options { ..flaps(), duration: 2s })
  expect each_second(display) == "15|25|5"
  expect each_second(changing("", "2", flaps())) == "|0|1|2"
}

test "a flip takes 80ms unless the caller says otherwise" {
  display = changing("A", "B", Options { mode: :flap(Cycle("AB")) })
  expect not display.is_settled(79ms) and display.is_settled(80ms)
}

test "a new flap starts on the first symbol, and a symbol outside the cycle is printed" {
  expect each_second(changing("00", "2:00", flaps())) == "00|0:00|1:00|2:00"
}

test "a digit outside the cycle is refused, and changes nothing" {
  expect Display("2", flaps("01")) fails NotInCycle { digit: "2" }
  var display = changing("00", "01", flaps("01"))
  expect display.set("12", 500ms) fails NotInCycle { digit: "2" }
  expect display.value == "01" and each_second(display) == "00|01"
}

test "a cycle needs symbols, each of them once" {
  expect Cycle("") fails :empty
  expect Cycle(" 0110") fails :repeated("1")
  expect Cycle("🇯🇵🇫🇷🇯🇵") fails :repeated("🇯🇵")
}

test "a refusal says what's wrong" {
  expect "{BadCycle.empty}" == "the flap cycle has no symbols"
  expect "{BadCycle.repeated("A")}" == "the flap cycle has 'A' more than once"
  expect "{NotInCycle { digit: "7" }}" == "the flap cycle has no digit '7'"
}
