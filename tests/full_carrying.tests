// Full carrying, which turns the wheels as gears would.
import odometer { Direction, Display, Mode, Options }
import ./helpers { Pace, digit_columns, film, geared_steps, steps_taken }

// The steps that each wheel is seen to take upward, for every place of either value.
fn steps_seen(from: Str, to: Str, mode: Mode, direction: Direction? = none) -> List<F64> {
  var display = Display(from, Options { mode, duration: Pace.brisk.duration })
  var columns = digit_columns(display)
  display.set(to, 0s, direction)
  for power, column in digit_columns(display) { columns[power] = column }
  frames = film(display, 0s, :brisk)
  columns.entry_list()
    .sorted_by(entry => -entry.key)
    .map(entry => steps_taken(frames, entry.value.id))
}

test "full carrying turns the unchanged digits below a change, and none above it" {
  expect steps_seen("71.00", "72.00", :roll) == [0.0, 1.0, 0.0, 0.0]
  expect steps_seen("71.00", "72.00", :full_carry) == [0.0, 1.0, 10.0, 10.0]
  expect steps_seen("72.00", "71.00", :full_carry) == [0.0, -1.0, -10.0, -10.0]
}

test "counting by one never adds a lap" {
  expect steps_seen("199", "200", :full_carry) == [1.0, 1.0, 1.0]
  expect steps_seen("200", "199", :full_carry) == [-1.0, -1.0, -1.0]
}

test "a place that only one value has drives the others, and is driven by them" {
  (low, high, steps) = each(
    ("500", "2,500", "[2, 10, 10, 10]"),
    ("999", "1,000", "[1, 1, 1, 1]"),
    ("1", "2.005", "[1, 10, 10, 15]"),
    ("0.9999", "1", "[1, 1, 1, 1, 1]"),
    (".25", "30", "[3, 10, 18, 15]"),
  )

  expect "{steps_seen(low, high, :full_carry)}" == steps
  expect steps_seen(high, low, :full_carry) == steps_seen(low, high, :full_carry).map(step => -step)
}

test "laps reach the last digit of a long number" {
  zeros = "0".repeat(30)
  expect steps_seen("1{zeros}.{zeros}", "2{zeros}.{zeros}", :full_carry)
    == [1.0] + List.filled(60, 10.0)
}

test "against the digits, full carrying wraps round at the highest one that changes" {
  expect steps_seen("7100", "7200", :full_carry, :down) == [0.0, -9.0, -10.0, -10.0]
  expect steps_seen("799", "700", :full_carry, :up) == [0.0, 1.0, 1.0]
}

fn at_most_one_lap(steps: Int) -> F64 {
  F64(if steps.abs() < 10 { steps } else { steps % 10 + 10 * steps.sign() })
}

type Count = Int where 0 <= it <= 9999

test "full carrying is a geared odometer with one lap at most" (from: Count, to: Count) {
  expected = [1000, 100, 10, 1].map(worth => at_most_one_lap(to / worth - from / worth))
  expect steps_seen(from.zero_pad(4), to.zero_pad(4), :full_carry) == expected
}

type Scaled = Int where 0 <= it <= 99_999_999
type Decimals = Int where 0 <= it <= 6

// The number `scaled / 10^decimals`.
data Amount { scaled: Scaled, decimals: Decimals }

fn Amount.millionths(self) -> Int { @scaled * 10.pow(6 - @decimals) }
fn Amount.whole(self) -> Int { @scaled / 10.pow(@decimals) }

fn Amount.value(self) -> Text {
  fraction = (@scaled % 10.pow(@decimals)).zero_pad(@decimals)
  if @decimals == 0 { @whole().with_commas() } else { "{@whole().with_commas()}.{fraction}" }
}

test "it's geared between numbers of any shape, either way" (
  from: Amount,
  to: Amount,
  chosen: Direction?,
) {
  way = chosen?.sign else (to.millionths() - from.millionths()).sign()
  whole_count = "{max(from.whole(), to.whole())}".size
  var expected = List<F64>()
  for power in reverse -max(from.decimals, to.decimals)..whole_count {
    expected.push(at_most_one_lap(geared_steps(from.millionths(), to.millionths(), way, power + 6)))
  }

  expect steps_seen(from.value(), to.value(), :full_carry, chosen) == expected
}
