// Plays two values in turn, for the tests of catching up and of coming into step.
import odometer { Direction, Display, Frame }
import ./helpers { digit_columns, opposite }

// In milliseconds, of which the default duration has 600.
pub type Gap = Int where 0 <= it <= 660

// A value, and how long it stands before the next one arrives.
pub data Turn { value: Text, lasts: Duration, direction: Direction? = none }

pub fn even_turns(first: Str, second: Str, lasts: Duration) -> [Turn; 2] {
  [Turn { value: first, lasts }, Turn { value: second, lasts }]
}

// Two waits that come to 12ms at least, which is a hundred values in the default duration.
pub fn within_rate_limit(first: Duration, second: Duration) -> (Duration, Duration) {
  (first, max(second, 12ms - first))
}

// How two values take turns. The second is given the opposite of the first's direction, if any.
pub data Rhythm { gaps: (Gap, Gap), is_hurried: Bool = false, first_way: Direction? = none }

pub fn Rhythm.turns(self, first: Str, second: Str) -> [Turn; 2] {
  (one, other) = if @is_hurried { (@gaps.0 % 4 * 6, @gaps.1 % 4 * 6) } else { @gaps }
  waits = within_rate_limit(one * 1ms, other * 1ms)
  [
    Turn { value: first, lasts: waits.0, direction: @first_way },
    Turn { value: second, lasts: waits.1, direction: @first_way.map(opposite) },
  ]
}

// The digits may mislead, as those of 999K and 1.0M do, so either direction can be the true one.
pub fn Rhythm.starts_high(self, first: Int, second: Int) -> Bool {
  if @first_way is some(way) { way is :up } else { first > second }
}

// A display on which two values take turns for good.
pub type Wavering {
  display: Display,
  turns: [Turn; 2],
  start: Duration,
  due: Duration,
  count: Int = 0,

  // The latest column of each place that either value has, by its power of ten.
  pub readonly ids: Map<Int, Int> = Map(),
}

// The values of `history` come first, from time zero, and then the turns begin.
pub fn Wavering.new(
  take display: Display,
  take turns: [Turn; 2],
  history: [Turn] = [],
) -> Wavering {
  var start = 0s
  for turn in history {
    display.set(turn.value, start, turn.direction)
    start += turn.lasts
  }

  Wavering { display, turns, start, due: start }
}

// The frame this long after the turns began, once every value that's due has been set.
pub fn Wavering.frame_after(edit self, elapsed: Duration) -> Frame {
  now = @start + elapsed
  while @due <= now {
    turn = @turns[@count % 2]
    @display.set(turn.value, @due, turn.direction)
    for power, column in digit_columns(@display) { @ids[power] = column.id }
    @count += 1
    @due += turn.lasts
  }

  @display.frame(now)
}
