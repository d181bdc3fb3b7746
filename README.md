# odometer

A Stet package that animates a formatted number from one value to the next. You give it values,
character widths and the time, and it gives you the characters, offsets and opacities to draw. It
reads no clock and draws nothing itself.

## Start

Add it to your project, where DIR is this folder:

    stet add DIR ui/odometer

```stet
import ui/odometer { Display, Options, Widths }

fn main() {
  widths = Widths { usual: 12.0, exceptions: Map.of_pairs([(",", 5.0)]) }
  var display = Display("$999", Options { widths })
  display.set("$1,000", 0s)

  var now = 0s
  while not display.is_settled(now) {
    now += 200ms
    for column in display.frame(now).columns {
      for glyph in column.glyphs {
        Console.print("{now}: {glyph.character} at {glyph.x}, {glyph.y}, opacity {glyph.opacity}")
      }
    }
  }
}
```

Draw each glyph at `(left + glyph.x, baseline + glyph.y * line_height)`, with y growing downward, and
clip to one line. To align the right edge, use `left = right - frame.width`. The time is a Duration
since any starting point, such as `Clock.monotonic() - started`. Give `set` the current time, from the
clock that you give `frame`.

demo/main.stet draws six displays, among them a countdown and a scoreboard, as an animated picture, to
open in a browser:

    stet build demo/main.stet -o tmp/demo && tmp/demo > tmp/demo.svg

## Calls

| Call | What it does |
|-|-|
| `Display(value, options)` | Makes a display that has settled on a value. Start from `""` to have the first number roll in. |
| `set(value, now)` | Starts toward a new value, even in the middle of a roll. Repeating a value does no harm. |
| `set(value, now, direction: :up)` | The same, when the digits would mislead, as from `999K` to `1.0M` or `23:59` to `00:00`. |
| `Display.of_parts(parts, options)`, `set_parts(parts, now)` | The same two calls, for [a value in parts](#a-value-in-parts). |
| `frame(now)` | Returns the `width` and the `columns`. Each has a lasting `id`, an `x`, a `width`, an `opacity`, one or two `glyphs`, and the name of its `part`. |
| `is_settled(now)` | Says whether this is the last frame that you need to draw. |
| `value` | Is the latest value, or its parts' texts joined. |

| Option | Default | Meaning |
|-|-|-|
| `widths` | 1.0 each | Each character's width, in any unit. It has to be finite, and can't be negative. |
| `duration` | `600ms` | How long a column takes to roll, to arrive or to leave. It has to be more than zero. |
| `decimal_mark` | `'.'` | Where places are counted from. Use `','` for `1.234,50`. |
| `mode` | `:roll` | One of the three below. |

- **`:roll`** moves only the digits that changed, and moves [a clock](#clocks) as a clock does.
- **`:full_carry`** also turns the digits below them, so from 100 to 200 both zeros go round.
- **`:flap(Cycle(" 0123456789", flip: 80ms))`** puts each symbol of the cycle on a flap, which only
  advances, one symbol for each `flip`. Letters work too. A column's first glyph is the one that's
  leaving, and its `y` runs from 0 to 1 through a flip, so you can use it as a hinge's angle. `Cycle`
  fails with `BadCycle` if it's empty or repeats a symbol. `Display` and `set` fail with `NotInCycle`
  for a digit that the cycle lacks. Other characters outside the cycle just fade in and out.

A plain value is one number of any length, in any script's decimal digits, with text around it. Every
digit counts as part of the number, and a dash or an open parenthesis before it is read as a minus. So
give `9 m2`, `3 - 12` or `Inbox (10)` in parts. NOTES.md has the exact rules. Columns always run from
left to right.

For a price, a `set` and a `frame` together take about 7 µs. Time grows in step with the digits and the
parts, but with the square of a run of other characters that change, as in a label, so 10,000 of those
can take over a second.

## Clocks

From `2:00` to `1:59`, each wheel moves one step, and you needn't ask for that. When a colon (`:`) in a
number has a digit right before it, and exactly two digits right after it, the first of those two is a
**clock's tens**. So `1:05:09.3` has two, and `1:5`, `1:500` and `Lap:50` have none. Digits of any
script count.

A column that's a clock's tens in the last value or in the new one skips 6 to 9 on its way. Upward, 0
comes right after 5, and downward, 5 comes right after 0. That's one step like any other, and the
wheel's direction and duration are the usual ones. The limits are these:

- It's for `:roll` alone. Full carrying gears every wheel by ten, and flaps keep their cycle.
- The digits are read as one number, and if that goes against the time, the wheels go the long way. So
  **`1 day, 0:00:00` to `23:59:59` takes `direction: :down`, and `12:59:59` to `1:00:00` takes
  `direction: :up`,** as midnight does. Give none below zero, where the wheels follow the digits: `:down`
  would roll `-0:05` nine steps to `-0:06`.
- The hours' wheels have all ten digits, so from `23:59` up to `00:00` the 2 rolls eight steps.
- Only the shape counts. The 1 of `John 3:16` is a clock's tens, and so are the tens of hours in
  `1:23:59:59`. A colon in a label or in another part makes none, and nor does a full-width `：`.
- A digit above 5 isn't skipped if the last value or the new one has it there. So `0:59`, `0:60` and
  `1:00` are each one step apart.
- A wheel that's already spinning when its colon comes or goes leaves the step that it's on first, so
  it may still show the two digits that it was between. If its digit is unchanged, it finishes its
  whole roll as it was.

## A value in parts

To show several numbers on one display, say what the pieces are. Each part has a name and a text, and
they're drawn side by side, with no gap.

```stet
import ui/odometer { Display, Part }

fn score(home: Int, away: Int) -> List<Part> {
  [Part.number("home", "{home}"), Part.label("dash", " - "), Part.number("away", "{away}")]
}

fn main() {
  var board = Display.of_parts(score(98, 99))
  board.set_parts(score(98, 101), 0s)  // Only the away side rolls.

  for column in board.frame(300ms).columns {
    color = if column.part == "home" { "blue" } else { "white" }
    for glyph in column.glyphs { Console.print("{glyph.character} in {color} at {glyph.x}") }
  }
}
```

- **`Part.number(name, text)`** is read and animated as a plain value is, on its own. Add
  `direction: :up` or `:down` to choose its way. A plain value is one number with the empty name, so a
  display can go between the two forms.
- **`Part.label(name, text)`** is never a number, so its digits don't roll and its dash is nobody's
  minus. Its characters stay, arrive and leave as a prefix's do. In flap mode, its symbols in the cycle
  flip, matched from the left, and any others just fade, even digits.

Parts are paired by name. A new name arrives as if its text had been empty, and one that's gone leaves
where it stands, with its columns still naming it. If it returns in time, they're called back, unless
they would have to cross another part's. A name that changes between number and label is one part
leaving and another arriving. The options and the clock belong to the whole display.

A list that's refused changes nothing. It fails with a `BadPart`, which has the `name` of a part at
fault, and the `fault`:

| Fault | Meaning |
|-|-|
| `:repeated` | Two parts have this name. |
| `:reordered` | It has changed order with another name, and both are in the latest value. |
| `:not_in_cycle(digit)` | It's a number, and the flap cycle lacks this digit of it. |

## Values that arrive early

A value rises or falls against the last value, whatever is on show. A rising positive number always
sends the wheels upward, and so does a `direction` of `:up`. A falling one, or a `:down`, sends them
downward, with two exceptions, so that they catch up with a number that wavers. Both are for a wheel
that's on its way upward, even if it hasn't moved yet:

- If it has its new digit still ahead of it before its stop, it carries on upward and stops at that
  digit. So from a settled 0, a 9 and at once an 8 rolls up to 8.
- If it's a clock's tens, and its window has a digit above 5 that neither value has there, it carries
  on upward too, and goes round to its new digit if it has passed it.

They don't apply to a wheel that's at rest or is rolling downward, nor to one that full carrying sends
on a lap for this value. So one wheel may roll up while its neighbor rolls down, and a rise may still
send a lagging wheel the long way round.

While two values that are one apart take turns, such as `1999` and `2000`, the wheels that differ come
into step and rock together, as an odometer's would between the two.

## Limits

- **A clock that's set back freezes the display.** A value takes effect no sooner than the last one did,
  so after one that's dated an hour ahead, the display shows an old value for that hour. Use a monotonic
  clock.
- **Some times take a direction,** such as a timer's last day ending and a 12-hour clock at one
  o'clock. See [Clocks](#clocks).
- **A stopwatch's hundredths after a colon count as a clock's seconds.** From `0:01:20` to `0:01:90`,
  a wheel goes from 5 straight to 9. Write `0:01.20` to have all ten digits.
- **A small change that wavers across zero shows a larger one.** With `-0.2` and `0.1` in turn, the
  tenths rock between 6 and 7, since crossing zero sends that wheel nine steps each way.
- **Thousands of values a second delay catching up** by many seconds. It's only promised for up to a
  hundred in a duration, so set just the latest value before each frame.
- **Hebrew and Arabic words are drawn backward,** since columns always run from left to right. Draw
  such words yourself, beside the display.

## What's proved

These hold for every call that returns, however early a value arrives, and whether it's plain or in
parts. Those about digits and wheels hold for each number. The claims are on `set`, `set_parts` and
`frame` in odometer.stet, and those that compare frames are in proved.stet.

- **It settles on the latest value.** `is_settled` is true within one `duration` of the time that a
  value takes effect, or in flap mode one turn of the cycle if that's longer. From then on the frame
  never changes, and it spells the value byte for byte, part after part, with each glyph alone in its
  column, level and opaque. A value takes effect at the time that you give it, or at the last value's
  time if that's later, so a clock that's set back holds the display up.
- **Nothing jumps.** The frame at the moment that a value takes effect is the same before and after
  `set`, whichever parts arrive, leave or return. That the frames after it follow smoothly is only
  tested.
- **A place keeps its column.** A digit takes the column of the last value's digit in the same place,
  if that was in the same script. A column that both values use keeps its place, and no two columns
  of a frame share an id.
- **An unchanged digit stays still,** except in `:full_carry`. If it was already rolling, it
  finishes that roll just as it would have without the new value.
- **A rising positive number rolls upward,** a falling one rolls downward, and a `direction` that you
  give is obeyed. Each wheel whose digit changes is drawn moving only that way, for less than two
  laps. The only exceptions are the two wheels that carry on against a fall or a `:down`, as above.
  Those move only upward, and stop the first time that they come to their digit. In `:roll` a wheel at
  rest goes straight to its digit, so nine to zero is one step, and so is a clock's five to zero.
- **Only a clock's tens skips,** and only in `:roll`. A wheel that's a clock's tens in the last value
  or the new one skips 6 to 9, apart from either value's digit. Any other wheel skips nothing. That's
  proved for a wheel whose digit changes, once it has left the step that it was on. A clock's tens
  that's turned back on its way up shows no digit that it should skip, even on that step.
- **A timer's tens never shows a digit above 5,** in `:roll`, if every value so far has made it a
  clock's tens from 0 to 5. That doesn't cover a timer that drops its colon, as from `1:00` to `59`.
- **A rise that's taken straight back costs a wheel no ground,** in `:roll`, with positive values or given
  directions. A wheel that was at rest, or on its last stretch down from the higher value's digit, is
  still between the two values' digits. One that was on its way up has no further to go than it had, or
  is now between them. That leaves out a clock's tens that goes round, as above, and it doesn't prove
  that a wheel catches up.
- **Full carrying is geared.** From rest, each wheel turns as far as a geared odometer's would, less
  any laps after the first. A spinning wheel makes its lap too. That's proved for values with no minus
  sign and no `direction`, in each place that either value has, unless its script changes.
- **A flap only advances.** In two frames that are less than a flip apart, with no `set` between
  them, it has the same symbol, no higher than before, or else the next one in its cycle.
- **A part keeps to its own columns.** Each column gives its part's name, and never passes to another
  part. A new column has an id that no column has had. A number that's in two lists in a row is judged
  against its own last text, with its own direction, whatever the other parts do.
- **A refused value changes nothing,** in any part. A plain value is refused just when a flap cycle
  lacks one of its digits. A list is refused just when that's so of one of its numbers, or it repeats a
  name, or it changes the order of two names in the latest value.

The proofs take four things from the reader, which are only tested: where one character ends, which
characters are digits, which are the decimal mark and the minus sign, and which digits are a clock's
tens. So "rising", "place" and "a clock's tens" are proved of the number as it was read.

## What's only tested

- That a number among other parts is drawn exactly as a display of its own would be, apart from ids and
  sliding sideways.
- That a name that returns calls its columns back, that one that changes its kind doesn't, and where a
  new part stands among those that are leaving.
- That a label's digits don't roll, and that its characters come and go as a prefix's do.
- Which fault and which part a refusal names.
- That the wheels catch up while two positive values take turns, up to a hundred times in a duration,
  with no directions or with their true ones. From three durations on, each is within half a step of
  the stretch that it would roll through between them from rest, which has no digit that it skips.
- That if those two values are one apart in their last digit, the wheels that step between them are
  within a tenth of a step of one another from five durations on.
- That when a settled timer gains or loses one second, no wheel of its minutes or seconds moves more
  than one step, if its digits go the same way as the time, or it isn't below zero and is given the true
  direction. That's tried for every second of an hour in four formats, and with a direction around each
  hour of two days in four more.
- Which way the wheels roll, or carry on, when neither value is positive.
- Full carrying with a minus sign or a `direction`, and just how far a spinning wheel goes.
- That signs, units, separators and a flap's padding keep their columns.
- That `Cycle` keeps your symbols in order, that each of them gets a flap and doesn't just fade, and
  that a flap takes no more flips than it needs.
- That the display is smooth from frame to frame, and that a redirected wheel keeps its speed.
- The layout from left to right, and how columns widen and fade as they arrive and leave.
- That no text or time causes a panic.
- That a program that imports the package can be proved and released. test/importer.sh tries the two
  samples above, and a program that makes every call. An importer's first `stet prove` takes about half
  a minute, since it proves the claims of what it calls.

Widths and durations are checked at run time, and one that's out of range panics.
