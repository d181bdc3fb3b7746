# odometer

This Stet package animates a score, a price, a counter or a timer from one value to the next, so that
its digits roll like an odometer's wheels. You give it formatted values, character widths and the time,
and it gives you the characters to draw, with their positions and opacities. It reads no clock and
draws nothing itself, so it works with any graphics.

## Animating a number

Add the package to your project, where DIR is this folder:

    stet add DIR ui/odometer

Make a `Display`, call `set` with each new value, and draw each `frame` until it has settled.

```stet
import ui/odometer { Display, Options, Widths }

fn main() {
  var display = Display("$19", Options { widths: Widths { usual: 12.0 } })
  display.set("$20", 0s)

  var now = 0s
  while not display.is_settled(now) {
    now += 300ms
    for column in display.frame(now).columns {
      for glyph in column.glyphs {
        Console.print("{now}: {glyph.character} at ({glyph.x}, {glyph.y}), opacity {glyph.opacity}")
      }
    }
  }
}
```

This prints two frames. In the first, the 1 and the 9 are halfway out at the top, and the 2 and the 0
are halfway in from below. In the second, the display has settled.

```text
300ms: $ at (0, 0), opacity 1
300ms: 1 at (12, -0.5), opacity 0.5
300ms: 2 at (12, 0.5), opacity 0.5
300ms: 9 at (24, -0.5), opacity 0.5
300ms: 0 at (24, 0.5), opacity 0.5
600ms: $ at (0, 0), opacity 1
600ms: 2 at (12, 0), opacity 1
600ms: 0 at (24, 0), opacity 1
```

Draw each glyph at `(left + glyph.x, baseline + glyph.y * line_height)`, with y growing downward, and
clip to one line. To align the right edge, use `left = right - frame.width`. The time is a Duration
since any starting point, such as `Clock.monotonic() - started`. Give `set` the current time, from the
clock that you give `frame`.

A value is one number of any length, in any script's decimal digits, and it may have text around it.
NOTES.md has the exact rules for reading one.

demo/main.stet draws six displays, among them a countdown and a scoreboard, as an animated picture that
you can open in a browser:

    stet build demo/main.stet -o tmp/demo && tmp/demo > tmp/demo.svg

## Calls and options

| Call | What it does |
|-|-|
| `Display(value, options)` | Makes a display that has settled on a value. Start from `""` to have the first number roll in. |
| `set(value, now)` | Starts toward a new value, even in the middle of a roll. Repeating a value does no harm. |
| `set(value, now, direction: :up)` | Does the same, and chooses [which way the wheels roll](#which-way-the-wheels-roll). |
| `Display.of_parts(parts, options)`, `set_parts(parts, now)` | Do the same for [a value in parts](#a-value-in-parts). |
| `frame(now)` | Returns the `width` and the `columns`. Each has a lasting `id`, an `x`, a `width`, an `opacity`, one or two `glyphs`, and the name of its `part`. |
| `is_settled(now)` | Says whether this is the last frame that you need to draw. |
| `value` | Is the latest value, or its parts' texts joined. |

| Option | Default | Meaning |
|-|-|-|
| `widths` | 1.0 each | Each character's width, in any unit, as in `Widths { usual: 12.0, exceptions: Map.of_pairs([(",", 5.0)]) }`. A width that's negative or isn't finite panics. |
| `duration` | `600ms` | How long a column takes to roll, to arrive or to leave. A duration of zero or less panics. |
| `decimal_mark` | `'.'` | Where places are counted from. Use `','` for `1.234,50`. |
| `mode` | `:roll` | One of the three below. |

- **`:roll`** moves only the digits that changed.
- **`:full_carry`** also turns the digits below them, so from 100 to 200 both zeros go round.
- **`:flap(Cycle(" 0123456789", flip: 80ms))`** puts each symbol of the cycle on a split flap, which
  advances one symbol for each `flip`. Letters work too. A column's first glyph is the one that's
  leaving, and its `y` runs from 0 to 1 through a flip, so you can use it as a hinge's angle. `Cycle`
  fails with `BadCycle` if it's empty or repeats a symbol. `Display` and `set` fail with `NotInCycle`
  for a digit that the cycle lacks. Any other character outside the cycle fades in and out, and never
  turns into another.

## A value in parts

To show several numbers on one display, or words that mustn't be read as part of a number, give the
value as a list of parts. Each has a name and a text, and they're drawn side by side, with no gap.

```stet
import ui/odometer { Display, Part }

fn score(home: Int, away: Int) -> List<Part> {
  [Part.number("home", "{home}"), Part.label("dash", " - "), Part.number("away", "{away}")]
}

fn main() {
  var board = Display.of_parts(score(98, 99))
  board.set_parts(score(98, 101), 0s)  // Only the away side rolls.

  for column in board.frame(300ms).columns {
    color = if column.part == "home" { "blue" } else { "white" }
    for glyph in column.glyphs { Console.print("{glyph.character} in {color} at {glyph.x}") }
  }
}
```

- **`Part.number(name, text)`** is read and animated on its own, as a plain value is, and it can take a
  `direction` too. A plain value is one number with the empty name, so a display can go between the two
  forms.
- **`Part.label(name, text)`** is never a number, so its digits don't roll and its dash is nobody's
  minus. Its characters stay, arrive and leave as the text before a number does. In flap mode, its
  symbols in the cycle flip, matched from the left, and any others just fade, even digits.

Parts are paired by name. A new name arrives as if its text had been empty, and one that's gone leaves
where it stands, with its columns still naming it. If it returns in time, they're called back, unless
they would have to cross another part's. A name that changes between number and label is one part
leaving and another arriving. The options and the time belong to the whole display.

A list that's refused fails with a `BadPart`, which has the `name` of a part at fault, and the `fault`:

| Fault | Meaning |
|-|-|
| `:repeated` | Two parts have this name. |
| `:reordered` | It has changed order with another name, and both are in the latest value. |
| `:not_in_cycle(digit)` | It's a number, and the flap cycle lacks this digit of it. |

## Which way the wheels roll

A positive number that rises sends its wheels upward, and one that falls sends them downward. It's
compared with the last value, whatever is on show. Give a `direction` of `:up` or `:down` when the
digits would mislead, as from `999K` to `1.0M`.

A value may arrive while the wheels are still rolling. If it sends them downward, a rising wheel that
still has its new digit ahead *carries on* upward and stops there, even if it hasn't moved yet, unless
full carrying sends it on a lap. So from a settled 0, a 9 and at once an 8 rolls up to 8, and one wheel
may roll up while its neighbor rolls down. There's no such exception for a rise, which may send a
lagging wheel the long way round.

Carrying on lets the wheels catch up with a number that wavers. While two values that are one apart
take turns, such as `1999` and `2000`, the wheels that differ come into step and rock together, as an
odometer's would between the two.

## Clocks and timers

In `:roll`, a time rolls as a clock does, so from `2:00` to `1:59` each wheel moves one step. You
needn't ask for that. Full carrying still gears every wheel by ten, and flaps keep their cycle.

A time's digits are read as one number, and where that goes against the time, the wheels go the long
way. So give `direction: :up` from `23:59` to `00:00` and from `12:59:59` to `1:00:00`, and give
`direction: :down` from `1 day, 0:00:00` to `23:59:59`. Give none below zero, where `:down` would roll
`-0:05` nine steps to `-0:06`.

When a colon (`:`) in a number has a digit right before it, and exactly two digits right after it, the
first of those two is a *clock's tens*. So `1:05:09.3` has two, and `1:5`, `1:500` and `Lap:50` have
none. Digits of any script count, but a full-width `：` doesn't, and nor does a colon in another part.

A column that's a clock's tens in the last value or in the new one skips 6 to 9, so 5 and 0 are one
step apart. These cases only come up if a value has a digit above 5 there, or its colon comes or goes:

- It doesn't skip either value's own digit. So `0:59`, `0:60` and `1:00` are each one step apart.
- If it's already spinning when its colon comes or goes, it keeps the two digits that it's between
  until it has left that step, so from between 5 and 0 it has to go round to reach a 7. If its digit is
  unchanged, it finishes its whole roll as it was, even through 6 to 9.
- If it's sent downward while it's rising past a digit that it should skip, it carries on upward, and
  goes round to its new digit if it has passed it.

## Limits

- **The text around a number can be misread.** Every digit counts as part of the number, and a dash or
  an open parenthesis before it is a minus. So give `9 m2`, `3 - 12` or `Inbox (10)` in parts.
- **Hebrew and Arabic words are drawn backward,** since columns always run from left to right. Draw
  such words yourself, beside the display.
- **Setting the time back freezes the display.** A value takes effect at the time that you give it, or
  at the last value's time if that's later. So after one that's dated an hour ahead, the display shows
  an old value for that hour. Use a monotonic clock.
- **A clock is known only by its shape.** The 1 of `John 3:16` is a clock's tens, and so are the tens
  of hours in `1:23:59:59`. From `0:01:20` to `0:01:90`, a stopwatch's wheel goes from 5 straight to 9,
  so write `0:01.20` to have all ten digits.
- **The hours' wheels have all ten digits,** so from `23:59` up to `00:00` the 2 rolls eight steps.
- **A small change that wavers across zero shows a larger one.** With `-0.2` and `0.1` in turn, the
  tenths rock between 6 and 7, since crossing zero sends that wheel nine steps each way.
- **Thousands of values a second delay catching up** by many seconds, so set just the latest value
  before each frame.
- **A very long text that changes is slow.** For a price, a `set` and a `frame` together take about
  7 µs, and that grows in step with the digits and the parts. But it grows with the square of a run of
  other characters that change, so 10,000 of those can take over a second.

## What's proved

These hold for every call that returns, however early a value arrives, and whether it's plain or in
parts. Those about digits and wheels hold for each number. The claims about one call are in
odometer.stet, and the others are in proved.stet, under the same headings as here.

- **It settles on the latest value.** `is_settled` is true within one `duration` of the time that a
  value takes effect, or in flap mode one turn of the cycle if that's longer. From then on the frame
  never changes, and it spells the value byte for byte, part after part, with each glyph alone in its
  column, level and opaque.
- **Nothing jumps.** The frame at the moment that a value takes effect is the same before and after
  `set`, whichever parts arrive, leave or return.
- **A place keeps its column.** The ones stay the ones: a digit takes the column of the last value's
  digit in the same place, if that was in the same script. A column that both values use keeps its
  place, and no two columns of a frame share an id.
- **An unchanged digit stays still,** except in `:full_carry`. If it was already rolling, it finishes
  that roll just as it would have without the new value.
- **A rising positive number rolls upward,** a falling one rolls downward, and a `direction` that you
  give is obeyed. Each wheel whose digit changes is drawn moving only that way, for less than two laps,
  unless it carries on. Then it moves only upward, and stops the first time that it comes to its digit.
  In `:roll` a wheel at rest goes straight to its digit, so nine to zero is one step, and so is a
  clock's five to zero.
- **Only a clock's tens skips,** and it skips just the digits that [Clocks and timers](#clocks-and-timers)
  says. That's proved for a wheel whose digit changes, once it has left the step that it was on. A
  clock's tens that's turned back on its way up shows no digit that it should skip, even on that step.
- **A timer's tens never shows a digit above 5,** in `:roll`, if every value so far has made it a
  clock's tens from 0 to 5. That doesn't cover a timer that drops its colon, as from `1:00` to `59`.
- **A number that rises and falls back leaves no wheel further behind.** Say that it goes from 5 to 8
  and back to 5, however quickly. A wheel that was resting on the 5, or coming down to it from no higher
  than the 8, is still between those two digits. One that was still rolling up to the 5 has no further
  to go than it had, or is now between them. That's proved in `:roll`, for positive values or given
  directions, but not for a clock's tens that has to go round.
- **Full carrying is geared.** From rest, each wheel turns as far as a geared odometer's would, less
  any laps after the first. A spinning wheel makes its lap too. That's proved for values with no minus
  sign and no `direction`, in each place that either value has, unless its script changes.
- **A flap only advances.** In two frames that are less than a flip apart, with no `set` between them,
  it has the same symbol, no higher than before, or else the next one in its cycle.
- **A part keeps to its own columns.** Each column gives its part's name, and never passes to another
  part. A new column has an id that no column has had. A number that's in two lists in a row is judged
  against its own last text, with its own direction, whatever the other parts do.
- **A refused value changes nothing,** in any part. A plain value is refused just when a flap cycle
  lacks one of its digits, and a list just when it has one of the three faults.

## What's only tested

- Reading a text is only tested: where one character ends, which characters are digits, which are the
  decimal mark and the minus sign, and which digits are a clock's tens. So "rising", "place" and "a
  clock's tens" above are proved of the number as it was read.
- The display moves smoothly from frame to frame, and a wheel that's sent further keeps its speed.
- Columns are laid out from left to right, and widen and fade as they arrive and leave.
- Signs, units, separators and a flap's padding keep their columns.
- The wheels catch up while two positive values take turns, up to a hundred times in a duration, with
  no directions or with their true ones. From three durations on, each is within half a step of the
  digits that it would roll through between them from rest.
- If those two values are one apart in their last digit, the wheels that step between them are within a
  tenth of a step of one another from five durations on.
- When a settled timer gains or loses one second, no wheel of its minutes or seconds moves more than one
  step, so long as its directions are those that [Clocks and timers](#clocks-and-timers) asks for.
  That's tried for every second of an hour in four formats, and with a direction around each hour of
  two days in four more.
- The wheels roll the right way, or carry on, when neither value is positive.
- Full carrying is geared with a minus sign or a `direction` too, and a spinning wheel goes no further
  than it should.
- `Cycle` keeps your symbols in order, each of them gets a flap and doesn't just fade, and a flap takes
  no more flips than it needs.
- A number among other parts is drawn exactly as a display of its own would be, apart from ids and
  sliding sideways.
- A name that returns calls its columns back, one that changes its kind doesn't, and a new part stands
  where it should among those that are leaving.
- A label's digits don't roll, and its characters come and go as the text before a number does.
- A refusal names the right fault and the right part.
- No text or time causes a panic.
- A program that imports the package can be proved and released. test/importer.sh tries the two samples
  above, and a program that makes every call. An importer's first `stet prove` takes about half a
  minute, since it proves the claims of what it calls.
