# odometer

A Stet package that animates a formatted number from one value to the next. You give it values,
character widths and the time, and it gives you the characters, offsets and opacities to draw. It
reads no clock and draws nothing itself.

## Start

Add it to your project, where DIR is this folder:

    stet add DIR ui/odometer

```stet
import ui/odometer { Display, Options, Widths }

fn main() {
  widths = Widths { usual: 12.0, exceptions: Map.of_pairs([(",", 5.0)]) }
  var display = Display("$999", Options { widths })
  display.set("$1,000", 0s)

  var now = 0s
  while not display.is_settled(now) {
    now += 200ms
    for column in display.frame(now).columns {
      for glyph in column.glyphs {
        Console.print("{now}: {glyph.character} at {glyph.x}, {glyph.y}, opacity {glyph.opacity}")
      }
    }
  }
}
```

Draw each glyph at `(left + glyph.x, baseline + glyph.y * line_height)`, with y growing downward, and
clip to one line. To align the right edge, use `left = right - frame.width`. The time is a Duration
since any starting point, such as `Clock.monotonic() - started`. Give `set` the current time, from the
clock that you give `frame`.

demo/main.stet draws four displays as an animated picture, to open in a browser:

    stet build demo/main.stet -o tmp/demo && tmp/demo > tmp/demo.svg

## Calls

| Call | What it does |
|-|-|
| `Display(value, options)` | Makes a display that has settled on a value. Start from `""` to have the first number roll in. |
| `set(value, now)` | Starts toward a new value, even in the middle of a roll. Repeating a value does no harm. |
| `set(value, now, direction: :up)` | The same, when the digits would mislead, as from `999K` to `1.0M` or `23:59` to `00:00`. |
| `frame(now)` | Returns the `width` and the `columns`. Each has a lasting `id`, an `x`, a `width`, an `opacity` and one or two `glyphs`. |
| `is_settled(now)` | Says whether this is the last frame that you need to draw. |
| `value` | Is the latest value. |

| Option | Default | Meaning |
|-|-|-|
| `widths` | 1.0 each | Each character's width, in any unit. It has to be finite, and can't be negative. |
| `duration` | `600ms` | How long a column takes to roll, to arrive or to leave. It has to be more than zero. |
| `decimal_mark` | `'.'` | Where places are counted from. Use `','` for `1.234,50`. |
| `mode` | `:roll` | One of the three below. |

- **`:roll`** moves only the digits that changed.
- **`:full_carry`** also turns the digits below them, so from 100 to 200 both zeros go round.
- **`:flap(Cycle(" 0123456789", flip: 80ms))`** puts each symbol of the cycle on a flap, which only
  advances, one symbol for each `flip`. Letters work too. A column's first glyph is the one that's
  leaving, and its `y` runs from 0 to 1 through a flip, so you can use it as a hinge's angle. `Cycle`
  fails with `BadCycle` if it's empty or repeats a symbol. `Display` and `set` fail with `NotInCycle`
  for a digit that the cycle lacks. Other characters outside the cycle just fade in and out.

A value is one number of any length, in any script's decimal digits, with any text around it. For a
score such as `3 - 12`, use a display for each side. For a price, a `set` and a `frame` together take
about 7 µs. Time grows in step with the digits, but with the square of a run of other characters that
all change, so 10,000 of those take over a second.

## What's proved

These hold for every call that returns.

- A settled frame shows exactly the characters that were read from the latest value, in order, each
  alone in its column, level and opaque.
- The frame at the moment that a value takes effect is the same before and after `set`.
- A rise to a positive number chooses up, and a fall from one chooses down. A wheel that's sent to
  another digit goes the way that it's told, and never slips back or overshoots.
- A wheel or a flap that's given the symbol it already had is left alone, unless a lap is asked for.
- A flap's progress through its cycle never goes backward.
- A refused value changes nothing, and only flap mode refuses any.

## What's only tested

- Reading text into characters, places and a sign, and that a place keeps its column.
- That `set` gives each wheel the right direction and laps. Full carrying is compared with a geared
  odometer's arithmetic.
- That the display settles in time, that it's smooth from frame to frame, and that a flap skips nothing.
- The layout from left to right, and the glyphs of a moving column.
- That no text or time causes a panic.

Widths and durations are checked at run time, and one that's out of range panics.
