# Notes

## Open questions about the spec
- **Which way does a negative number roll?** The spec speaks only of positive ones. While neither
  value is positive, the wheels follow the digits, so -5 to -6 is one step up and not nine down.
  From negative to positive is up, and from positive to negative is down.
- **What does a spinning column do when a new value leaves its digit unchanged?** It can't stay still
  between two digits. It finishes the roll that it was making, even if the new value goes the other way.
- **Is an early value "rising" against the last value, or against what's on show?** Against the last value.
- **How far does full carrying turn a column?** A column that a geared odometer would turn all the way
  round makes one extra lap, however many the real one would make.
- **What does flap mode do with a character that isn't in the cycle?** A digit is refused. Anything
  else is a printed label, which fades in and out and never turns into another character.

## Rules that must always hold
1. Once it has settled, the display reads exactly the latest value.
2. A new value never makes a column jump.
3. The ones stay the ones: a digit's column is decided by its place value.
4. A column whose digit is unchanged stays still, unless I asked for full carrying.
5. A rising positive number rolls upward, even from nine to zero.
6. A flap only ever advances through its cycle, and skips nothing.
7. A value that's refused leaves the display as it was.
