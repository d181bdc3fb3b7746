# Notes

## Rules that must always hold
A value is a list of parts, and a plain one is a single number. The rules about digits and wheels hold
for each number.

1. Once it has settled, the display reads exactly the latest parts' texts, in order.
2. A new value never makes a column jump, whichever parts arrive, leave or return.
3. The ones stay the ones: a digit's column is decided by its place value.
4. A column whose digit is unchanged stays still, unless the caller asked for full carrying.
5. A rising positive number rolls upward, even from nine to zero, however early it arrives. "Rising"
   is judged against the last value, and not against what's on show.
6. A flap only ever advances through its cycle, and skips nothing.
7. A value that's refused leaves the display as it was, in every part.
8. While two positive values take turns, up to a hundred times in a duration, with no directions or
   with their true ones, the wheels catch up. From three durations on, each is within half a step of
   the stretch that it would roll through between those two values from rest, which leaves out any
   digit that it skips. If the values are one apart in their last digit, the wheels that step between
   them also come into step: from five durations on, they're within a tenth of a step of one another.
9. Parts never disturb each other. Apart from ids and sliding sideways, a number that keeps its kind
   and order is drawn exactly as a display of its own would be, given the same texts, directions and
   times.
10. No two columns share an id, and an id that has left is never used again, in any part.
11. In the default mode, when a settled timer gains or loses one second, no wheel of its minutes or
    seconds moves more than one step. That's for a timer whose digits, read as one number, go the same
    way as the time, or that's given the true direction. Below zero, it's given none.
12. In that mode, a display that's only given ordinary times, from `0:00` to `59:59`, never shows a
    digit above 5 in its tens of seconds, however early they arrive.
13. A program that imports the package can be proved and released.

## Other rules that a user would notice

### Reading a number
- The decimal mark is the last one that has a digit right after it, and no letter, `/`, `)` or other
  such mark right before it. So `Rs.50`, `S/.50` and `Loading...50` are fifty. With none, the last
  digit is the ones.
- A number is negative if `-`, `−`, `–` or an unclosed `(` comes before its first digit. A `-` or `–`
  between two letters of one script is a hyphen, so `Sub-total (net) 5` is positive. A trailing minus
  (`5-`) or a full-width one (`－５`) isn't seen.
- Those two rules are guesses, and the owner wants them left as they are. `Score - 10` is read as
  negative, and `№.9` as a fraction. A `direction` puts the roll right, but not the places.
- A digit that carries a mark, such as a keycap, doesn't count as a digit. An invisible joiner after a
  digit gets a column of its own, even in a label, as a direction mark does, so give those a width of
  zero.

### Columns
- A digit that isn't written counts as zero, so a new column rolls from 0 and a leaving one rolls to 0.
  A flap uses its cycle's first symbol instead. A leaving column can be called back.
- A digit in another script gets a new column.
- If a settled display's prefix or suffix only gains characters, or only loses some, all the rest keep
  their columns. Otherwise they're matched from the left, which may fade one out that could have
  stayed: from `5 € ▲` to `5 M €`, the blanks stay and the € fades out and in.
- A still column slides sideways when a column to its left changes width.

### Wheels
- While neither value is positive, the wheels follow the digits, so -5 to -6 is one step up and not
  nine down. From negative to positive is up, and from positive to negative is down. So a countdown
  rolls down to 0, and then up to -1.
- A redirected wheel takes a whole duration again. Sent the way that it's going, it carries on past its
  old stop, and keeps its speed unless it would overshoot. It always has less than two laps to go. With
  thousands of redirections in one duration, rounding slows it, even to a halt.
- A wheel turns back from rest, unless it's on its last step and is sent to the other end of that step.
  Then it's *rocked*: it sets off at once, and the sooner after its last change, the faster (rule 8).
- A wheel that carries on upward against a fall (README.md) drops any lap that it owed. If it has passed
  the new digit, but would come round to it again before its stop, the digit counts as still ahead. A
  leaving wheel carries on to 0 in the same way, and so do a negative number's wheels when they would
  be sent downward.

### Clocks
- Being a clock's tens belongs to the column. So one that arrives or leaves as a clock's tens skips
  too, and a column of another script in the same place doesn't, unless it's one itself.
- A clock's tens that hasn't reached the last value's digit yet still passes through it, even if it's
  above 5. If a wheel is sent upward while it's in the middle of skipping that digit, it goes round by
  way of it, even if that takes a lap (rule 8).

### Full carrying
- If the wheels are sent against the digits, full carrying wraps round at the highest digit that
  changes, and leaves the ones above it still.

### Flaps
- Flaps fall downward, whichever way the number goes, and have no full carrying. A flip that has begun
  always finishes.
- Symbols of the cycle just before the number hold the places of leading digits, so from ` 9` to `10`
  the blank flips to 1. Numbers with no digits are matched from the right, back to the last character
  that isn't in the cycle. Blanks in a label are never the next part's padding.
- Flaps in a prefix or suffix are always matched from the left.

### Parts
- A part that arrives where others are leaving stands to the right of them.
- A name that returns can't cross a part that stays, even one that came after it left. If two names
  that return together would have to cross, the one that stands on the left is called back.
- Once a name has arrived anew, or changed between number and label, its earlier columns are never
  called back. So for a moment two runs of columns can give the same name.
- A part whose name is gone has no direction, whatever it was last given.
- The order of names counts for a refusal even if a text is empty or a part changes its kind. A name
  that's still leaving doesn't count.
- A list with several faults is refused for a repeated name first, then for a missing digit, and then
  for its order.
