# Reviews

## 2027-01-08, at ad43ec6

I read the code and the claims, and drove the library from a caller that isn't committed.

- 80,000 random lists of parts with odd text, in all three modes: no panic, jump or wrong settled text.
- A number among other parts against a display of its own: they differ only when a returning name
  would have to cross another part, as NOTES.md says.
- Clocks in 66 sets of digits, and with signs, fractions, hours, words and no minutes.
- Two values in turn after random histories, which found the bug below, and three values in turn.
- Values of 300,000 digits, and lists of 40,000 parts: under a second each.

### Bug: a clock's tens can stay on 6 to 9 for as long as two times take turns

**Input.** With the default options, start settled on `75`. From time 0, set `0:59` and `1:00` in turn,
every 100 ms, with no direction.

**Right answer.** From 1.8 s on, the tens of seconds have just 5 and 0 in their window, or are within
half a step of that. NOTES.md's rule 8 and README.md promise that from three durations on, a wheel is
within half a step of the stretch that it would roll through between the two values from rest. Here
that's the one step from 5 to 0, since a clock's tens skips 6 to 9 and neither value has a 7.

**What it did.** The tens stay on the 7. At 1.8 s, 10 s and 10 minutes, the 7 is within 0.04 of a line
of its resting place, so the timer reads 70-odd seconds. It does settle once the values stop. Started
from `45`, it catches up as it should.

It also happens every 16 to 400 ms, from `99` (on the 9), and from `0:60` (on the 6). No value needs to
have a digit above 5 there, as with a timer that drops its minutes below `1:00`. Start settled on
`1:10`, set `30` at 0 and `10` at 100 ms, and from 300 ms set `1:00` and `59` in turn every 100 ms. At
2.1 s, 10.3 s and 60.3 s, the tens are about halfway between 7 and 8.

### For the owner to decide

README.md or NOTES.md names each of these gaps, so they aren't bugs, but they could hurt a user.

- **Right directions can strand the wheels.** Start on `500K`, and every 100 ms set `999K` with `:down`
  and `1.0M` with `:up` in turn. That's README.md's own use for a direction. After a minute the wheels
  still read about 500. With no direction, they read about 445.
- **A clock that's set back freezes the display on an old value.** Start on `1`, set `2` at 1 h, and
  then set `3` at 2 s. Frames read `1` until 1 h comes round again, with no failure. One time that's
  wrongly far ahead does the same. A caller who uses a monotonic clock, as README.md suggests, is safe.
- **A 12-hour clock spins backward at one o'clock.** From `12:59:59` to `1:00:00` is a fall, so the
  tens roll down five steps and the ones nine. It takes a `direction`, as midnight does.
- **A stopwatch's hundredths after a colon count as a clock's tens.** From `0:01:20` to `0:01:90` the
  wheel goes from 5 straight to 9. Such a wheel also meets the bug above: from `0:02:87`, with `0:02:00`
  and `0:01:59` in turn every 50 ms, it stays on the 8.
