# Reviews

## 2027-01-08, at ad43ec6

I read the code and the claims, and drove the library from a caller that isn't committed.

- 80,000 random lists of parts with odd text, in all three modes: no panic, jump or wrong settled text.
- A number among other parts against a display of its own: they differ only when a returning name
  would have to cross another part, as NOTES.md says.
- Clocks in 66 sets of digits, and with signs, fractions, hours, words and no minutes.
- Two values in turn after random histories, which found the bug below, and three values in turn.
- Values of 300,000 digits, and lists of 40,000 parts: under a second each.

### Bug: a clock's tens can stay on 6 to 9 for as long as two times take turns

**Input.** With the default options, start settled on `75`. From time 0, set `0:59` and `1:00` in turn,
every 100 ms, with no direction.

**Right answer.** From 1.8 s on, the tens of seconds have just 5 and 0 in their window, or are within
half a step of that. NOTES.md's rule 8 and README.md promise that from three durations on, a wheel is
within half a step of the stretch that it would roll through between the two values from rest. Here
that's the one step from 5 to 0, since a clock's tens skips 6 to 9 and neither value has a 7.

**What it did.** The tens stay on the 7. At 1.8 s, 10 s and 10 minutes, the 7 is within 0.04 of a line
of its resting place, so the timer reads 70-odd seconds. It does settle once the values stop. Started
from `45`, it catches up as it should.

It also happens every 16 to 400 ms, from `99` (on the 9), and from `0:60` (on the 6). No value needs to
have a digit above 5 there, as with a timer that drops its minutes below `1:00`. Start settled on
`1:10`, set `30` at 0 and `10` at 100 ms, and from 300 ms set `1:00` and `59` in turn every 100 ms. At
2.1 s, 10.3 s and 60.3 s, the tens are about halfway between 7 and 8.

### For the owner to decide

README.md or NOTES.md names each of these gaps, so they aren't bugs, but they could hurt a user.

- **Right directions can strand the wheels.** Start on `500K`, and every 100 ms set `999K` with `:down`
  and `1.0M` with `:up` in turn. That's README.md's own use for a direction. After a minute the wheels
  still read about 500. With no direction, they read about 445.
- **A clock that's set back freezes the display on an old value.** Start on `1`, set `2` at 1 h, and
  then set `3` at 2 s. Frames read `1` until 1 h comes round again, with no failure. One time that's
  wrongly far ahead does the same. A caller who uses a monotonic clock, as README.md suggests, is safe.
- **A 12-hour clock spins backward at one o'clock.** From `12:59:59` to `1:00:00` is a fall, so the
  tens roll down five steps and the ones nine. It takes a `direction`, as midnight does.
- **A stopwatch's hundredths after a colon count as a clock's tens.** From `0:01:20` to `0:01:90` the
  wheel goes from 5 straight to 9. Such a wheel also meets the bug above: from `0:02:87`, with `0:02:00`
  and `0:01:59` in turn every 50 ms, it stays on the 8.

## 2027-01-08, at 05b0a78

A second review, of what the first left out. I added the package to new projects, as a user would, and
drove it from there. None of that is committed.

- README.md's two samples, the demo, and an importer's `stet build`, `test`, `prove` and `release`,
  which found the bug below.
- 180,000 frames against the package before clocks (73b7108), with no colons in `:roll` and with them in
  the other modes: all are the same, and a price takes about as long (5 µs).
- Every prefix, suffix and label of up to six characters, from three, that only gains or only loses
  some: the rest keep their columns.
- 12,000 runs of two values in turn, at even and uneven times, with positive numbers, negative ones and
  ordinary times (judged on a rim of six): each wheel catches up.
- Random walks, stopwatches, counters at up to 50,000 values a second, labels that change every frame,
  a cycle of 3,000 symbols, and the least and greatest times and durations: no panic or stall.

### Bug: a program that imports the package can't be released

**Input.** Follow README.md's "Start". Make a project with `stet new app tool`, run
`stet add DIR ui/odometer` in it, and make either of README.md's samples its src/main.stet. Delete the
starter's src/rules.stet, src/main.tests and test/run.sh, so that it has no claim of its own. Run
`stet release`.

**Right answer.** A release, since SPEC.md asks for "a package that other programs import". With the
package as it was before clocks (73b7108), the same steps release the first sample.

**What it did.** It builds no release, and exits with 1:

    release: FAILED: the claim at deps/ui.odometer/src/proofs/pairing.stet:154 isn't proved.

That's `digits_keep_columns`, where "the search reached its limit", and over 40 claims are held up by
it. All three importers that I tried fail in this way. So do `stet prove`, `stet prove --thorough
--fresh` and `stet release --no-tests`, and copying proofs/found into the importer doesn't help.

An importer's `stet build`, `stet run`, `stet test` and `stet prove deps` pass. So does the package's own
`stet prove`, and with `--thorough` even without proofs/found, so the gate doesn't see this.

### For the owner to decide

The rules as written allow these, or name the gap, but they could hurt a user.

- **Every wheel can have caught up while the number is far off.** Start on `2990`, and set `2000` and
  `1999` in turn every 16 ms. The nearest digits still read 2990 after 30 s, and from `1000` they read
  1000. By a minute, all four wheels are halfway through their step. Rule 8 holds throughout, since it
  judges each wheel alone, and each is at one end or the other of its step.
- **A timer with days spins the wrong way as its last day ends.** From `1 day, 0:00:00` to `23:59:59`,
  which is how Python prints them, is read as a rise. The tens of minutes and seconds roll up five steps
  and the ones nine, and a gained second rolls them down as far. `1d 0:00:00` and `1.00:00:00` do the
  same. Rule 11 has no exception for this, but README.md does say that every digit counts as part of the
  number. With `:down`, the first of these moves its minutes and seconds one step.
- **A small change that wavers across zero shows a larger one.** Start on `0.1`, and set `-0.2` and
  `0.1` in turn every 100 ms. At 10 s and at a minute, the tenths are between 6 and 7, since crossing
  zero sends that wheel nine steps each way.
- **Very frequent values delay catching up.** Start on `150`, and set `200` and `199` in turn, 4,000
  times a second. The tens are nearest to 5 at 1.8 s, 6 at 5 s and 8 at 20 s. A hundred such values on
  each frame's time, 60 times a second, leave them on 7 at 5 s. A thousand a second is fine.
- **Hebrew and Arabic words are drawn backward.** `שלום 5` has its first letter in the leftmost column.

## Since those reviews

Both bugs are fixed, and so are the stranding by right directions and the wheels that caught up one by
one. README.md gives each of the other gaps as a limit.
