fn journey(distance: Distance) -> Motion {
  var motion = Motion.at_rest(1s)
  motion.redirect(distance, 0s)
  motion
}

fn covered(motion: Motion, from: Duration, to: Duration) -> Int {
  motion.remaining(from) - motion.remaining(to)
}

test "a journey eases in and out" {
  motion = journey(3200)
  times = [-1s, 0s, 250ms, 500ms, 750ms, 1s, 24h]
  expect times.map(now => motion.remaining(now)) == [3200, 3200, 2700, 1600, 500, 0, 0]
}

test "going further the same way keeps the speed" {
  now = each(200ms, 500ms, 800ms)
  var motion = journey(3 * unit)
  before = covered(motion, now - 1ms, now)
  motion.redirect(motion.remaining(now) + unit, now)
  expect (covered(motion, now, now + 1ms) - before).abs() <= before / 20
}

test "the speed is kept through one redirection after another" {
  var motion = journey(3 * unit)
  for now in [300ms, 400ms, 700ms, 750ms] {
    before = covered(motion, now - 1ms, now)
    motion.redirect(motion.remaining(now) + unit, now)
    expect (covered(motion, now, now + 1ms) - before).abs() <= before / 50
  }
}

test "turning back starts from rest" {
  var motion = journey(unit)
  motion.redirect(-3200, 500ms)
  expect motion.remaining(750ms) == -2700
}

test "a brisk journey is brisker, the sooner it comes after the last one" {
  (now, left) = each((250ms, -2240), (500ms, -10_240), (750ms, -22_464), (1s, -32_768))
  var motion = journey(unit)
  motion.redirect_briskly(motion.remaining(now) - unit, now)
  expect motion.remaining(now + 500ms) == left
}

test "a fast motion doesn't overshoot a near stop" {
  var motion = journey(20 * unit)
  motion.redirect(800, 500ms)
  expect motion.remaining(1s) == 100
}

test "a motion never slips backward" (motion: Motion, a: Duration, b: Duration) {
  expect motion.remaining(max(a, b)).abs() <= motion.remaining(min(a, b)).abs()
}
