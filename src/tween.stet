// A width or an opacity that eases toward its target.
import ./motion { Motion, Period, to_float, unit }

pub type Tween { from: F64, pub readonly target: F64, pub readonly motion: Motion }

pub fn Tween.new(value: F64, duration: Period) -> Tween {
  Tween { from: value, target: value, motion: Motion.at_rest(duration) }
}

pub fn Tween.value(self, now: Duration) -> F64 {
  remaining = @motion.remaining(now)
  if remaining == 0 { return @target }
  if remaining == unit { return @from }
  @target + (@from - @target) * to_float(remaining)
}

pub fn Tween.is_settled(self, now: Duration) -> Bool { @motion.remaining(now) == 0 }

pub fn Tween.ease_to(edit self, target: F64, now: Duration) {
  claim identical(@value(now), (old self).value(now))
  claim if not target.is_nan() { @target == target }

  if target == @target { return }
  @from = @value(now)
  @target = target
  @motion.redirect(unit, now)
}
