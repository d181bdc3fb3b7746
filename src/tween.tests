test "a tween eases to exactly its target" {
  var tween = Tween(0.1, 1s)
  tween.ease_to(0.7, 0s)
  expect tween.value(0s) == 0.1 and tween.value(1s) == 0.7
  expect (tween.value(500ms) - 0.4).abs() < 1e-9
}

test "a new target starts from the current value, and the same one changes nothing" {
  var tween = Tween(0.0, 1s)
  tween.ease_to(1.0, 0s)
  tween.ease_to(1.0, 250ms)
  tween.ease_to(0.0, 500ms)
  expect tween.value(500ms) == 0.5
  expect not tween.is_settled(1s) and tween.is_settled(1500ms)
}

test "a tween that gets a new target on every frame keeps up" {
  var tween = Tween(0.0, 1s)
  for tick in 0..100 {
    tween.ease_to(if tick % 2 == 0 { 1.0 } else { 1.1 }, tick * 16ms)
  }

  expect tween.value(1600ms) > 0.9
}
