test "columns that have left are forgotten" {
  var display = Display("")
  for second in 0..500 {
    display.set("{Char.of(u32(0x4e00 + second)) else 'x'}", second * 1s)
  }

  expect display.strips is [strip] and strip.slots.size == 2
}

test "parts that have left are forgotten" {
  var display = Display("")
  for second in 0..500 {
    display.set_parts([Part.number("{second}", "1")], second * 1s)
  }

  expect display.strips.size == 2
}
