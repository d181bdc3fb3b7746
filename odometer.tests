test "columns that have left are forgotten" {
  var display = Display("")
  for second in 0..500 {
    display.set("{Char.of(u32(0x4e00 + second)) else 'x'}", second * 1s)
  }

  expect display.strip.slots.size == 2
}
