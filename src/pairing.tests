import ./reading { Reading }

// Writes each pair as its old character and its new one, with _ for one that's missing.
fn paired(from: Str, to: Str) -> Text {
  slots = Reading.of(from, '.').cells.map(cell => Slot.settled(0, cell, Options {}))
  names = pair_up(slots, Reading.of(to, '.').cells).map(pair => match pair {
    :stays(slot, cell) => "{slot.face.target().character()}{cell.symbol.character()}"
    :arrives(cell) => "_{cell.symbol.character()}"
    :leaves(slot) => "{slot.face.target().character()}_"
  })

  names.join(" ")
}

test "digits are paired by place value" {
  expect paired("987", "1,234") == "_1 _, 92 83 74"
  expect paired("9.87", "12.3") == "_1 92 .. 83 7_"
  expect paired("5%", "4.9%") == "54 _. _9 %%"
  expect paired(".5", "7") == "_7 ._ 5_"
}

test "a currency keeps its column on either side of a sign" {
  expect paired("$9", "$10") == "$$ _1 90"
  expect paired("$5", "-$5") == "_- $$ 55"
  expect paired("$5", "$-5") == "$$ _- 55"
  expect paired("($5)", "$5") == "(_ $$ 55 )_"
}

test "a new character doesn't push out others to take a column further on" {
  expect paired("R$ 5", "- R$ 5") == "_- _  RR $$    55"
  expect paired("+R$ 5", "- R$ 5") == "_- _  +_ RR $$    55"
  expect paired("- R$ 5", "R$ 5") == "-_  _ RR $$    55"
}

test "a column that can't show the new character is replaced" {
  expect paired("1K", "1M") == "11 _M K_"
  expect paired("1", "१") == "_१ 1_"
}

test "either value may be empty" {
  expect paired("", "12") == "_1 _2"
  expect paired("12", "") == "1_ 2_"
}
