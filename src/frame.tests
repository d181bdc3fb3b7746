const widths = Widths { usual: 10.0, exceptions: Map.of_pairs([("1", 6.0)]) }

fn one_to_two(offset: Int) -> View {
  View { current: Symbol.of("1"), next: Symbol.of("2"), offset }
}

test "columns stand side by side, with their glyphs centered" {
  resting = Pose { id: 7, width: 6.0, opacity: 1.0, view: one_to_two(0) }
  rolling = Pose { id: 8, width: 8.0, opacity: 0.5, view: one_to_two(-unit / 4) }
  frame = lay_out([resting, rolling].map(pose => NamedPose { part: "", pose }), widths)
  expect frame.width == 14.0
  expect frame.columns.map(column => (column.id, column.x)) == [(7, 0.0), (8, 6.0)]
  expect frame.columns[0].glyphs == [Glyph { character: "1", x: 0.0, y: 0.0, opacity: 1.0 }]
  expect frame.columns[1].glyphs == [
    Glyph { character: "1", x: 7.0, y: -0.25, opacity: 0.375 },
    Glyph { character: "2", x: 5.0, y: 0.75, opacity: 0.125 },
  ]
}
