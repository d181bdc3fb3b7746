import system { FakeLog, FakeStdout }

test "the demo prints a picture with every frame of every scene" {
  var stdout = FakeStdout.new()
  code = with Console = edit stdout, Log = FakeLog.new() { main() }
  picture = stdout.out.utf8_lossy()
  expect code == 0 and picture.starts_with("<svg ")
  expect picture.count("<g transform=") == 6 * frame_count
}

test "the projector matches the film" {
  expect projector.text().contains("{frame_count * frame_time} steps({frame_count})")
  expect projector.text().contains("-{frame_count * frame_pitch}px")
}

fn picture_at(title: Str, now: Duration) -> Text {
  scene = scenes().first_where(its => its.title == title) else panic("no such scene")
  play(scene)[now / frame_time].text()
}

test "the scoreboard gives each side its color" {
  settled = picture_at("Scoreboard", 1500ms)
  expect settled.count(color_of("home")) == 2 and settled.count(color_of("away")) == 3
}

test "the countdown passes a whole minute with one step of each wheel" {
  halfway = picture_at("Countdown", 3300ms)
  glyphs = halfway.split_text("</text>").list().map(glyph => glyph.last_bytes(1))
  expect glyphs.join("") == "12:5090>"
}
