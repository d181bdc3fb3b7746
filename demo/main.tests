import system { FakeLog, FakeStdout }

test "the demo prints a picture with every frame of every scene" {
  var stdout = FakeStdout.new()
  code = with Console = edit stdout, Log = FakeLog.new() { main() }
  picture = stdout.out.utf8_lossy()
  expect code == 0 and picture.starts_with("<svg ")
  expect picture.count("<g transform=") == 4 * frame_count
}

test "the projector matches the film" {
  expect projector.text().contains("{frame_count * frame_time} steps({frame_count})")
  expect projector.text().contains("-{frame_count * frame_pitch}px")
}
