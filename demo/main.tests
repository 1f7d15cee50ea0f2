import system { FakeLog, FakeStdout }

test "the caption is in just one of the three frames" {
  var stdout = FakeStdout.new()
  code = with Console = edit stdout, Log = FakeLog.new() { main() }
  picture = stdout.out.utf8_lossy()
  expect code == 0
  expect picture.count(">RIV<") == 3 and picture.count(">Zoë Lindqvist<") == 1

  // The last frame's clock shows 78:15.
  expect picture.contains(">78<") and picture.contains(">15<")
}
