import system { FakeLog, FakeStdout }

test "README.md's first example finds the one freezing reading in its hour" {
  var stdout = FakeStdout.new()
  code = with Console = edit stdout, Log = FakeLog.new() { main() }
  expect code == 0
  expect stdout.out.utf8_lossy().lines() == ["[1800000060000, -300]"]
}
