import system { FakeLog, FakeStdout }

test "a looser limit scans less, and finds the same cities" {
  var stdout = FakeStdout.new()
  code = with Console = edit stdout, Log = FakeLog.new() { main() }
  expect code == 0
  expect stdout.out.utf8_lossy().lines() == [
    "limit 1: scanned 5, found Amsterdam, Brussels, London, Paris",
    "limit 8: scanned 4, found Amsterdam, Brussels, London, Paris",
  ]
}
