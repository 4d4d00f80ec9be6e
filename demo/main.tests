import system { FakeLog, FakeStdout }

test "the day fits, and the busier one is refused" {
  var stdout = FakeStdout.new()
  code = with Console = edit stdout, Log = FakeLog.new() { main() }
  printed = stdout.out.utf8_lossy()
  expect code == 0
  expect printed.contains("Arranged: 0 crowded windows")
  expect printed.contains("too common to fit: sunroof: 10 in the batch, and room for 8")
}
