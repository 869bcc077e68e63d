import system { FakeLog, FakeStdout }

test "correcting every time makes things worse, and asking first pays off" {
  var stdout = FakeStdout.new()
  code = with Console = edit stdout, Log = FakeLog.new() { main() }
  expect code == 0
  printed = stdout.out.utf8_lossy()
  expect printed.contains("Past corrections made things worse.")
  expect printed.contains("After a shift of asking first:\nPast corrections paid off.")
}
