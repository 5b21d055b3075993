import system { FakeLog, FakeStdout }

test "the demo finds where the heating starts" {
  var stdout = FakeStdout.new()
  code = with Console = edit stdout, Log = FakeLog.new() { main() }
  expect code == 0
  expect stdout.out.utf8_lossy().contains("Bend at 14.6 (13.6 to 15.8) °C\n")
}
