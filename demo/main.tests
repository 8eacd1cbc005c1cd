import system { FakeLog, FakeStdout }

test "the freezer's morning has two episodes" {
  var stdout = FakeStdout.new()
  code = with Console = edit stdout, Log = FakeLog.new() { main() }
  expect code == 0
  expect stdout.out.utf8_lossy().lines() == [
    "08:40 too warm since 08:25",
    "09:15 over: 08:25 to 09:05, warning, peak -17.5, 6.0 degree-minutes",
    "09:35 too warm since 09:20",
    "09:35 critical",
    "09:55 no longer critical",
    "10:10 over: 09:20 to 10:00, critical, peak -6.5, 212.5 degree-minutes",
  ]
}
