import system { FakeLog, FakeStdout }

test "the freezer's morning has two episodes, and a third in which the sensor dies" {
  var stdout = FakeStdout.new()
  code = with Console = edit stdout, Log = FakeLog.new() { main() }
  expect code == 0
  expect stdout.out.utf8_lossy().lines() == [
    "08:40 too warm since 08:25",
    "09:15 over: 08:25 to 09:05, warning, peak -17.5, 6.0 degree-minutes",
    "09:35 too warm since 09:20",
    "09:35 critical",
    "09:55 no longer critical",
    "10:10 over: 09:20 to 10:00, critical, peak -6.5, 212.5 degree-minutes",
    "10:30 too warm since 10:15",
    "10:50 no reading since 10:30",
    "11:00 readings are back, after a gap from 10:30",
    "11:25 no reading since 11:05",
    "unfinished: 10:15 to 11:05 (not recovered), warning, peak -14, 45.0 degree-minutes, "
      + "30 minutes unobserved",
  ]
}

fn poll(minute: Int, value: Value) -> Poll { Poll { at: Moment.epoch() + minute * 1m, value } }

test "a late reading is logged, and the open episode still closes" {
  var stdout = FakeStdout.new(), log = FakeLog.new()
  with Console = edit stdout, Log = edit log {
    watch([poll(0, -17), poll(15, -17), poll(14, -17), poll(20, -21), poll(30, -21)])
  }

  expect stdout.out.utf8_lossy().lines() == [
    "00:15 too warm since 00:00",
    "00:30 over: 00:00 to 00:20, warning, peak -17, 20.0 degree-minutes",
  ]
  expect log.lines == [
    `skipped: "a reading at 1970-01-01T00:14:00.000Z came after one at 1970-01-01T00:15:00.000Z"`,
  ]
}
