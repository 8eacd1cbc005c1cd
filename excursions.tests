import ./tests/helpers { freezer, minute, reading, series, story, summary }

// It has no critical level and no longest silence, and any recovery ends a breach.
const warning_only = Limit {
  side: :above,
  warning: Level { trigger: -18, recovery: -20, min_duration: 10m },
}

test "an episode opens once it has lasted, and is dated from its first breaching reading" {
  pairs: List<(Int, Value)> = [(0, -19), (5, -17), (14, -17), (15, -17), (20, -17), (30, -20)]
  expect story(warning_only, pairs)
    == ["15 opened 5.. warning", "30 closed 5..30 warning, peak (5, -17), excess 25"]
}

test "a short breach is forgotten" {
  expect story(warning_only, [(0, -17), (9, -17), (10, -21), (11, -17), (20, -17), (21, -21)]) == []
}

test "one spike before a long silence isn't an episode" {
  expect story(warning_only, [(0, 30), (600, -21)]) == []
}

test "with no minimum duration, the first breaching reading opens the episode" {
  limit = Limit { side: :below, warning: Level { trigger: 2, recovery: 3 } }
  expect story(limit, [(0, 2), (1, 1.9), (2, 2.5), (3, 3)])
    == ["1 opened 1.. warning", "3 closed 1..3 warning, peak (1, 1.9), excess 0.1"]
}

test "wandering opens nothing, even after a breaching reading" {
  expect story(warning_only, [(0, -19), (60, -18), (120, -19)]) == []
  expect story(warning_only, [(0, -17), (5, -19), (60, -19), (120, -21)]) == []
}

test "a freezer that hovers around its limit has one episode" {
  pairs = List.filled_by(200, n => (n, if n % 2 == 0 { Value.units(-17_900_000) } else { -18.1 }))
  expect story(warning_only, pairs)
    == ["10 opened 0.. warning", "finished 0.. warning, peak (0, -17.9), excess 10"]
}

test "readings may share a time, and count in the order given" {
  limit = Limit { side: :above, warning: Level { trigger: 0, recovery: 0 } }
  expect story(limit, [(7, 1), (7, 0), (7, 1)]) == [
    "7 opened 7.. warning",
    "7 closed 7..7 warning, peak (7, 1), excess 0",
    "7 opened 7.. warning",
    "finished 7.. warning, peak (7, 1), excess 0",
  ]
}

test "a reading that goes back in time is refused, and changes nothing" {
  var monitor = Monitor.new(warning_only)
  _ = monitor.add(reading(0, -17))
  _ = monitor.add(reading(10, -17))
  before = monitor.current()
  expect before is not none
  expect monitor.add(reading(9, -25)) fails OutOfOrder { at: minute(9), previous: minute(10) }
  expect monitor.add(reading(9, -25)) fails OutOfOrder { at: minute(9), previous: minute(10) }
  expect monitor.current() == before
}

test "the refusal of a late reading says which time is whose" {
  var monitor = Monitor.new(warning_only)
  _ = monitor.add(reading(10, -17))
  _ = monitor.add(reading(9, -17)) catch refusal {
    expect "{refusal}"
      == "a reading at 1970-01-01T00:09:00.000Z came after one at 1970-01-01T00:10:00.000Z"
    return
  }

  panic("the late reading was accepted")
}

test "a monitor can't be made for a bad limit" {
  expect Monitor.new(Limit { ..warning_only, side: :below }) fails :recovery_beyond_trigger
}

const patient = Limit { ..warning_only, min_recovery: 30m }

test "a brief recovery is joined, and a lasting one closes the episode as of when it began" {
  pairs: List<(Int, Value)> = [
    (0, -17),
    (10, -17),
    (20, -21),
    (49, -17),
    (50, -21),
    (79, -21),
    (80, -21),
  ]
  expect story(patient, pairs)
    == ["10 opened 0.. warning", "80 closed 0..50 warning, peak (0, -17), excess 21"]
}

test "a breach after a lasting recovery is a new episode" {
  pairs: List<(Int, Value)> = [(0, -17), (10, -17), (20, -21), (50, -17), (60, -17)]
  expect story(patient, pairs) == [
    "10 opened 0.. warning",
    "50 closed 0..20 warning, peak (0, -17), excess 20",
    "60 opened 50.. warning",
    "finished 50.. warning, peak (50, -17), excess 10",
  ]
}

test "short breaches add up when only brief recoveries part them" {
  pairs: List<(Int, Value)> = [(0, -17), (6, -21), (7, -17), (10, -17), (11, -17)]
  expect story(patient, pairs)
    == ["11 opened 0.. warning", "finished 0.. warning, peak (0, -17), excess 10"]
}

test "the recovery between two spikes doesn't count as time in breach" {
  expect story(patient, [(0, -17), (1, -21), (25, -17), (26, -21), (99, -21)]) == []
}

test "wandering after a recovery neither closes the episode nor restarts the recovery" {
  pairs: List<(Int, Value)> = [(0, -17), (10, -17), (20, -21), (25, -19), (500, -19), (501, -21)]
  expect story(patient, pairs)
    == ["10 opened 0.. warning", "501 closed 0..20 warning, peak (0, -17), excess 20"]
}

test "a series that stops during a brief recovery ends its episode there" {
  expect story(patient, [(0, -17), (10, -17), (20, -21)])
    == ["10 opened 0.. warning", "finished 0..20 warning, peak (0, -17), excess 20"]
}

// Returns the one episode of a series, which must stay open to the end.
fn last_episode(limit: Limit, readings: [Reading]) -> Episode {
  var monitor = Monitor.new(limit)
  for next in readings { _ = monitor.add(next) }
  monitor.finish() else panic("no episode is open")
}

test "the peak and the excess include the time before confirmation, and every joined breach" {
  episode = last_episode(patient, [
    reading(0, -12),  // 6 degrees for 2 minutes
    reading(2, -19),
    reading(10, -17),  // 1 degree for 10 minutes
    reading(20, -30),
    reading(25, -12),  // 6 degrees for 3 minutes
    reading(28, -21),
  ])

  expect episode.peak == reading(0, -12)
  expect episode.excess.to_float(1m) == 40.0
  expect episode.excess.to_float(1s) == 2400.0
}

test "of two readings at one time, the first can be the peak, and the second is held" {
  expect find_episodes(freezer, series([(0, -16), (15, -12), (15, -17), (20, -16)])).map(summary)
    == ["0.. warning, peak (15, -12), excess 35"]
}

test "a forgotten spike leaves nothing in the next episode" {
  readings = [reading(0, 20), reading(1, -21), reading(2, -17), reading(12, -16)]
  episode = last_episode(warning_only, readings)
  expect episode.peak == reading(12, -16) and episode.excess.to_float(1m) == 10.0
}

test "under a lower limit, the peak is the lowest reading and the excess is positive" {
  limit = Limit { side: :below, warning: Level { trigger: 2, recovery: 3 } }
  episode = last_episode(limit, [reading(0, 1.5), reading(60, -1), reading(120, 2.5)])
  expect episode.peak == reading(60, -1) and episode.excess.to_float(1h) == 3.5
}

test "the widest breach for the longest time has an exact excess" {
  (lowest, highest) = (Value.units(Int.min_value()), Value.units(Int.max_value()))
  (side, trigger, value) = each((Side.above, lowest, highest), (Side.below, highest, lowest))
  first = Moment.epoch() - (1 << 59) * 1us
  last = Moment.epoch() + (1 << 59) * 1us
  limit = Limit { side, warning: Level { trigger, recovery: trigger } }
  episode = last_episode(limit, [Reading { at: first, value }, Reading { at: last, value }])
  expect episode.excess.units == i128(0xffff_ffff_ffff_ffff) * (1 << 60)
}

test "an excess converts to any unit of time, however small or large it is" {
  // It's a millionth of a degree for a microsecond.
  expect Excess { units: 1 }.to_float(1us) == 0.000001
  expect Excess { units: 3_000_000_000 }.to_float(2ms) == 1.5
  expect Excess { units: i128(1 << 60) * (1 << 40) * 1_000_000 }.to_float(1us) == 2.0.powi(100)
  expect Excess {}.to_float(24h) == 0.0
}

const nested = Limit {
  ..patient,
  critical: Level { trigger: -10, recovery: -12, min_duration: 2m },
}

test "an episode escalates and eases by the critical level's own recovery, and keeps its worst" {
  pairs: List<(Int, Value)> = [
    (0, -17),
    (10, -9),
    (12, -9),
    (13, -11),
    (60, -11),
    (61, -12),
    (91, -12),
    (92, -21),
    (122, -21),
  ]

  expect story(nested, pairs) == [
    "10 opened 0.. warning",
    "12 escalated",
    "91 eased",
    "122 closed 0..92 critical, peak (10, -9), excess 559",
  ]
}

test "a critical breach opens the episode early, dated from the first warning reading" {
  expect story(nested, [(0, -17), (1, -9), (3, -9)])
    == ["3 opened 0.. critical", "3 escalated", "finished 0.. critical, peak (1, -9), excess 19"]
}

test "an episode that opened as critical stays open when it eases" {
  limit = Limit { ..nested, min_recovery: 0s }
  expect story(limit, [(0, -9), (2, -9), (3, -17), (4, -20)]) == [
    "2 opened 0.. critical",
    "2 escalated",
    "3 eased",
    "4 closed 0..4 critical, peak (0, -9), excess 28",
  ]
}

test "a short critical spike is the peak, but not the worst level" {
  episode = last_episode(nested, [reading(0, -17), reading(10, 5), reading(11, -17)])
  expect episode.peak.value == 5 and episode.worst == :warning
}

test "a critical reading never eases an episode" {
  expect story(nested, [(0, -9), (2, -9), (3, -15), (300, -9)])
    == ["2 opened 0.. critical", "2 escalated", "finished 0.. critical, peak (0, -9), excess 918"]
}

const vaccine_fridge = Limit {
  side: :below,
  warning: Level { trigger: 2, recovery: 3, min_duration: 10m },
  critical: Level { trigger: 0, recovery: 1, min_duration: 5m },
  min_recovery: 5m,
  max_silence: 30m,
}

test "an episode on the cold side escalates, eases and closes" {
  pairs: List<(Int, Value)> = [(0, 1), (5, -1), (10, -2), (15, 1), (20, 1.5), (25, 3), (30, 4)]
  expect story(vaccine_fridge, pairs) == [
    "10 opened 0.. critical",
    "10 escalated",
    "20 eased",
    "30 closed 0..25 critical, peak (10, -2), excess 47.5",
  ]
}

test "the episode after a critical one starts as a warning again" {
  var monitor = Monitor.new(nested)
  for next in [reading(0, -9), reading(2, -9), reading(3, -21)] { _ = monitor.add(next) }
  expect monitor.severity() == :critical
  _ = monitor.add(reading(40, -17))
  expect monitor.severity() is none
  _ = monitor.add(reading(50, -17))
  expect monitor.severity() == :warning and monitor.current()?.worst == :warning
}

test "a whole series gives its closed episodes, and then the one that's still open" {
  readings = [
    reading(0, -17),
    reading(10, -17),
    reading(20, -21),
    reading(30, -17),
    reading(40, -17),
  ]
  expect find_episodes(warning_only, readings).map(summary)
    == ["0..20 warning, peak (0, -17), excess 20", "30.. warning, peak (30, -17), excess 10"]
  expect find_episodes(warning_only, []) == []
}

test "a whole series is refused if it's unsorted or its limit is bad" {
  expect find_episodes(warning_only, [reading(1, -25), reading(0, -25)]) fails OutOfOrder { .. }
  bad = Limit { ..warning_only, side: :below }
  expect find_episodes(bad, []) fails BadLimit.recovery_beyond_trigger
}

// The rest show rules that may surprise a user, for a limit with no longest silence.

const watchful = Limit {
  ..warning_only,
  critical: Level { trigger: -10, recovery: -12, min_duration: 5m },
  min_recovery: 10m,
}

test "the silence before a recovery only counts as a breach if another breach follows soon" {
  expect story(watchful, [(0, -17), (9, -17), (20, -21), (40, -21)]) == []
  expect story(watchful, [(0, 30), (600, -21), (620, -21)]) == []
  expect story(watchful, [(0, 30), (600, -21), (605, -17), (606, -21), (620, -21)])
    == ["605 opened 0.. warning", "620 closed 0..606 warning, peak (0, 30), excess 28801"]
}

test "a silence after a critical reading counts toward the excess, but not the worst level" {
  episode = last_episode(watchful, [reading(0, 30), reading(600, -17)])
  expect episode.worst == :warning and episode.excess.to_float(1m) == 48.0 * 600.0
}

test "time spent wandering can make two spikes an episode, or a short recovery a lasting one" {
  expect story(watchful, [(0, -17), (1, -19.9), (600, -17), (601, -21), (620, -21)])
    == ["600 opened 0.. warning", "620 closed 0..601 warning, peak (0, -17), excess 2"]
  expect story(watchful, [(0, -17), (10, -17), (11, -20), (12, -18), (21, -17), (31, -17)]) == [
    "10 opened 0.. warning",
    "21 closed 0..11 warning, peak (0, -17), excess 11",
    "31 opened 21.. warning",
    "finished 21.. warning, peak (21, -17), excess 10",
  ]
}

test "an episode stays open for as long as the value wanders after its recovery" {
  expect story(watchful, [(0, -17), (10, -17), (11, -21), (30, -19), (9000, -19)])
    == ["10 opened 0.. warning", "finished 0..11 warning, peak (0, -17), excess 11"]
}

test "a critical spike that ends a lasting recovery keeps the alarm critical, or else closes it" {
  pairs: List<(Int, Value)> = [
    (0, -9),
    (5, -9),
    (10, -15),
    (20, -9),
    (21, -15),
    (31, -9),
    (32, -15),
    (42, -15),
  ]

  expect story(watchful, pairs) == [
    "5 opened 0.. critical",
    "5 escalated",
    "42 eased",
    "finished 0.. critical, peak (0, -9), excess 198",
  ]
  expect story(watchful, [(0, -9), (5, -9), (10, -21), (20, -9)])
    == ["5 opened 0.. critical", "5 escalated", "20 closed 0..10 critical, peak (0, -9), excess 90"]
}

test "a 32-bit float at the trigger is a breach, unless it's rounded to the sensor's places" {
  limit = Limit { side: :above, warning: Level { trigger: 100.3, recovery: 100 } }
  x: F32 = 100.3
  value = Value.from_float(F64(x), :half_even) else panic("that fits")
  rounded = value.round(1, :half_even) else panic("that fits")
  expect value == 100.300003 and find_episodes(limit, [reading(0, value)]).size == 1
  expect find_episodes(limit, [reading(0, rounded)]) == []
}

test "one reading from the far future is accepted, and the true ones after it are refused" {
  var monitor = Monitor.new(watchful)
  _ = monitor.add(reading(0, -17))
  _ = monitor.add(reading(50_000_000, -17))
  expect monitor.add(reading(5, -21)) fails OutOfOrder { .. }
  expect monitor.severity() == :warning
}
