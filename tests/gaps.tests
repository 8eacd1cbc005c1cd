// Gaps in the readings, as a user sees them.
import excursions {
  BadLimit, Gap, Level, Limit, Monitor, OutOfOrder, Reading, Severity, Value, find_episodes,
  find_gaps,
}
import ./helpers { feed, freezer, minute, reading, series, summary }

fn gap(before: (Int, Value), after: (Int, Value)) -> Gap {
  Gap { before: reading(before.0, before.1), after: reading(after.0, after.1) }
}

test "there's a gap only when readings are more than the longest silence apart" {
  expect find_gaps(freezer, series([(0, -15), (30, -15)])) == []
  expect find_gaps(freezer, series([(0, -15), (31, -15)])) == [gap((0, -15), (31, -15))]
  just_late = Reading { at: minute(30) + 1us, value: -15 }
  expect find_gaps(freezer, [reading(0, -15), just_late]).size == 1
}

test "a series' gaps are listed in order, each with both of its readings" {
  expect find_gaps(freezer, series([(0, 30), (600, -21), (605, -17)])) == [gap((0, 30), (600, -21))]
  expect find_gaps(freezer, series([(0, 1), (0, 2), (40, 3), (80, 4), (80, 5)]))
    == [gap((0, 2), (40, 3)), gap((40, 3), (80, 4))]
  expect find_gaps(freezer, []) == [] and find_gaps(freezer, [reading(500, -21)]) == []
}

test "without a longest silence there are no gaps" {
  expect find_gaps(Limit { ..freezer, max_silence: none }, series([(0, -15), (4320, -16)])) == []
}

test "gaps are refused for the same fault as episodes" {
  unsorted = series([(0, -21), (90, -21), (50, -21), (40, -21)])
  expect find_gaps(freezer, unsorted) fails OutOfOrder { at: minute(50), previous: minute(90) }
  expect find_episodes(freezer, unsorted) fails OutOfOrder { at: minute(50), previous: minute(90) }

  bad = Limit { ..freezer, max_silence: 0s }
  expect find_gaps(bad, unsorted) fails BadLimit.silence_not_positive
  expect find_episodes(bad, unsorted) fails BadLimit.silence_not_positive
}

fn episodes(pairs: [(Int, Value)], limit: Limit = freezer) -> List<Text> {
  find_episodes(limit, series(pairs)).map(summary)
}

test "the longest silence counts toward a breach, but a gap doesn't" {
  expect episodes([(0, -15), (30, -15)]) == ["0.. warning, peak (0, -15), excess 90"]
  expect episodes([(0, -15), (31, -15)]) == []
  expect episodes([(0, -8), (31, -8)]) == []
}

test "a gap forgets a breach that hasn't opened an episode" {
  doors: List<(Int, Value)> = [(0, -15), (4320, -16), (4335, -16)]
  expect find_gaps(freezer, series(doors)) == [gap((0, -15), (4320, -16))]
  expect episodes(doors) == ["4320.. warning, peak (4320, -16), excess 30"]
  expect episodes([(0, 30), (600, -21), (605, -17)]) == []
}

test "a forgotten breach isn't continued by wandering, or joined across a brief recovery" {
  expect episodes([(0, -16), (14, -16), (50, -19), (70, -16)]) == []
  patient = Limit { ..freezer, min_recovery: 60m }
  expect episodes([(0, -16), (14, -22), (50, -16), (55, -16)], patient) == []
}

test "an unconfirmed critical breach is timed afresh after a gap" {
  pairs: List<(Int, Value)> = [(0, -16), (15, -16), (20, -8), (24, -8), (100, -8), (104, -8)]
  expect episodes(pairs) == ["0.. warning, peak (20, -8), excess 120, 76 unobserved"]
  expect episodes(pairs + [(105, -8)]) == ["0.. critical, peak (20, -8), excess 130, 76 unobserved"]
}

test "after a gap, only a critical reading starts the critical count" {
  pairs: List<(Int, Value)> = [(0, -16), (15, -16), (20, -8), (100, -11), (105, -8)]
  expect episodes(pairs) == ["0.. warning, peak (20, -8), excess 75, 80 unobserved"]
  expect episodes(pairs + [(110, -8)]) == ["0.. critical, peak (20, -8), excess 125, 80 unobserved"]
}

test "a brief recovery with a gap in it is still joined" {
  patient = Limit { ..freezer, min_recovery: 60m }
  expect episodes([(0, -16), (15, -16), (20, -22), (60, -16), (65, -22)], patient)
    == ["0..65 warning, peak (0, -16), excess 50, 40 unobserved"]
}

test "a gap is unobserved time if it comes before the episode's end, and not if it comes after" {
  expect episodes([(0, -16), (15, -16), (100, -22), (110, -22)])
    == ["0..100 warning, peak (0, -16), excess 30, 85 unobserved"]
  expect episodes([(0, -16), (15, -16), (20, -22), (200, each(-16, -19, -22))])
    == ["0..20 warning, peak (0, -16), excess 40"]
}

test "an episode's gaps add up, and the next episode has none of them" {
  expect episodes([(0, -16), (15, -16), (50, -19), (90, -22), (130, -16), (145, -16)]) == [
    "0..90 warning, peak (0, -16), excess 30, 75 unobserved",
    "130.. warning, peak (130, -16), excess 30",
  ]
}

test "a power cut is reported once, and the alarm stays critical through it" {
  var monitor = Monitor.new(freezer)
  expect feed(edit monitor, [(0, -8), (5, -8)]) == ["5 opened 0.. critical", "5 escalated"]
  expect monitor.tick(minute(35)) == []
  expect monitor.tick(minute(36)) == [:silent(reading(5, -8))]
  expect monitor.tick(minute(300)) == []
  expect monitor.silent_since() == reading(5, -8) and monitor.severity() == :critical
  expect feed(edit monitor, [(605, -6), (610, -22), (620, -22)]) == [
    "605 resumed (5, -8) (605, -6)",
    "620 closed 0..610 critical, peak (605, -6), excess 110, 600 unobserved",
  ]
}

test "a critical breach that a gap interrupts escalates no sooner than it has lasted again" {
  var monitor = Monitor.new(freezer)
  expect feed(edit monitor, [(0, -16), (15, -16), (20, -8), (24, -8)]) == ["15 opened 0.. warning"]
  expect feed(edit monitor, [(100, -8), (104, -8), (105, -8)])
    == ["100 silent (24, -8)", "100 resumed (24, -8) (100, -8)", "105 escalated"]
}

test "a gap that hadn't been reported is silent and resumed, ahead of the close" {
  var monitor = Monitor.new(freezer)
  expect feed(edit monitor, [(0, -16), (15, -16), (20, -22), (200, -16)]) == [
    "15 opened 0.. warning",
    "200 silent (20, -22)",
    "200 resumed (20, -22) (200, -16)",
    "200 closed 0..20 warning, peak (0, -16), excess 40",
  ]
}

test "one reading can end a gap, close an episode, and open the next as critical" {
  var monitor = Monitor.new(Limit {
    ..freezer,
    warning: Level { trigger: -18, recovery: -20 },
    critical: Level { trigger: -10, recovery: -12 },
  })

  expect feed(edit monitor, [(0, -16), (5, -22)]) == ["0 opened 0.. warning"]
  expect feed(edit monitor, [(100, -5)]) == [
    "100 silent (5, -22)",
    "100 resumed (5, -22) (100, -5)",
    "100 closed 0..5 warning, peak (0, -16), excess 10",
    "100 opened 100.. critical",
    "100 escalated",
  ]
  expect monitor.current().map(summary) == "100.. critical, peak (100, -5), excess 0"
}

test "wandering after a gap leaves a recovered episode open" {
  var monitor = Monitor.new(freezer)
  expect feed(edit monitor, [(0, -16), (15, -16), (20, -22), (200, -19)])
    == ["15 opened 0.. warning", "200 silent (20, -22)", "200 resumed (20, -22) (200, -19)"]
  expect monitor.current()?.end == minute(20)
}

test "a recovery that began unseen is timed from the reading that shows it" {
  var monitor = Monitor.new(freezer)
  expect feed(edit monitor, [(0, -16), (15, -16), (100, -22), (110, -22)]) == [
    "15 opened 0.. warning",
    "100 silent (15, -16)",
    "100 resumed (15, -16) (100, -22)",
    "110 closed 0..100 warning, peak (0, -16), excess 30, 85 unobserved",
  ]
}

test "a recovery from the critical level is timed through a gap, but a spike doesn't ease it" {
  (value, severity) = each<(Value, Severity)>((-15, :warning), (-11, :critical), (-8, :critical))
  var monitor = Monitor.new(freezer)
  _ = feed(edit monitor, [(0, -8), (5, -8), (6, -15), (100, value)])
  expect monitor.severity() == severity
}

test "stored readings withdraw a silence, and a refused one doesn't" {
  var monitor = Monitor.new(freezer)
  expect monitor.tick(minute(500)) == []
  expect feed(edit monitor, [(0, -16)]) == []
  expect monitor.tick(minute(60)) == [:silent(reading(0, -16))]
  expect monitor.add(reading(-1, -16)) fails OutOfOrder { .. }
  expect monitor.silent_since() == reading(0, -16)
  expect feed(edit monitor, [(10, -16)]) == ["10 withdrawn"]
  expect monitor.silent_since() is none
  expect feed(edit monitor, [(20, -16)]) == ["20 opened 0.. warning"]
  expect monitor.current().map(summary) == "0.. warning, peak (0, -16), excess 40"
  expect monitor.tick(minute(60)) == [:silent(reading(20, -16))]
}

test "a stored reading resumes if it still leaves a gap, and an earlier time ends no silence" {
  var monitor = Monitor.new(freezer)
  _ = feed(edit monitor, [(0, -21)])
  expect monitor.tick(minute(500)) == [:silent(reading(0, -21))]
  expect monitor.tick(minute(each(-5, 10))) == []
  expect monitor.silent_since() == reading(0, -21)
  expect feed(edit monitor, [(31, -21)]) == ["31 resumed (0, -21) (31, -21)"]
}

test "finishing a silent monitor returns its episode as of the latest reading" {
  var monitor = Monitor.new(freezer)
  _ = feed(edit monitor, [(0, -8), (5, -8)])
  expect monitor.tick(minute(300)) == [:silent(reading(5, -8))]
  expect monitor.finish().map(summary) == "0.. critical, peak (0, -8), excess 50"
}

test "a repeated reading becomes the latest, and leaves a silence as it is" {
  (n, ending) = each((600, "600 resumed (0, -5) (600, -22)"), (10, "10 withdrawn"))
  var monitor = Monitor.new(freezer)
  expect feed(edit monitor, [(0, -22)]) == []
  expect monitor.tick(minute(31)) == [:silent(reading(0, -22))]
  expect feed(edit monitor, [(0, -22)]) == []
  expect monitor.tick(minute(32)) == []
  expect feed(edit monitor, [(0, -5)]) == []
  expect monitor.silent_since() == reading(0, -5)
  expect feed(edit monitor, [(n, -22)]) == [ending]
}

test "a repeated reading is still judged while the monitor is silent" {
  var monitor = Monitor.new(freezer)
  expect feed(edit monitor, [(0, -16), (15, -19)]) == []
  expect monitor.tick(minute(46)) == [:silent(reading(15, -19))]
  expect feed(edit monitor, [(15, -16)]) == ["15 opened 0.. warning"]
  expect monitor.silent_since() == reading(15, -16)
}
