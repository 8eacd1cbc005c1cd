// Giving a running monitor a new limit, as a user sees it.
import excursions { BadLimit, Episode, Limit, Monitor, OutOfOrder }
import ./helpers { chiller, feed, freezer, ice_cream, minute, reading, summary }

test "a tighter limit judges only the readings that come after it" {
  var monitor = Monitor.new(freezer)
  expect feed(edit monitor, [(0, -22), (10, -22)]) == []
  expect monitor.change_limit(ice_cream) == []
  expect feed(edit monitor, [(15, -22), (20, -22), (25, -22)]) == ["25 opened 15.. warning"]
  expect monitor.current().map(summary) == "15.. warning, peak (15, -22), excess 20"
  expect feed(edit monitor, [(30, -27), (35, -27)])
    == ["35 closed 15..30 warning, peak (15, -22), excess 30"]
}

test "a looser limit allows warmer readings at once, and longer silences after the next reading" {
  var monitor = Monitor.new(ice_cream)
  expect feed(edit monitor, [(0, -27)]) == []
  expect monitor.change_limit(freezer) == []
  expect feed(edit monitor, [(25, -22), (40, -22), (65, -22)])
    == ["25 silent (0, -27)", "25 resumed (0, -27) (25, -22)"]
}

test "a sensor that died before a change is reported by the new longest silence" {
  var monitor = Monitor.new(freezer)
  expect feed(edit monitor, [(0, -27)]) == []
  expect monitor.change_limit(ice_cream) == []
  expect monitor.tick(minute(20)) == []
  expect monitor.tick(minute(21)) == [:silent(reading(0, -27))]
  expect feed(edit monitor, [(25, -27)]) == ["25 resumed (0, -27) (25, -27)"]
}

test "a gap across a change is reported by a monitor that's never told the time" {
  var monitor = Monitor.new(freezer)
  expect feed(edit monitor, [(0, -27)]) == []
  expect monitor.change_limit(ice_cream) == []
  expect feed(edit monitor, [(25, -27)]) == ["25 silent (0, -27)", "25 resumed (0, -27) (25, -27)"]
}

test "a reading from before the latest is still refused after a change" {
  var monitor = Monitor.new(freezer)
  expect feed(edit monitor, [(10, -27)]) == []
  expect monitor.change_limit(ice_cream) == []
  expect monitor.add(reading(9, -27)) fails OutOfOrder { at: minute(9), previous: minute(10) }
  expect feed(edit monitor, [(10, -28)]) == []
}

test "a refused limit leaves the old one in force" {
  var monitor = Monitor.new(freezer)
  expect feed(edit monitor, [(0, -22)]) == []
  expect monitor.change_limit(Limit { ..ice_cream, max_silence: 0s }) fails :silence_not_positive
  expect feed(edit monitor, [(25, -22), (40, -22)]) == []
  expect monitor.tick(minute(70)) == []
  expect monitor.tick(minute(71)) == [:silent(reading(40, -22))]
}

test "a change is refused for the same faults as a new monitor, and the episode and silence go on" {
  (bad, reason) = each<(Limit, BadLimit)>(
    (Limit { ..chiller, side: :above }, :recovery_beyond_trigger),
    (Limit { ..freezer, critical: ice_cream.warning }, :critical_inside_warning),
    (Limit { ..chiller, min_recovery: -1us }, :negative_duration),
    (Limit { ..chiller, side: :above, max_silence: 0s }, :silence_not_positive),
  )

  var monitor = Monitor.new(freezer)
  _ = feed(edit monitor, [(0, -8), (5, -8)])
  _ = monitor.tick(minute(36))
  expect Monitor.new(bad) fails reason
  expect monitor.change_limit(bad) fails reason
  expect monitor.severity() == :critical and monitor.silent_since() == reading(5, -8)
  expect monitor.finish().map(summary) == "0.. critical, peak (0, -8), excess 50"
}

test "a limit can be changed twice in a row, and to the other side" {
  var monitor = Monitor.new(freezer)
  expect feed(edit monitor, [(0, -16), (15, -16), (20, -22), (30, -22)])
    == ["15 opened 0.. warning", "30 closed 0..20 warning, peak (0, -16), excess 40"]
  expect monitor.change_limit(ice_cream) == []
  expect monitor.change_limit(chiller) == []
  expect feed(edit monitor, [(600, 1), (610, 0)])
    == ["600 silent (30, -22)", "600 resumed (30, -22) (600, 1)", "610 opened 600.. warning"]
  expect monitor.current().map(summary) == "600.. warning, peak (610, 0), excess 10"
}

test "a limit can be changed before the first reading" {
  var monitor = Monitor.new(freezer)
  expect monitor.change_limit(ice_cream) == []
  expect monitor.tick(minute(500)) == []
  expect feed(edit monitor, [(0, -22), (10, -22)]) == ["10 opened 0.. warning"]
  expect monitor.current().map(summary) == "0.. warning, peak (0, -22), excess 20"
}

// Changes the limit, and tells of the one episode that this has to close.
fn close_by_change(edit monitor: Monitor, limit: Limit) -> Text {
  [:closed(episode)] = monitor.change_limit(limit) else panic("it didn't close just one episode")
  summary(episode)
}

test "a change closes the open episode once, and the next has nothing of it" {
  var monitor = Monitor.new(freezer)
  expect feed(edit monitor, [(0, -8), (5, -8)]) == ["5 opened 0.. critical", "5 escalated"]
  expect close_by_change(edit monitor, chiller) == "0.. critical, peak (0, -8), excess 50"
  expect monitor.current() is none and monitor.severity() is none
  expect monitor.change_limit(ice_cream) == []
  expect feed(edit monitor, [(10, -22), (20, -22)]) == ["20 opened 10.. warning"]
  expect monitor.finish().map(summary) == "10.. warning, peak (10, -22), excess 20"
}

test "an episode that a change closes in a recovery keeps its end" {
  var monitor = Monitor.new(freezer)
  expect feed(edit monitor, [(0, -16), (15, -16), (20, -22)]) == ["15 opened 0.. warning"]
  expect close_by_change(edit monitor, ice_cream) == "0..20 warning, peak (0, -16), excess 40"
  expect monitor.finish() is none
}

test "a change to anything but the longest silence forgets a breach that hasn't opened an episode" {
  var monitor = Monitor.new(freezer)
  expect feed(edit monitor, [(0, -15), (14, -15)]) == []
  expect monitor.change_limit(each(ice_cream, Limit { ..freezer, min_recovery: 20m })) == []
  expect feed(edit monitor, [(15, -16), (24, -16), (30, -16)]) == ["30 opened 15.. warning"]
  expect monitor.current()?.start == minute(15) and monitor.current()?.peak == reading(15, -16)
}

test "giving the same limit again neither hides a breach nor splits an episode" {
  var monitor = Monitor.new(freezer), lines = List<Text>()
  for n in 0..=30 by 5 {
    lines += feed(edit monitor, [(n, -16)])
    expect monitor.change_limit(freezer) == []
  }

  expect lines == ["15 opened 0.. warning"]
  expect monitor.finish().map(summary) == "0.. warning, peak (0, -16), excess 60"
}

test "a reported silence outlasts a change, and is a gap even if the new limit allows it" {
  limit = each(ice_cream, Limit { ..freezer, max_silence: 50m }, chiller)
  var monitor = Monitor.new(freezer)
  expect feed(edit monitor, [(0, -27)]) == []
  expect monitor.tick(minute(31)) == [:silent(reading(0, -27))]
  expect monitor.change_limit(limit) == []
  expect monitor.tick(minute(60)) == []
  expect monitor.silent_since() == reading(0, -27)
  expect feed(edit monitor, [(50, -27)]) == ["50 resumed (0, -27) (50, -27)"]
  expect monitor.silent_since() is none
}

test "an outage is kept through a change to a limit with no longest silence" {
  var monitor = Monitor.new(freezer)
  expect feed(edit monitor, [(0, -22)]) == []
  expect monitor.tick(minute(31)) == [:silent(reading(0, -22))]
  expect monitor.change_limit(chiller) == []
  expect feed(edit monitor, [(600, 4), (1200, 4)]) == ["600 resumed (0, -22) (600, 4)"]
}

test "a change to no longest silence hides no outage from a monitor that's never told the time" {
  var monitor = Monitor.new(freezer)
  expect feed(edit monitor, [(0, -22)]) == []
  expect monitor.change_limit(chiller) == []
  expect feed(edit monitor, [(600, 4), (1200, 4)])
    == ["600 silent (0, -22)", "600 resumed (0, -22) (600, 4)"]
}

test "the shortest of several longest silences holds, even after a repeated reading" {
  var monitor = Monitor.new(freezer)
  expect feed(edit monitor, [(0, -27)]) == []
  expect monitor.change_limit(ice_cream) == []
  expect monitor.change_limit(chiller) == []
  expect feed(edit monitor, [(0, 4)]) == []
  expect monitor.tick(minute(20)) == []
  expect monitor.tick(minute(21)) == [:silent(reading(0, 4))]
}

test "before the first reading, a longer silence applies at once" {
  var monitor = Monitor.new(freezer)
  expect monitor.change_limit(chiller) == []
  expect feed(edit monitor, [(0, 4), (600, 4)]) == []
}

test "a gap that only the earlier limit sees confirms no breach of the new one" {
  var monitor = Monitor.new(freezer)
  expect feed(edit monitor, [(0, -22)]) == []
  expect monitor.change_limit(chiller) == []
  expect feed(edit monitor, [(0, 1), (600, 1), (1200, 1)])
    == ["600 silent (0, 1)", "600 resumed (0, 1) (600, 1)", "1200 opened 600.. warning"]
  expect monitor.current().map(summary) == "600.. warning, peak (600, 1), excess 600"
}

const slow_freezer = Limit { ..freezer, max_silence: 45m }

test "a breach carries on through a change of only the longest silence" {
  var monitor = Monitor.new(freezer)
  expect feed(edit monitor, [(0, -16), (14, -16)]) == []
  expect monitor.change_limit(slow_freezer) == []
  expect feed(edit monitor, [(15, -16)]) == ["15 opened 0.. warning"]
  expect monitor.current().map(summary) == "0.. warning, peak (0, -16), excess 30"
  expect feed(edit monitor, [(55, -16)]) == []
  expect monitor.current().map(summary) == "0.. warning, peak (0, -16), excess 110"
}

test "changes of only the longest silence leave an alarm on, and decide no earlier gap again" {
  var monitor = Monitor.new(freezer)
  expect feed(edit monitor, [(0, -5), (5, -5)]) == ["5 opened 0.. critical", "5 escalated"]
  expect monitor.change_limit(slow_freezer) == []
  expect monitor.severity() == :critical
  expect feed(edit monitor, [(45, -5), (85, -5)])
    == ["45 silent (5, -5)", "45 resumed (5, -5) (45, -5)"]
  expect monitor.change_limit(freezer) == []
  expect monitor.finish().map(summary) == "0.. critical, peak (0, -5), excess 585, 40 unobserved"
}

test "a recovery goes on being timed through a change of only the longest silence" {
  var monitor = Monitor.new(freezer)
  expect feed(edit monitor, [(0, -16), (15, -16), (20, -22)]) == ["15 opened 0.. warning"]
  expect monitor.change_limit(each(slow_freezer, Limit { ..freezer, max_silence: none })) == []
  expect feed(edit monitor, [(30, -22)]) == ["30 closed 0..20 warning, peak (0, -16), excess 40"]
}

test "a critical count carries on through a change of only the longest silence" {
  var monitor = Monitor.new(freezer)
  expect feed(edit monitor, [(0, -16), (15, -16), (20, -8)]) == ["15 opened 0.. warning"]
  expect monitor.change_limit(slow_freezer) == []
  expect feed(edit monitor, [(25, -8)]) == ["25 escalated"]
  expect monitor.current().map(summary) == "0.. critical, peak (20, -8), excess 90"
}

test "a shorter silence applies at once, and a reading at its very edge withdraws it" {
  var monitor = Monitor.new(freezer)
  expect feed(edit monitor, [(0, -16), (15, -16)]) == ["15 opened 0.. warning"]
  expect monitor.tick(minute(30)) == []
  expect monitor.change_limit(Limit { ..freezer, max_silence: 10m }) == []
  expect monitor.tick(minute(30)) == [:silent(reading(15, -16))]
  expect feed(edit monitor, [(25, -16)]) == ["25 withdrawn"]
  expect feed(edit monitor, [(36, -16)])
    == ["36 silent (25, -16)", "36 resumed (25, -16) (36, -16)"]
  expect monitor.current().map(summary) == "0.. warning, peak (0, -16), excess 50, 11 unobserved"
}

fn extent(episode: Episode) -> (Moment, Moment?, Moment) {
  (episode.start, episode.end, episode.runs_to())
}

test "an episode runs to its end, or to its latest reading while it has none" {
  var monitor = Monitor.new(freezer)
  expect feed(edit monitor, [(0, -16), (15, -16)]) == ["15 opened 0.. warning"]
  [:closed(first)] = monitor.change_limit(ice_cream) else panic("it didn't close the episode")
  expect extent(first) == (minute(0), none, minute(15))
  expect monitor.change_limit(freezer) == []
  expect feed(edit monitor, [(20, -16), (35, -16)]) == ["35 opened 20.. warning"]
  expect monitor.current().map(extent) == (minute(20), none, minute(35))
  expect feed(edit monitor, [(38, -19)]) == []
  expect monitor.current().map(extent) == (minute(20), none, minute(38))
  expect feed(edit monitor, [(40, -22), (45, -22)]) == []
  expect monitor.current().map(extent) == (minute(20), minute(40), minute(40))
}
