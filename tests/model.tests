// Compares the package with a slow model, which looks at a whole series at once and calls none of
// the package's code.
import excursions {
  Episode, Event, Excess, Gap, Level, Limit, Monitor, Reading, Severity, Side, Value, find_episodes,
  find_gaps,
}

// How far a value is on the bad side of a mark, in millionths.
fn past(side: Side, value: Value, mark: Value) -> i128 {
  if side == :above { i128(value.units) - mark.units } else { i128(mark.units) - value.units }
}

fn has_gap_after(limit: Limit, readings: [Reading], i: Int) -> Bool {
  next = readings.get(i + 1) else return false
  limit.max_silence is some(longest) and next.at - readings[i].at > longest
}

fn model_gaps(limit: Limit, readings: [Reading]) -> List<Gap> {
  var gaps = List<Gap>()
  for i, before in readings {
    if has_gap_after(limit, readings, i) { gaps.push(Gap { before, after: readings[i + 1] }) }
  }

  gaps
}

// Positions in a series: a breach's first reading, and the one that recovers or else the size.
data Stretch { first: Int, stop: Int }

// The breaches of a level, in groups that only brief recoveries separate.
fn joined_breaches(limit: Limit, level: Level, readings: [Reading]) -> List<List<Stretch>> {
  var groups = List<List<Stretch>>(), from = 0
  while readings[from..].find_where(r => past(limit.side, r.value, level.trigger) > 0)
      is some(skip) {
    first = from + skip
    rest = readings[first..]
    stop =
      first + (rest.find_where(r => past(limit.side, r.value, level.recovery) <= 0) else rest.size)
    is_joined = from > 0 and readings[first].at - readings[from].at < limit.min_recovery
    if not is_joined { groups.push([]) }
    groups[groups.size - 1].push(Stretch { first, stop })
    from = stop
  }

  groups
}

// The positions of the breaching readings by which a group has been in breach for long enough.
// After a gap, the count starts again at the next breaching reading.
fn confirmations(limit: Limit, level: Level, readings: [Reading], group: [Stretch]) -> List<Int> {
  var found = List<Int>(), lasted: Duration? = none
  for i in group[0].first..group[group.size - 1].stop {
    if past(limit.side, readings[i].value, level.trigger) > 0 {
      so_far = lasted else 0s
      if so_far >= level.min_duration { found.push(i) }
      lasted = so_far
    }

    next = readings.get(i + 1) else break
    if has_gap_after(limit, readings, i) {
      lasted = none
    } else if group.any(stretch => stretch.first <= i < stretch.stop) {
      lasted = lasted.map(so_far => so_far + (next.at - readings[i].at))
    }
  }

  found
}

fn critical_confirmations(limit: Limit, readings: [Reading]) -> List<Int> {
  level = limit.critical else return []
  joined_breaches(limit, level, readings)
    .flat_map(group => confirmations(limit, level, readings, group))
}

// The episodes of a part of a series, in which no gap forgets a breach.
fn part_episodes(limit: Limit, readings: [Reading]) -> List<Episode> {
  critical = critical_confirmations(limit, readings)
  var episodes = List<Episode>()
  for group in joined_breaches(limit, limit.warning, readings) {
    (first, stop) = (group[0].first, group[group.size - 1].stop)
    is_critical = critical.any(i => first <= i < stop)
    if not is_critical and confirmations(limit, limit.warning, readings, group).is_empty() {
      continue
    }

    var units: i128 = 0, peak = readings[first], unobserved = 0s
    for i in first..stop {
      if past(limit.side, readings[i].value, peak.value) > 0 { peak = readings[i] }
      next = readings.get(i + 1) else break
      if has_gap_after(limit, readings, i) {
        unobserved += next.at - readings[i].at
        continue
      }

      units += max(past(limit.side, readings[i].value, limit.warning.trigger), 0)
        * (next.at - readings[i].at).micros()
    }

    episodes.push(Episode {
      start: readings[first].at,
      end: readings.get(stop)?.at,
      peak,
      worst: if is_critical { :critical } else { :warning },
      excess: Excess { units },
      unobserved,
    })
  }

  episodes
}

// Whether a recovered reading after a position comes long enough after an earlier one, with no
// breaching reading between them.
fn has_recovered_since(limit: Limit, level: Level, readings: [Reading], from: Int) -> Bool {
  readings[from..].split_where(r => past(limit.side, r.value, level.trigger) > 0).any(calm => {
    recovered = calm.filter(r => past(limit.side, r.value, level.recovery) <= 0)
    recovered.size > 0 and recovered[recovered.size - 1].at - recovered[0].at >= limit.min_recovery
  })
}

// The level that such a part is at after its last reading.
fn part_severity(limit: Limit, readings: [Reading]) -> Severity? {
  first = (try joined_breaches(limit, limit.warning, readings).last())[0].first
  if part_episodes(limit, readings[first..]).is_empty() { return none }
  if has_recovered_since(limit, limit.warning, readings, first) { return none }
  if limit.critical is some(level) and critical_confirmations(limit, readings).last() is some(i) {
    if i >= first and not has_recovered_since(limit, level, readings, i) { return :critical }
  }

  :warning
}

// Cuts a series at each gap that begins with no episode open, since nothing is kept across those.
fn parts(limit: Limit, readings: [Reading]) -> List<List<Reading>> {
  var found = List<List<Reading>>(), from = 0
  for i in 0..readings.size {
    if has_gap_after(limit, readings, i) and part_severity(limit, readings[from..i + 1]) is none {
      found.push(readings[from..i + 1])
      from = i + 1
    }
  }

  found.push(readings[from..])
  found
}

fn model_episodes(limit: Limit, readings: [Reading]) -> List<Episode> {
  parts(limit, readings).flat_map(part => part_episodes(limit, part))
}

fn model_severity(limit: Limit, readings: [Reading]) -> Severity? {
  part_severity(limit, try parts(limit, readings).last())
}

// The events about silence that the last reading should begin with.
fn model_silence_events(limit: Limit, readings: [Reading], was_silent: Bool) -> List<Event> {
  if model_gaps(limit, readings.last_items(2)).first() is some(gap) {
    return if was_silent { [:resumed(gap)] } else { [:silent(gap.before), :resumed(gap)] }
  }

  if was_silent { [:withdrawn] } else { [] }
}

// Tells a monitor each time, and expects a report at the first that's too long after its latest
// reading. Returns whether there was one.
fn expect_silence(edit monitor: Monitor, limit: Limit, latest: Reading?, times: [Moment]) -> Bool {
  var since: Reading? = none
  for now in times {
    if since is none
        and latest is some(last)
        and has_gap_after(limit, [last, Reading { ..last, at: now }], 0) {
      expect monitor.tick(now) == [:silent(last)]
      since = last
    } else {
      expect monitor.tick(now) == []
    }

    expect monitor.silent_since() == since
  }

  since is not none
}

// Follows the events as a user would, and expects them to agree with the model at every reading.
// `ticks` has the times that the monitor is told before each of the first few.
fn expect_agreement(limit: Limit, readings: [Reading], ticks: [List<Moment>] = []) {
  var monitor = Monitor.new(limit), closed = List<Episode>(), severity: Severity? = none
  for i, reading in readings {
    so_far = readings[..i + 1]
    was_silent =
      i < ticks.size and expect_silence(edit monitor, limit, readings.get(i - 1), ticks[i])
    events = monitor.add(reading)
    ahead = model_silence_events(limit, so_far, was_silent)
    expect events.first_items(ahead.size) == ahead and monitor.silent_since() is none
    for event in events[ahead.size..] {
      match event {
        :opened(episode) => {
          expect severity is none and monitor.current() == episode
          severity = :warning
        }
        :escalated(episode) => {
          expect severity == :warning and monitor.current() == episode
          severity = :critical
        }
        :eased(episode) => {
          expect severity == :critical and monitor.current() == episode
          severity = :warning
        }
        :closed(episode) => {
          expect severity is not none
          severity = none
          closed.push(episode)
        }
        :silent(_) | :resumed(_) | :withdrawn => panic("the model has no such event")
      }
    }

    expect severity == model_severity(limit, so_far) and severity == monitor.severity()
    open: List<Episode> = if monitor.current() is some(episode) { [episode] } else { [] }
    expect closed + open == model_episodes(limit, so_far)
  }

  expect find_episodes(limit, readings) == model_episodes(limit, readings)
  expect find_gaps(limit, readings) == model_gaps(limit, readings)
}

// With so few values and times, readings often land exactly on a level or a deadline.
type Small = Int where 0 <= it <= 3
type Height = Int where 0 <= it <= 8

data Setup { side: Side, has_critical: Bool, bands: [Small; 3], waits: [Small; 3] }

fn value_at(side: Side, height: Int) -> Value {
  Value.units(if side == :above { height } else { -height })
}

fn Setup.limit(self) -> Limit {
  trigger = 1 + @bands[0]
  critical_trigger = trigger + @bands[1]
  critical = Level {
    trigger: value_at(@side, critical_trigger),
    recovery: value_at(@side, max(critical_trigger - @bands[2], 1)),
    min_duration: @waits[1] * 1s,
  }

  Limit {
    side: @side,
    warning: Level {
      trigger: value_at(@side, trigger),
      recovery: value_at(@side, 1),
      min_duration: @waits[0] * 2s,
    },
    critical: if @has_critical { critical } else { none },
    min_recovery: @waits[2] * 1s,
  }
}

fn series(side: Side, steps: [(Small, Height)]) -> List<Reading> {
  var readings = List<Reading>(), at = Moment.epoch()
  for (wait, height) in steps {
    at += wait * 1s
    readings.push(Reading { at, value: value_at(side, height) })
  }

  readings
}

test "it agrees with the model on generated limits and series" (
  setup: Setup,
  steps: List<(Small, Height)>,
) {
  readings = series(setup.side, steps)
  expect_agreement(setup.limit(), readings)
  for max_silence in [1s, 2s] {
    expect_agreement(Limit { ..setup.limit(), max_silence }, readings)
  }
}

type Offset = Int where -3 <= it <= 6

test "it agrees with the model whatever times it's told" (
  setup: Setup,
  steps: List<(Small, Height, List<Offset>)>,
) {
  readings = series(setup.side, steps.map(step => (step.0, step.1)))
  ticks = List.filled_by(steps.size, i => steps[i].2.map(offset => readings[i].at + offset * 1s))
  silences: List<Duration?> = [none, 1s, 2s]
  for max_silence in silences {
    expect_agreement(Limit { ..setup.limit(), max_silence }, readings, ticks)
  }
}

test "it agrees with the model at extreme values and times" (
  side: Side,
  marks: [Value; 4],
  waits: [Duration; 4],
  unsorted: List<Reading>,
  ticks: List<List<Moment>>,
) {
  levels = if side == :above { marks.sorted() } else { marks.sorted().reversed() }
  limit = Limit {
    side,
    warning: Level { trigger: levels[1], recovery: levels[0], min_duration: waits[0].abs() },
    critical: Level { trigger: levels[3], recovery: levels[2], min_duration: waits[1].abs() },
    min_recovery: waits[2].abs(),
  }

  readings = unsorted.sorted_by(reading => reading.at)
  expect_agreement(limit, readings)
  expect_agreement(Limit { ..limit, max_silence: max(waits[3].abs(), 1us) }, readings, ticks)
}

test "it agrees with the model on every series of five readings" {
  // Heights 1 to 5 are recovered, wandering, a warning, nearly critical, and critical.
  waits: [Small; 3] = each([0, 0, 0], [1, 0, 2], [1, 1, 1], [3, 2, 3])
  limit = Setup { side: :above, has_critical: true, bands: [1, 2, 1], waits }.limit()
  for code in 0..5.pow(5) {
    steps = List<(Small, Height)>.filled_by(5, i => (1, 1 + code / 5.pow(i) % 5))
    expect_agreement(limit, series(:above, steps))
  }
}

test "it agrees with the model on every series of four readings, wherever the gaps are" {
  waits: [Small; 3] = each([0, 0, 0], [0, 1, 3], [1, 0, 2], [1, 1, 3])
  setup = Setup { side: :above, has_critical: true, bands: [1, 2, 1], waits }
  limit = Limit { ..setup.limit(), max_silence: 1s }
  pauses: [Small; 4] = [1, each(1, 2), each(1, 2), each(1, 2)]
  for code in 0..5.pow(4) {
    steps = List<(Small, Height)>.filled_by(4, i => (pauses[i], 1 + code / 5.pow(i) % 5))
    expect_agreement(limit, series(:above, steps))
  }
}
