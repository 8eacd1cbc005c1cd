// Compares the package with a slow model, which looks at a whole series at once and calls none of
// the package's code.
import excursions {
  Episode, Event, Excess, Gap, Level, Limit, Monitor, OutOfOrder, Reading, Severity, Side, Value,
  find_episodes, find_gaps,
}

// How far a value is on the bad side of a mark, in millionths.
fn past(side: Side, value: Value, mark: Value) -> i128 {
  if side == :above { i128(value.units) - mark.units } else { i128(mark.units) - value.units }
}

// A reading, with each longest silence that was in force while it was awaited.
data Entry { at: Moment, value: Value, silences: List<Duration?> }

fn Entry.reading(self) -> Reading { Reading { at: @at, value: @value } }

fn has_gap_after(readings: [Entry], i: Int) -> Bool {
  next = readings.get(i + 1) else return false
  next.silences.any(silence => silence is some(longest) and next.at - readings[i].at > longest)
}

fn model_gaps(readings: [Entry]) -> List<Gap> {
  var gaps = List<Gap>()
  for i, before in readings {
    if has_gap_after(readings, i) {
      gaps.push(Gap { before: before.reading(), after: readings[i + 1].reading() })
    }
  }

  gaps
}

// Positions in a series: a breach's first reading, and the one that recovers or else the size.
data Stretch { first: Int, stop: Int }

// The breaches of a level, in groups that only brief recoveries separate.
fn joined_breaches(limit: Limit, level: Level, readings: [Entry]) -> List<List<Stretch>> {
  var groups = List<List<Stretch>>(), from = 0
  while readings[from..].find_where(r => past(limit.side, r.value, level.trigger) > 0)
      is some(skip) {
    first = from + skip
    rest = readings[first..]
    stop =
      first + (rest.find_where(r => past(limit.side, r.value, level.recovery) <= 0) else rest.size)
    is_joined = from > 0 and readings[first].at - readings[from].at < limit.min_recovery
    if not is_joined { groups.push([]) }
    groups[groups.size - 1].push(Stretch { first, stop })
    from = stop
  }

  groups
}

// The positions of the breaching readings by which a group has been in breach for long enough.
// After a gap, the count starts again at the next breaching reading.
fn confirmations(limit: Limit, level: Level, readings: [Entry], group: [Stretch]) -> List<Int> {
  var found = List<Int>(), lasted: Duration? = none
  for i in group[0].first..group[group.size - 1].stop {
    if past(limit.side, readings[i].value, level.trigger) > 0 {
      so_far = lasted else 0s
      if so_far >= level.min_duration { found.push(i) }
      lasted = so_far
    }

    next = readings.get(i + 1) else break
    if has_gap_after(readings, i) {
      lasted = none
    } else if group.any(stretch => stretch.first <= i < stretch.stop) {
      lasted = lasted.map(so_far => so_far + (next.at - readings[i].at))
    }
  }

  found
}

fn critical_confirmations(limit: Limit, readings: [Entry]) -> List<Int> {
  level = limit.critical else return []
  joined_breaches(limit, level, readings)
    .flat_map(group => confirmations(limit, level, readings, group))
}

// The episodes of a part of a series, in which no gap forgets a breach.
fn part_episodes(limit: Limit, readings: [Entry]) -> List<Episode> {
  critical = critical_confirmations(limit, readings)
  var episodes = List<Episode>()
  for group in joined_breaches(limit, limit.warning, readings) {
    (first, stop) = (group[0].first, group[group.size - 1].stop)
    is_critical = critical.any(i => first <= i < stop)
    if not is_critical and confirmations(limit, limit.warning, readings, group).is_empty() {
      continue
    }

    var units: i128 = 0, peak = readings[first], unobserved = 0s
    for i in first..stop {
      if past(limit.side, readings[i].value, peak.value) > 0 { peak = readings[i] }
      next = readings.get(i + 1) else break
      if has_gap_after(readings, i) {
        unobserved += next.at - readings[i].at
        continue
      }

      units += max(past(limit.side, readings[i].value, limit.warning.trigger), 0)
        * (next.at - readings[i].at).micros()
    }

    episodes.push(Episode {
      start: readings[first].at,
      end: readings.get(stop)?.at,
      peak: peak.reading(),
      worst: if is_critical { :critical } else { :warning },
      excess: Excess { units },
      unobserved,
      latest_at: if stop == readings.size { readings[stop - 1].at } else { none },
    })
  }

  episodes
}

// Whether a recovered reading after a position comes long enough after an earlier one, with no
// breaching reading between them.
fn has_recovered_since(limit: Limit, level: Level, readings: [Entry], from: Int) -> Bool {
  readings[from..].split_where(r => past(limit.side, r.value, level.trigger) > 0).any(calm => {
    recovered = calm.filter(r => past(limit.side, r.value, level.recovery) <= 0)
    recovered.size > 0 and recovered[recovered.size - 1].at - recovered[0].at >= limit.min_recovery
  })
}

// The level that such a part is at after its last reading.
fn part_severity(limit: Limit, readings: [Entry]) -> Severity? {
  first = (try joined_breaches(limit, limit.warning, readings).last())[0].first
  if part_episodes(limit, readings[first..]).is_empty() { return none }
  if has_recovered_since(limit, limit.warning, readings, first) { return none }
  if limit.critical is some(level) and critical_confirmations(limit, readings).last() is some(i) {
    if i >= first and not has_recovered_since(limit, level, readings, i) { return :critical }
  }

  :warning
}

// Cuts a series at each gap that begins with no episode open, since nothing is kept across those.
fn parts(limit: Limit, readings: [Entry]) -> List<List<Entry>> {
  var found = List<List<Entry>>(), from = 0
  for i in 0..readings.size {
    if has_gap_after(readings, i) and part_severity(limit, readings[from..i + 1]) is none {
      found.push(readings[from..i + 1])
      from = i + 1
    }
  }

  found.push(readings[from..])
  found
}

fn model_episodes(limit: Limit, readings: [Entry]) -> List<Episode> {
  parts(limit, readings).flat_map(part => part_episodes(limit, part))
}

fn model_severity(limit: Limit, readings: [Entry]) -> Severity? {
  part_severity(limit, try parts(limit, readings).last())
}

// The events about silence that the last reading should begin with.
fn model_silence_events(readings: [Entry], was_silent: Bool) -> List<Event> {
  if model_gaps(readings.last_items(2)).first() is some(gap) {
    return if was_silent { [:resumed(gap)] } else { [:silent(gap.before), :resumed(gap)] }
  }

  if was_silent { [:withdrawn] } else { [] }
}

// Follows a monitor's events as a user would, and expects them to agree with the model at each
// call.
type Follower {
  monitor: Monitor,
  limit: Limit,
  // Each longest silence that has been in force since the latest reading's time.
  silences: List<Duration?>,
  readings: List<Entry> = [],
  // How many of those came before the limit's levels were given.
  earlier: Size = 0,
  // The episodes that have been closed since then.
  closed: List<Episode> = [],
  severity: Severity? = none,
  silent_since: Reading? = none,
}

fn Follower.new(limit: Limit) -> Follower {
  Follower { monitor: Monitor.new(limit), limit, silences: [limit.max_silence] }
}

// Expects a report at the first time that's too long after the latest reading.
fn Follower.tick(edit self, now: Moment) {
  if @silent_since is none
      and @readings.last() is some(last)
      and has_gap_after([last, Entry { at: now, value: 0, silences: @silences }], 0) {
    expect @monitor.tick(now) == [:silent(last.reading())]
    @silent_since = last.reading()
  } else {
    expect @monitor.tick(now) == []
  }

  expect @monitor.silent_since() == @silent_since
}

fn Follower.add(edit self, reading: Reading) {
  is_repeat = @readings.last()?.at == reading.at
  @readings.push(Entry { at: reading.at, value: reading.value, silences: @silences })
  if not is_repeat { @silences = [@limit.max_silence] }
  events = @monitor.add(reading)
  was_silent = @silent_since.take() is not none
  if is_repeat and was_silent { @silent_since = reading }
  ahead = model_silence_events(@readings, was_silent and not is_repeat)
  expect events.first_items(ahead.size) == ahead
  for event in events[ahead.size..] {
    match event {
      :opened(episode) => {
        expect @severity is none and @monitor.current() == episode
        @severity = :warning
      }
      :escalated(episode) => {
        expect @severity == :warning and @monitor.current() == episode
        @severity = :critical
      }
      :eased(episode) => {
        expect @severity == :critical and @monitor.current() == episode
        @severity = :warning
      }
      :closed(episode) => {
        expect @severity is not none
        @severity = none
        @closed.push(episode)
      }
      :silent(_) | :resumed(_) | :withdrawn => panic("the model has no such event")
    }
  }

  @expect_state()
}

// Expects the old limit's episodes to end up as those of a series that stopped here, unless no more
// than the longest silence has changed.
fn Follower.change_limit(edit self, limit: Limit) {
  events = @monitor.change_limit(limit)
  if @readings.is_empty() { @silences.clear() }
  @silences.push(limit.max_silence)
  if (limit.side, limit.warning, limit.critical, limit.min_recovery)
      == (@limit.side, @limit.warning, @limit.critical, @limit.min_recovery) {
    expect events == []
  } else {
    unclosed = model_episodes(@limit, @readings[@earlier..])[@closed.size..]
    expect events == unclosed.map(episode => Event.closed(episode))
    @earlier = @readings.size
    @closed = []
    @severity = none
  }

  @limit = limit
  @expect_state()
}

fn Follower.expect_state(self) {
  judged = @readings[@earlier..]
  expect @severity == model_severity(@limit, judged) and @severity == @monitor.severity()
  open: List<Episode> = if @monitor.current() is some(episode) { [episode] } else { [] }
  expect @closed + open == model_episodes(@limit, judged)
  expect @monitor.silent_since() == @silent_since
}

// `ticks` has the times that the monitor is told before each of the first few readings.
fn expect_agreement(limit: Limit, readings: [Reading], ticks: [List<Moment>] = []) {
  var follower = Follower.new(limit)
  for i, reading in readings {
    if ticks.get(i) is some(times) {
      for now in times { follower.tick(now) }
    }

    follower.add(reading)
  }

  expect find_episodes(limit, readings) == model_episodes(limit, follower.readings)
  expect find_gaps(limit, readings) == model_gaps(follower.readings)
}

// With so few values and times, readings often land exactly on a level or a deadline.
type Small = Int where 0 <= it <= 3
type Height = Int where 0 <= it <= 8

data Setup { side: Side, has_critical: Bool, bands: [Small; 3], waits: [Small; 3] }

fn value_at(side: Side, height: Int) -> Value {
  Value.units(if side == :above { height } else { -height })
}

fn Setup.limit(self) -> Limit {
  trigger = 1 + @bands[0]
  critical_trigger = trigger + @bands[1]
  critical = Level {
    trigger: value_at(@side, critical_trigger),
    recovery: value_at(@side, max(critical_trigger - @bands[2], 1)),
    min_duration: @waits[1] * 1s,
  }

  Limit {
    side: @side,
    warning: Level {
      trigger: value_at(@side, trigger),
      recovery: value_at(@side, 1),
      min_duration: @waits[0] * 2s,
    },
    critical: if @has_critical { critical } else { none },
    min_recovery: @waits[2] * 1s,
  }
}

fn series(side: Side, steps: [(Small, Height)]) -> List<Reading> {
  var readings = List<Reading>(), at = Moment.epoch()
  for (wait, height) in steps {
    at += wait * 1s
    readings.push(Reading { at, value: value_at(side, height) })
  }

  readings
}

test "it agrees with the model on generated limits and series" (
  setup: Setup,
  steps: List<(Small, Height)>,
) {
  readings = series(setup.side, steps)
  expect_agreement(setup.limit(), readings)
  for max_silence in [1s, 2s] {
    expect_agreement(Limit { ..setup.limit(), max_silence }, readings)
  }
}

type Offset = Int where -3 <= it <= 6

test "it agrees with the model whatever times it's told" (
  setup: Setup,
  steps: List<(Small, Height, List<Offset>)>,
) {
  readings = series(setup.side, steps.map(step => (step.0, step.1)))
  ticks = List.filled_by(steps.size, i => steps[i].2.map(offset => readings[i].at + offset * 1s))
  silences: List<Duration?> = [none, 1s, 2s]
  for max_silence in silences {
    expect_agreement(Limit { ..setup.limit(), max_silence }, readings, ticks)
  }
}

type Step =
  | add(Small, Height)
  | tick(Offset)
  | late_reading
  | bad_limit
  | same_limit
  | new_silence(Small)

fn with_silence(limit: Limit, seconds: Small) -> Limit {
  Limit { ..limit, max_silence: if seconds > 0 { seconds * 1s } else { none } }
}

test "it agrees with the model however its limit is changed" (
  first: Setup,
  phases: List<(Setup, Small, List<Step>)>,
) {
  var follower = Follower.new(first.limit()), at = Moment.epoch()
  for (setup, silence, steps) in phases {
    limit = with_silence(setup.limit(), silence)
    follower.change_limit(limit)
    for step in steps {
      match step {
        :add(wait, height) => {
          at += wait * 1s
          follower.add(Reading { at, value: value_at(limit.side, height) })
        }
        :tick(offset) => follower.tick(at + offset * 1s)
        :late_reading => if not follower.readings.is_empty() {
          expect follower.monitor.add(Reading { at: at - 1us, value: 0 }) fails OutOfOrder { .. }
        }
        :bad_limit => {
          bad = Limit { ..first.limit(), max_silence: 0s }
          expect follower.monitor.change_limit(bad) fails :silence_not_positive
        }
        :same_limit => follower.change_limit(follower.limit)
        :new_silence(seconds) => follower.change_limit(with_silence(limit, seconds))
      }
    }

    follower.expect_state()
  }
}

test "it agrees with the model at extreme values and times" (
  side: Side,
  marks: [Value; 4],
  waits: [Duration; 4],
  unsorted: List<Reading>,
  ticks: List<List<Moment>>,
) {
  levels = if side == :above { marks.sorted() } else { marks.sorted().reversed() }
  limit = Limit {
    side,
    warning: Level { trigger: levels[1], recovery: levels[0], min_duration: waits[0].abs() },
    critical: Level { trigger: levels[3], recovery: levels[2], min_duration: waits[1].abs() },
    min_recovery: waits[2].abs(),
  }

  readings = unsorted.sorted_by(reading => reading.at)
  expect_agreement(limit, readings)
  expect_agreement(Limit { ..limit, max_silence: max(waits[3].abs(), 1us) }, readings, ticks)
}

test "it agrees with the model on every series of five readings" {
  // Heights 1 to 5 are recovered, wandering, a warning, nearly critical, and critical.
  waits: [Small; 3] = each([0, 0, 0], [1, 0, 2], [1, 1, 1], [3, 2, 3])
  limit = Setup { side: :above, has_critical: true, bands: [1, 2, 1], waits }.limit()
  for code in 0..5.pow(5) {
    steps = List<(Small, Height)>.filled_by(5, i => (1, 1 + code / 5.pow(i) % 5))
    expect_agreement(limit, series(:above, steps))
  }
}

test "it agrees with the model on every series of four readings, wherever the gaps are" {
  waits: [Small; 3] = each([0, 0, 0], [0, 1, 3], [1, 0, 2], [1, 1, 3])
  setup = Setup { side: :above, has_critical: true, bands: [1, 2, 1], waits }
  limit = Limit { ..setup.limit(), max_silence: 1s }
  pauses: [Small; 4] = [1, each(1, 2), each(1, 2), each(1, 2)]
  for code in 0..5.pow(4) {
    steps = List<(Small, Height)>.filled_by(4, i => (pauses[i], 1 + code / 5.pow(i) % 5))
    expect_agreement(limit, series(:above, steps))
  }
}
