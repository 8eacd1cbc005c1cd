// Follows a monitor's events as a user would, and expects them to agree with the model at each
// call.
import excursions { Episode, Event, Limit, Monitor, Reading, Severity, find_episodes, find_gaps }
import ./model {
  Entry, has_gap_after, model_episodes, model_gaps, model_severity, model_silence_events,
}

// A monitor, and what its user has given it and heard from it.
pub type Follower {
  pub monitor: Monitor,
  pub limit: Limit,
  // Each longest silence that has been in force since the latest reading's time.
  silences: List<Duration?>,
  pub entries: List<Entry> = [],
  // How many of those came before the limit's levels were given.
  earlier: Size = 0,
  // The episodes that have been closed since then.
  closed: List<Episode> = [],
  severity: Severity? = none,
  silent_since: Reading? = none,
}

pub fn Follower.new(limit: Limit) -> Follower {
  Follower { monitor: Monitor.new(limit), limit, silences: [limit.max_silence] }
}

// Expects a report at the first time that's too long after the latest reading.
pub fn Follower.tick(edit self, now: Moment) {
  if @silent_since is none
      and @entries.last() is some(last)
      and has_gap_after([last, Entry { at: now, value: 0, silences: @silences }], 0) {
    expect @monitor.tick(now) == [:silent(last.reading())]
    @silent_since = last.reading()
  } else {
    expect @monitor.tick(now) == []
  }

  expect @monitor.silent_since() == @silent_since
}

pub fn Follower.add(edit self, reading: Reading) {
  is_repeat = @entries.last()?.at == reading.at
  @entries.push(Entry { at: reading.at, value: reading.value, silences: @silences })
  if not is_repeat { @silences = [@limit.max_silence] }
  events = @monitor.add(reading)
  was_silent = @silent_since.take() is not none
  if is_repeat and was_silent { @silent_since = reading }
  ahead = model_silence_events(@entries, was_silent and not is_repeat)
  expect events.first_items(ahead.size) == ahead
  for event in events[ahead.size..] {
    match event {
      :opened(episode) => {
        expect @severity is none and @monitor.current() == episode
        @severity = :warning
      }
      :escalated(episode) => {
        expect @severity == :warning and @monitor.current() == episode
        @severity = :critical
      }
      :eased(episode) => {
        expect @severity == :critical and @monitor.current() == episode
        @severity = :warning
      }
      :closed(episode) => {
        expect @severity is not none
        @severity = none
        @closed.push(episode)
      }
      :silent(_) | :resumed(_) | :withdrawn => panic("the model has no such event")
    }
  }

  @expect_state()
}

// Expects the old limit's episodes to end up as those of a series that stopped here, unless no more
// than the longest silence has changed.
pub fn Follower.change_limit(edit self, limit: Limit) {
  events = @monitor.change_limit(limit)
  if @entries.is_empty() { @silences.clear() }
  @silences.push(limit.max_silence)
  if (limit.side, limit.warning, limit.critical, limit.min_recovery)
      == (@limit.side, @limit.warning, @limit.critical, @limit.min_recovery) {
    expect events == []
  } else {
    unclosed = model_episodes(@limit, @entries[@earlier..])[@closed.size..]
    expect events == unclosed.map(episode => Event.closed(episode))
    @earlier = @entries.size
    @closed = []
    @severity = none
  }

  @limit = limit
  @expect_state()
}

pub fn Follower.expect_state(self) {
  judged = @entries[@earlier..]
  expect @severity == model_severity(@limit, judged) and @severity == @monitor.severity()
  open: List<Episode> = if @monitor.current() is some(episode) { [episode] } else { [] }
  expect @closed + open == model_episodes(@limit, judged)
  expect @monitor.silent_since() == @silent_since
}

// `ticks` has the times that the monitor is told before each of the first few readings.
pub fn expect_agreement(limit: Limit, readings: [Reading], ticks: [List<Moment>] = []) {
  var follower = Follower.new(limit)
  for i, reading in readings {
    if ticks.get(i) is some(times) {
      for now in times { follower.tick(now) }
    }

    follower.add(reading)
  }

  expect find_episodes(limit, readings) == model_episodes(limit, follower.entries)
  expect find_gaps(limit, readings) == model_gaps(follower.entries)
}
