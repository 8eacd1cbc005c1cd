// Turns noisy readings into the episodes that they spent outside a limit.

pub module

part limits, breaches

pub data Reading { at: Moment, value: Value }

// A stretch of time outside a limit.
pub data Episode {
  // The time of the first breaching reading.
  start: Moment,
  // The time of the reading that began the recovery, or none if the value hasn't recovered.
  end: Moment?,
}

// What a reading changed. Each case holds the episode as it stands after that reading.
pub type Event = opened(Episode) | closed(Episode)

// A reading was dated before the one that came ahead of it.
pub data OutOfOrder { at: Moment, previous: Moment }

pub OutOfOrder is Shown {
  fn text(self) -> Text { "a reading at {@at} came after one at {@previous}" }
}

// Follows one series of readings against one limit. It's unique, since a copy could close the same
// episode a second time.
pub unique type Monitor { limit: Limit, latest: Reading?, breach: Breach? }

pub fn Monitor.new(limit: Limit) -> Monitor fails BadLimit {
  if limit.problem() is some(problem) { fail problem }
  Monitor { limit, latest: none, breach: none }
}

// Takes the next reading, and returns what it changed, in order. Readings may share a time. One
// that goes back in time is refused, and changes nothing.
pub fn Monitor.add(edit self, reading: Reading) -> List<Event> fails OutOfOrder {
  if @latest is some(latest) and reading.at < latest.at {
    fail OutOfOrder { at: reading.at, previous: latest.at }
  }

  @latest = reading
  zone = @limit.warning.zone(@limit.side, reading.value)
  var events = List<Event>()
  if @breach?.ending(zone, reading.at, @limit.min_recovery) is some(end) {
    if @current() is some(episode) { events.push(:closed(Episode { ..episode, end })) }
    @breach = none
  }

  if @breach is none and zone == :breaching { @breach = Breach { start: reading.at } }

  was_open = @current() is not none
  if edit @breach is some(breach) {
    breach.advance(zone, reading.at, @limit.warning.min_duration)
  }

  if not was_open and @current() is some(episode) { events.push(:opened(episode)) }
  events
}

// Returns the episode that has been opened and not yet closed, as of the latest reading. It
// has an end during a recovery that may yet turn out to be brief.
pub fn Monitor.current(self) -> Episode? {
  breach = try @breach
  if breach.is_confirmed { Episode { start: breach.start, end: breach.recovered_at } } else { none }
}

// Ends the series. If an episode is still open, this closes it as it stands and returns it.
pub fn Monitor.finish(take self) -> Episode? { @current() }
