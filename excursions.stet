// Turns noisy readings into the episodes that they spent outside a limit.

pub module

part limits

pub data Reading { at: Moment, value: Value }

// A stretch of time outside a limit.
pub data Episode {
  // The time of the first breaching reading.
  start: Moment,
  // The time of the reading that began the recovery, or none if the value hasn't recovered.
  end: Moment?,
}

// What a reading changed. Each case holds the episode as it stands after that reading.
pub type Event = opened(Episode) | closed(Episode)

// A reading was dated before the one that came ahead of it.
pub data OutOfOrder { at: Moment, previous: Moment }

pub OutOfOrder is Shown {
  fn text(self) -> Text { "a reading at {@at} came after one at {@previous}" }
}

// Follows one series of readings against one limit. It's unique, since a copy could close the same
// episode a second time.
pub unique type Monitor { limit: Limit, latest: Reading?, breach: Breach? }

// A breach that hasn't recovered yet.
type Breach { start: Moment, is_confirmed: Bool = false }

pub fn Monitor.new(limit: Limit) -> Monitor fails BadLimit {
  if limit.problem() is some(problem) { fail problem }
  Monitor { limit, latest: none, breach: none }
}

// Takes the next reading, and returns what it changed, in order. Readings may share a time. One
// that goes back in time is refused, and changes nothing.
pub fn Monitor.add(edit self, reading: Reading) -> List<Event> fails OutOfOrder {
  if @latest is some(latest) and reading.at < latest.at {
    fail OutOfOrder { at: reading.at, previous: latest.at }
  }

  @latest = reading
  match @limit.warning.zone(@limit.side, reading.value) {
    :wandering => []
    :recovered => {
      breach = @breach.take() else return []
      if breach.is_confirmed {
        [:closed(Episode { start: breach.start, end: reading.at })]
      } else {
        []
      }
    }
    :breaching => {
      start = @breach?.start else reading.at
      was_confirmed = @breach?.is_confirmed else false
      is_confirmed = reading.at - start >= @limit.warning.min_duration
      @breach = Breach { start, is_confirmed }
      if is_confirmed and not was_confirmed { [:opened(Episode { start, end: none })] } else { [] }
    }
  }
}

// Returns the episode that has been opened and not yet closed, as of the latest reading.
pub fn Monitor.current(self) -> Episode? {
  breach = try @breach
  if breach.is_confirmed { Episode { start: breach.start, end: none } } else { none }
}

// Ends the series. If an episode is still open, this closes it as it stands and returns it.
pub fn Monitor.finish(take self) -> Episode? { @current() }
