// What a monitor's private fields mean, in the terms of rules.stet and stretches.stet. The claims
// on Monitor keep this true after every call. Like those, it's never compiled.

part of excursions

// Whether these are the monitor's limit, the readings that it has accepted under those levels,
// and its latest reading under any.
spec fn Monitor.has_accepted(self, limit: Limit, entries: [Entry], latest: Reading?) -> Bool {
  @limit == limit and @entries == entries and @latest == latest
}

internal spec fn Monitor.has_limit(self, limit: Limit) -> Bool { @limit == limit }

internal spec fn Monitor.levels(self) -> Limit { levels_of(@limit) }

// Whether two monitors have the same limit, and have accepted the same readings under it.
internal spec fn Monitor.judges_like(self, other: Monitor) -> Bool {
  @limit == other.limit and @entries == other.entries
}

// The earliest that an episode which hasn't been closed yet could start.
internal spec fn Monitor.earliest_start(self) -> Moment? {
  @candidate?.warning.start else @latest?.at
}

// Whether the monitor is counting all of the time from `since` on as a breach.
spec fn Monitor.is_counting(self, since: Moment) -> Bool {
  @candidate?.warning is some(breach)
    and @latest is some(latest)
    and breach.recovered_at is none
    and since - breach.start >= breach.paused
    and if latest.at - since >= @limit.warning.min_duration { breach.is_confirmed }
}

// The entries that the monitor's candidate stands for.
spec fn Monitor.stretch(self) -> [Entry] { open_stretch(@levels(), @entries) }

// Whether a breach's fields give the time that the stretch has been in breach of the level.
spec fn is_timed_by(limit: Limit, level: Level, breach: Breach?, stretch: [Entry]) -> Bool {
  time = time_in_breach(limit, level, stretch)
  timed = breach else return time is none
  last = stretch.last() else return false
  timed.recovered_at == recovery_start(limit.side, level, stretch)
    and timed.paused >= 0s
    and time is some(micros)
    and micros >= 0
    and micros
      == (timed.recovered_at else last.at).micros() - timed.start.micros() - timed.paused.micros()
    and (timed.recovered_at else last.at) <= last.at
}

// Whether a candidate's fields hold all that the definition of an episode needs of the stretch.
spec fn Candidate.sums_up(self, limit: Limit, stretch: [Entry]) -> Bool {
  opaque  // This shortens the proof of `Monitor.add`.

  stretch.first() is some(first)
    and breaches(limit.side, limit.warning, first)
    and @warning.start == first.at
    and @warning.recovered_at == recovery_start(limit.side, limit.warning, stretch)
    and (is_episode(limit, stretch) or is_timed_by(limit, limit.warning, @warning, stretch))
    and (@worst == :critical or @warning.is_confirmed == has_lasted(limit, limit.warning, stretch))
    and (@worst == :critical) == was_critical(limit, stretch)
    and (@critical?.is_confirmed == true) == is_critical(limit, stretch)
    and (if limit.critical is some(level) {
      if @critical is some(breach) and breach.is_confirmed {
        breach.recovered_at == recovery_start(limit.side, level, stretch)
      } else {
        is_timed_by(limit, level, @critical, stretch)
      }
    })
    and is_peak(limit.side, @peak, stretch)
    and @excess.units == total_excess(limit, stretch)
    and @gap_time.micros() == time_in_gaps(stretch)
    and @unobserved.micros() == time_unobserved(limit, stretch)
}

// What a candidate's fields have to do with each other. The bounds keep the sums from
// overflowing.
spec fn Candidate.is_consistent(self, now: Moment) -> Bool {
  @warning.start <= now
    and (if @warning.recovered_at is some(at) { @warning.start <= at <= now })
    and (if @critical?.is_confirmed == true { @worst == :critical })
    and 0s <= @warning.paused <= (@warning.recovered_at else now) - @warning.start
    and 0s <= @gap_time <= now - @warning.start
    and 0 <= @excess.units <= (1 << 64) * (now.micros() - @warning.start.micros())
}
