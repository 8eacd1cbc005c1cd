// What must never happen to a user, in terms of whole runs of readings. Unlike the definition in
// stretches.stet, nothing here goes a reading at a time or uses that definition's terms, so a
// mistake that it shares with the code still breaks one of these.

part of excursions

// Whether the value recovered at one position, and `min_recovery` passed without a breach by the
// other. The reading there may itself be a breach.
spec fn is_lasting_recovery(
  limit: Limit,
  level: Level,
  entries: [Entry],
  from: Int,
  to: Int,
) -> Bool {
  0 <= from <= to < entries.size
    and recovers(limit.side, level, entries[from])
    and (every i in from..to { not breaches(limit.side, level, entries[i]) })
    and entries[to].at - entries[from].at >= limit.min_recovery
}

// Whether the episode is over by one time, or doesn't start before a later one.
spec fn avoids(episode: Episode, since: Moment, until: Moment) -> Bool {
  (episode.end is some(end) and end <= since) or episode.start >= until
}

// Whether no episode reaches into a lasting recovery, let alone across one.
spec fn splits_at_recoveries(limit: Limit, episodes: [Episode], entries: [Entry]) -> Bool {
  every from in 0..entries.size {
    every to in from..entries.size {
      if is_lasting_recovery(limit, limit.warning, entries, from, to) {
        every episode in episodes { avoids(episode, entries[from].at, entries[to].at) }
      }
    }
  }
}

spec fn has_lasting_recovery(limit: Limit, level: Level, run: [Entry]) -> Bool {
  any from in 0..run.size {
    any to in from..run.size { is_lasting_recovery(limit, level, run, from, to) }
  }
}

spec fn has_gap(run: [Entry]) -> Bool {
  any i in 1..run.size { run[i].follows_gap }
}

// Whether one of the readings breached the level, and none has recovered since.
spec fn is_out(side: Side, level: Level, run: [Entry]) -> Bool {
  any from in 0..run.size {
    breaches(side, level, run[from])
      and every i in from..run.size { not recovers(side, level, run[i]) }
  }
}

// The microseconds that the value was out for, from one reading to the next.
spec fn time_out_after(side: Side, level: Level, run: [Entry], i: Int) -> Int {
  if i < 0 or i + 1 >= run.size or not is_out(side, level, run[..i + 1]) { return 0 }
  run[i + 1].at.micros() - run[i].at.micros()
}

spec fn time_out(side: Side, level: Level, run: [Entry]) -> Int {
  range_list(0, run.size).sum(i => time_out_after(side, level, run, i))
}

// Whether the run goes from one breaching reading to another, with no gap and only brief recoveries
// between them, and is out for the level's minimum duration in all.
spec fn is_lasting_breach(limit: Limit, level: Level, run: [Entry]) -> Bool {
  run.size > 0
    and breaches(limit.side, level, run[0])
    and breaches(limit.side, level, run[run.size - 1])
    and not has_gap(run)
    and not has_lasting_recovery(limit, level, run)
    and time_out(limit.side, level, run) >= level.min_duration.micros()
}

spec fn level_for(limit: Limit, severity: Severity) -> Level? {
  if severity == :critical { limit.critical } else { limit.warning }
}

// Whether the episode takes in the whole run, and is at least this severe.
spec fn covers(episode: Episode, severity: Severity, run: [Entry]) -> Bool {
  run.size > 0
    and episode.start <= run[0].at
    and (if episode.end is some(end) { run[run.size - 1].at <= end })
    and (if severity == :critical { episode.worst == :critical })
}

// Whether each lasting breach of one level, anywhere in the series, lies within a single episode.
spec fn misses_no_breach(
  limit: Limit,
  severity: Severity,
  episodes: [Episode],
  entries: [Entry],
) -> Bool {
  level = level_for(limit, severity) else return true
  every stop in 0..=entries.size {
    every from in 0..stop {
      if is_lasting_breach(limit, level, entries[from..stop]) {
        any episode in episodes { covers(episode, severity, entries[from..stop]) }
      }
    }
  }
}

// Whether a lasting breach of the episode's worst level lies within it.
spec fn is_warranted(limit: Limit, episode: Episode, entries: [Entry]) -> Bool {
  level = level_for(limit, episode.worst) else return false
  any stop in 0..=entries.size {
    any from in 0..stop {
      is_lasting_breach(limit, level, entries[from..stop])
        and covers(episode, episode.worst, entries[from..stop])
    }
  }
}

// The gap's length in microseconds, or zero unless it lies between the two times.
spec fn length_within(gap: Gap, start: Moment, end: Moment?) -> Int {
  if gap.before.at < start or (end is some(at) and gap.after.at > at) { return 0 }
  gap.after.at.micros() - gap.before.at.micros()
}

spec fn gap_time_within(entries: [Entry], start: Moment, end: Moment?) -> Int {
  gaps_of(entries).sum(gap => length_within(gap, start, end))
}

// Whether the episode's unobserved time is that of the series' gaps within it, and its excess is no
// more than its peak could have built up in the rest of its time.
spec fn counts_only_observed(limit: Limit, episode: Episode, entries: [Entry]) -> Bool {
  last = entries.last() else return false
  length = (episode.end else last.at).micros() - episode.start.micros()
  unobserved = gap_time_within(entries, episode.start, episode.end)
  furthest = past(limit.side, episode.peak.value, limit.warning.trigger)
  episode.unobserved.micros() == unobserved
    and episode.excess.units <= furthest * (length - unobserved)
}

// The rest is about a live alarm, as of the last reading.

// Whether there's been a lasting breach of one level, and no lasting recovery since it began.
spec fn is_alarm_due(limit: Limit, severity: Severity, entries: [Entry]) -> Bool {
  level = level_for(limit, severity) else return false
  any stop in 0..=entries.size {
    any from in 0..stop {
      is_lasting_breach(limit, level, entries[from..stop])
        and not has_lasting_recovery(limit, level, entries[from..])
    }
  }
}

// Whether a recovery that began at or after a position has lasted, up to a recovered reading.
spec fn has_cleared(limit: Limit, level: Level, entries: [Entry], after: Int) -> Bool {
  any from in after..entries.size {
    any to in from..entries.size {
      is_lasting_recovery(limit, level, entries, from, to)
        and recovers(limit.side, level, entries[to])
    }
  }
}

// Whether there's been a lasting critical breach that hasn't cleared.
spec fn may_be_critical(limit: Limit, entries: [Entry]) -> Bool {
  level = limit.critical else return false
  any stop in 0..=entries.size {
    any from in 0..stop {
      is_lasting_breach(limit, level, entries[from..stop])
        and not has_cleared(limit, level, entries, stop)
    }
  }
}

// Whether the last reading is recovered, and ends a lasting recovery from the warning level.
spec fn is_all_clear(limit: Limit, entries: [Entry]) -> Bool {
  entries.last() is some(last)
    and recovers(limit.side, limit.warning, last)
    and any from in 0..entries.size {
      is_lasting_recovery(limit, limit.warning, entries, from, entries.size - 1)
    }
}
