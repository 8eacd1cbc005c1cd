// What must never happen to a user, in terms of whole runs of readings. Unlike the definition in
// stretches.stet, nothing here goes a reading at a time or uses that definition's terms, so a
// mistake that it shares with the code still breaks one of these.

part of excursions

// Whether the value recovered at one position, and `min_recovery` passed without a breach by the
// other. The reading there may itself be a breach.
spec fn is_lasting_recovery(
  limit: Limit,
  level: Level,
  readings: [Reading],
  from: Int,
  to: Int,
) -> Bool {
  0 <= from <= to < readings.size
    and recovers(limit.side, level, readings[from])
    and (every i in from..to { not breaches(limit.side, level, readings[i]) })
    and readings[to].at - readings[from].at >= limit.min_recovery
}

// Whether the episode is over by one time, or doesn't start before a later one.
spec fn avoids(episode: Episode, since: Moment, until: Moment) -> Bool {
  (episode.end is some(end) and end <= since) or episode.start >= until
}

// Whether no episode reaches into a lasting recovery, let alone across one.
spec fn splits_at_recoveries(limit: Limit, episodes: [Episode], readings: [Reading]) -> Bool {
  every from in 0..readings.size {
    every to in from..readings.size {
      if is_lasting_recovery(limit, limit.warning, readings, from, to) {
        every episode in episodes { avoids(episode, readings[from].at, readings[to].at) }
      }
    }
  }
}
