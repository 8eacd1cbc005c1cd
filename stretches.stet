// What the episodes of a series are, in terms of its readings alone. The claims hold a monitor,
// which keeps no readings, to this definition. Like rules.stet, it's never compiled.

part of excursions

// When the readings' last recovery began, or none if there's been a breaching reading since.
spec fn recovery_start(side: Side, level: Level, entries: [Entry]) -> Moment? {
  last = entries.last() else return none
  if breaches(side, level, last) { return none }
  earlier = recovery_start(side, level, entries[..entries.size - 1])
  if earlier is none and recovers(side, level, last) { last.at } else { earlier }
}

// Whether the next reading shows that a recovery has lasted. A wandering reading shows nothing.
spec fn shows_recovery(limit: Limit, level: Level, entries: [Entry], next: Entry) -> Bool {
  since = recovery_start(limit.side, level, entries)
  if recovers(limit.side, level, next) {
    return next.at - (since else next.at) >= limit.min_recovery
  }

  breaches(limit.side, level, next) and since is some(at) and next.at - at >= limit.min_recovery
}

// The microseconds spent in breach since the last lasting recovery or gap, or none if no breach
// followed it.
spec fn time_in_breach(limit: Limit, level: Level, entries: [Entry]) -> Int? {
  last = entries.last() else return none
  earlier = entries[..entries.size - 1]
  if time_in_breach(limit, level, earlier) is some(so_far)
      and earlier.last() is some(previous)
      and not last.follows_gap
      and not shows_recovery(limit, level, earlier, last) {
    if recovery_start(limit.side, level, earlier) is not none { return so_far }
    return so_far + last.at.micros() - previous.at.micros()
  }

  if breaches(limit.side, level, last) { 0 } else { none }
}

// Whether the last reading is breaching, and the level has been in breach for its minimum duration.
spec fn confirms(limit: Limit, level: Level, entries: [Entry]) -> Bool {
  entries.last() is some(last)
    and breaches(limit.side, level, last)
    and time_in_breach(limit, level, entries) is some(time)
    and time >= level.min_duration.micros()
}

// Whether any of the readings confirmed a breach of the level.
spec fn has_lasted(limit: Limit, level: Level, entries: [Entry]) -> Bool {
  if entries.is_empty() { return false }
  has_lasted(limit, level, entries[..entries.size - 1]) or confirms(limit, level, entries)
}

spec fn was_critical(limit: Limit, entries: [Entry]) -> Bool {
  limit.critical is some(level) and has_lasted(limit, level, entries)
}

spec fn is_episode(limit: Limit, entries: [Entry]) -> Bool {
  has_lasted(limit, limit.warning, entries) or was_critical(limit, entries)
}

// Whether a critical breach has been confirmed, and no recovered reading has shown since then that
// a recovery from that level has lasted.
spec fn is_critical(limit: Limit, entries: [Entry]) -> Bool {
  level = limit.critical else return false
  last = entries.last() else return false
  earlier = entries[..entries.size - 1]
  if recovers(limit.side, level, last) and shows_recovery(limit, level, earlier, last) {
    return false
  }

  is_critical(limit, earlier) or confirms(limit, level, entries)
}

// The level that a stretch is at after its last reading.
spec fn severity_of(limit: Limit, stretch: [Entry]) -> Severity? {
  if is_critical(limit, stretch) { return :critical }
  if is_episode(limit, stretch) { :warning } else { none }
}

spec fn total_excess(limit: Limit, entries: [Entry]) -> Int {
  if entries.size < 2 { return 0 }
  (held, last) = (entries[entries.size - 2], entries[entries.size - 1])
  so_far = total_excess(limit, entries[..entries.size - 1])
  if last.follows_gap { return so_far }
  so_far
    + max(past(limit.side, held.value, limit.warning.trigger), 0)
      * (last.at.micros() - held.at.micros())
}

// The microseconds in all of the readings' gaps.
spec fn time_in_gaps(entries: [Entry]) -> Int {
  if entries.size < 2 { return 0 }
  (since, until) = (entries[entries.size - 2].at, entries[entries.size - 1].at)
  so_far = time_in_gaps(entries[..entries.size - 1])
  if entries[entries.size - 1].follows_gap {
    so_far + until.micros() - since.micros()
  } else {
    so_far
  }
}

// The same, but only up to the start of a recovery that's under way.
spec fn time_unobserved(limit: Limit, entries: [Entry]) -> Int {
  last = entries.last() else return 0
  earlier = entries[..entries.size - 1]
  if recovery_start(limit.side, limit.warning, earlier) is not none
      and not breaches(limit.side, limit.warning, last) {
    return time_unobserved(limit, earlier)
  }

  time_in_gaps(entries)
}

// Whether no reading is further out than this one, and it's the first to have its value.
spec fn is_peak(side: Side, peak: Reading, entries: [Entry]) -> Bool {
  entries.first_where(entry => entry.value == peak.value)?.at == peak.at
    and every entry in entries { past(side, entry.value, peak.value) <= 0 }
}

// Whether the episode is the one that a stretch of readings makes.
spec fn describes(limit: Limit, episode: Episode, stretch: [Entry]) -> Bool {
  stretch.first() is some(first)
    and breaches(limit.side, limit.warning, first)
    and episode.start == first.at
    and episode.end == recovery_start(limit.side, limit.warning, stretch)
    and episode.latest_at == (if episode.end is none { stretch.last()?.at } else { none })
    and is_peak(limit.side, episode.peak, stretch)
    and (episode.worst == :critical) == was_critical(limit, stretch)
    and episode.excess.units == total_excess(limit, stretch)
    and episode.unobserved.micros() == time_unobserved(limit, stretch)
}

// The readings from the first breaching one since the last lasting recovery, or the last gap that
// began with no episode open.
spec fn open_stretch(limit: Limit, entries: [Entry]) -> [Entry] {
  last = entries.last() else return []
  next_stretch(limit, open_stretch(limit, entries[..entries.size - 1]), last)
}

spec fn next_stretch(limit: Limit, stretch: [Entry], next: Entry) -> [Entry] {
  is_forgotten = next.follows_gap and not is_episode(limit, stretch)
  if stretch.size > 0
      and not is_forgotten
      and not shows_recovery(limit, limit.warning, stretch, next) {
    return stretch + [next]
  }

  if breaches(limit.side, limit.warning, next) { [next] } else { [] }
}

spec fn closes_episode(limit: Limit, stretch: [Entry], next: Entry) -> Bool {
  is_episode(limit, stretch) and shows_recovery(limit, limit.warning, stretch, next)
}

// The reading that closes an episode is part of it, unless it begins the next breach.
spec fn closed_stretch(limit: Limit, stretch: [Entry], next: Entry) -> [Entry] {
  if breaches(limit.side, limit.warning, next) { stretch } else { stretch + [next] }
}

// Whether these are all of the episodes that the readings have closed, in order.
spec fn are_closed_episodes(limit: Limit, episodes: [Episode], entries: [Entry]) -> Bool {
  last = entries.last() else return episodes.is_empty()
  earlier = entries[..entries.size - 1]
  stretch = open_stretch(limit, earlier)
  if not closes_episode(limit, stretch, last) {
    return are_closed_episodes(limit, episodes, earlier)
  }

  episodes.last() is some(episode)
    and describes(limit, episode, closed_stretch(limit, stretch, last))
    and are_closed_episodes(limit, episodes[..episodes.size - 1], earlier)
}

// The same, followed by the episode that's still open if there is one.
spec fn are_all_episodes(limit: Limit, episodes: [Episode], entries: [Entry]) -> Bool {
  stretch = open_stretch(limit, entries)
  if not is_episode(limit, stretch) { return are_closed_episodes(limit, episodes, entries) }
  episodes.last() is some(episode)
    and describes(limit, episode, stretch)
    and are_closed_episodes(limit, episodes[..episodes.size - 1], entries)
}
