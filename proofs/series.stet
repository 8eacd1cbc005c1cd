// Facts about any series, which the proofs of the harms share.

part of excursions

spec fn without_last<T: Exact>(items: [T]) -> [T] { items[..max(items.size - 1, 0)] }

proof fn times_rise(readings: [Entry], from: Int, to: Int) {
  require in_time_order(readings), 0 <= from <= to < readings.size
  claim readings[from].at <= readings[to].at
  decreases to

  if from < to { times_rise(readings, from, to - 1) }
}

// The open stretch is the end of the series, and begins with a breach.
proof fn stretch_is_suffix(limit: Limit, readings: [Entry]) {
  spec stretch = open_stretch(limit, readings)

  claim stretch.size <= readings.size and stretch == readings[readings.size - stretch.size..]
  claim if stretch.first() is some(first) { breaches(limit.side, limit.warning, first) }

  if readings.size > 0 { stretch_is_suffix(limit, without_last(readings)) }
}

proof fn recovery_is_past(side: Side, level: Level, readings: [Entry]) {
  require in_time_order(readings)
  claim if recovery_start(side, level, readings) is some(since) {
    readings.last() is some(last) and since <= last.at
  }

  if readings.size > 0 { recovery_is_past(side, level, without_last(readings)) }
}

// Returns the episodes that had been closed before the last reading.
spec fn closed_earlier(limit: Limit, episodes: [Episode], readings: [Entry]) -> [Episode] {
  last = readings.last() else return episodes
  stretch = open_stretch(limit, without_last(readings))
  if closes_episode(limit, stretch, last) { without_last(episodes) } else { episodes }
}

// Returns the episodes without the one that's still open, if there is one.
spec fn closed_only(limit: Limit, episodes: [Episode], readings: [Entry]) -> [Episode] {
  if is_episode(limit, open_stretch(limit, readings)) { without_last(episodes) } else { episodes }
}
