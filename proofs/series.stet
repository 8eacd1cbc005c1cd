// Facts about any series, which the proofs of the harms share.

part of excursions

spec fn without_last<T: Exact>(items: [T]) -> [T] { items[..max(items.size - 1, 0)] }

proof fn times_rise(entries: [Entry], from: Int, to: Int) {
  require entries_in_order(entries), 0 <= from <= to < entries.size
  claim entries[from].at <= entries[to].at
  decreases to

  if from < to { times_rise(entries, from, to - 1) }
}

// The open stretch is the end of the series, and begins with a breach.
proof fn stretch_is_suffix(limit: Limit, entries: [Entry]) {
  spec stretch = open_stretch(limit, entries)

  claim stretch.size <= entries.size and stretch == entries[entries.size - stretch.size..]
  claim if stretch.first() is some(first) { breaches(limit.side, limit.warning, first) }

  if entries.size > 0 { stretch_is_suffix(limit, without_last(entries)) }
}

proof fn recovery_is_past(side: Side, level: Level, entries: [Entry]) {
  require entries_in_order(entries)
  claim if recovery_start(side, level, entries) is some(since) {
    entries.last() is some(last) and since <= last.at
  }

  if entries.size > 0 { recovery_is_past(side, level, without_last(entries)) }
}

// Returns the episodes that had been closed before the last reading.
spec fn closed_earlier(limit: Limit, episodes: [Episode], entries: [Entry]) -> [Episode] {
  last = entries.last() else return episodes
  stretch = open_stretch(limit, without_last(entries))
  if closes_episode(limit, stretch, last) { without_last(episodes) } else { episodes }
}

// Returns the episodes without the one that's still open, if there is one.
spec fn closed_only(limit: Limit, episodes: [Episode], entries: [Entry]) -> [Episode] {
  if is_episode(limit, open_stretch(limit, entries)) { without_last(episodes) } else { episodes }
}
