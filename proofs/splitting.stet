// Why a lasting recovery always splits episodes.

part of excursions

proof fn closed_episodes_are_past(limit: Limit, episodes: [Episode], entries: [Entry]) {
  require is_sound(limit), entries_in_order(entries), are_closed_episodes(limit, episodes, entries)
  claim every episode in episodes {
    episode.end is some(end) and entries.last() is some(last) and end <= last.at
  }

  decreases entries.size

  if entries.size > 0 {
    earlier = without_last(entries)
    closed_episodes_are_past(limit, closed_earlier(limit, episodes, entries), earlier)
  }
}

// From a recovered reading on, the open stretch is either still in that recovery or began after it.
proof fn recovery_is_avoided(
  limit: Limit,
  episodes: [Episode],
  entries: [Entry],
  from: Int,
  until: Moment,
) {
  require is_sound(limit), entries_in_order(entries), are_closed_episodes(limit, episodes, entries)
  require 0 <= from < entries.size, recovers(limit.side, limit.warning, entries[from])
  require until - entries[from].at >= limit.min_recovery
  require every i in from..entries.size {
    if breaches(limit.side, limit.warning, entries[i]) { entries[i].at >= until }
  }

  spec stretch = open_stretch(limit, entries)

  claim every episode in episodes { avoids(episode, entries[from].at, until) }
  claim if stretch.first() is some(first) and first.at < until {
    recovery_start(limit.side, limit.warning, stretch) is some(since) and since <= entries[from].at
  }

  decreases entries.size

  earlier = without_last(entries)
  if from < earlier.size {
    recovery_is_avoided(limit, closed_earlier(limit, episodes, entries), earlier, from, until)
  } else {
    closed_episodes_are_past(limit, episodes, entries)
    stretch_is_suffix(limit, entries)
    recovery_is_past(limit.side, limit.warning, stretch)
  }
}

proof fn recoveries_split(limit: Limit, episodes: [Episode], entries: [Entry]) {
  require is_sound(limit), entries_in_order(entries), are_all_episodes(limit, episodes, entries)
  claim splits_at_recoveries(limit, episodes, entries)

  prove every from in 0..entries.size {
    every to in from..entries.size {
      if is_lasting_recovery(limit, limit.warning, entries, from, to) {
        every episode in episodes { avoids(episode, entries[from].at, entries[to].at) }
      }
    }
  } by {
    closed = closed_only(limit, episodes, entries)
    recovery_is_avoided(limit, closed, entries, from, entries[to].at)
  }
}
