// Why a lasting recovery always splits episodes.

part of excursions

proof fn closed_episodes_are_past(limit: Limit, episodes: [Episode], readings: [Entry]) {
  require is_sound(limit), in_time_order(readings), are_closed_episodes(limit, episodes, readings)
  claim every episode in episodes {
    episode.end is some(end) and readings.last() is some(last) and end <= last.at
  }

  decreases readings.size

  if readings.size > 0 {
    earlier = without_last(readings)
    closed_episodes_are_past(limit, closed_earlier(limit, episodes, readings), earlier)
  }
}

// From a recovered reading on, the open stretch is either still in that recovery or began after it.
proof fn recovery_is_avoided(
  limit: Limit,
  episodes: [Episode],
  readings: [Entry],
  from: Int,
  until: Moment,
) {
  require is_sound(limit), in_time_order(readings), are_closed_episodes(limit, episodes, readings)
  require 0 <= from < readings.size, recovers(limit.side, limit.warning, readings[from])
  require until - readings[from].at >= limit.min_recovery
  require every i in from..readings.size {
    if breaches(limit.side, limit.warning, readings[i]) { readings[i].at >= until }
  }

  spec stretch = open_stretch(limit, readings)

  claim every episode in episodes { avoids(episode, readings[from].at, until) }
  claim if stretch.first() is some(first) and first.at < until {
    recovery_start(limit.side, limit.warning, stretch) is some(since) and since <= readings[from].at
  }

  decreases readings.size

  earlier = without_last(readings)
  if from < earlier.size {
    recovery_is_avoided(limit, closed_earlier(limit, episodes, readings), earlier, from, until)
  } else {
    closed_episodes_are_past(limit, episodes, readings)
    stretch_is_suffix(limit, readings)
    recovery_is_past(limit.side, limit.warning, stretch)
  }
}

proof fn recoveries_split(limit: Limit, episodes: [Episode], readings: [Entry]) {
  require is_sound(limit), in_time_order(readings), are_all_episodes(limit, episodes, readings)
  claim splits_at_recoveries(limit, episodes, readings)

  prove every from in 0..readings.size {
    every to in from..readings.size {
      if is_lasting_recovery(limit, limit.warning, readings, from, to) {
        every episode in episodes { avoids(episode, readings[from].at, readings[to].at) }
      }
    }
  } by {
    closed = closed_only(limit, episodes, readings)
    recovery_is_avoided(limit, closed, readings, from, readings[to].at)
  }
}
