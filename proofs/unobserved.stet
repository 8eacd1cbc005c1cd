// Why an episode owns up to all of its gaps, and has no excess from them.

part of excursions

proof fn gap_time_grows(entries: [Entry], start: Moment, end: Moment?) {
  require entries.size > 1

  spec last = entries[entries.size - 1]
  spec gap = Gap { before: entries[entries.size - 2].reading(), after: last.reading() }

  claim gap_time_within(entries, start, end)
    == gap_time_within(without_last(entries), start, end)
      + if last.follows_gap { length_within(gap, start, end) } else { 0 }
}

// No gap reaches past the last reading.
proof fn gaps_are_past(entries: [Entry], start: Moment, now: Moment) {
  require entries_in_order(entries), entries.last() is some(last) and last.at <= now

  claim gap_time_within(entries, now, none) == 0
  claim gap_time_within(entries, start, now) == gap_time_within(entries, start, none)

  if entries.size > 1 { gaps_are_past(without_last(entries), start, now) }
}

proof fn gaps_are_counted(limit: Limit, entries: [Entry], from: Int) {
  require is_sound(limit), entries_in_order(entries), 0 <= from < entries.size

  spec run = entries[from..]
  spec start = entries[from].at
  spec end = recovery_start(limit.side, limit.warning, run)

  claim time_in_gaps(run) == gap_time_within(entries, start, none)
  claim time_unobserved(limit, run) == gap_time_within(entries, start, end)

  decreases entries.size

  gaps_are_past(entries, start, entries[entries.size - 1].at)
  if run.size > 1 {
    gaps_are_counted(limit, without_last(entries), from)
    recovery_is_past(limit.side, limit.warning, without_last(run))
    gap_time_grows(entries, start, none)
  }
}

proof fn product_grows(furthest: Int, distance: Int, so_far: Int, step: Int) {
  require distance <= furthest, step >= 0

  claim furthest * so_far + distance * step <= furthest * (so_far + step)
}

proof fn excess_is_bounded(limit: Limit, run: [Entry], furthest: Int) {
  require is_sound(limit), entries_in_order(run), run.size > 0, furthest >= 0
  require every entry in run {
    past(limit.side, entry.value, limit.warning.trigger) <= furthest
  }

  spec start = run[0].at.micros()
  spec now = run[run.size - 1].at
  spec end = recovery_start(limit.side, limit.warning, run) else now

  claim total_excess(limit, run) <= furthest * (now.micros() - start - time_in_gaps(run))
  claim total_excess(limit, run) <= furthest * (end.micros() - start - time_unobserved(limit, run))

  decreases run.size

  if run.size > 1 {
    excess_is_bounded(limit, without_last(run), furthest)
    held = run[run.size - 2]
    product_grows(
      furthest,
      max(past(limit.side, held.value, limit.warning.trigger), 0),
      held.at.micros() - start - time_in_gaps(without_last(run)),
      now.micros() - held.at.micros(),
    )
  }
}

proof fn latest_episode_is_observed(limit: Limit, episode: Episode, entries: [Entry], from: Int) {
  require is_sound(limit), entries_in_order(entries), 0 <= from < entries.size
  require describes(limit, episode, entries[from..])

  claim counts_only_observed(limit, episode, entries)

  gaps_are_counted(limit, entries, from)
  furthest = past(limit.side, episode.peak.value, limit.warning.trigger)
  excess_is_bounded(limit, entries[from..], furthest)
}

proof fn closed_episodes_are_observed(limit: Limit, episodes: [Episode], entries: [Entry]) {
  require is_sound(limit), entries_in_order(entries), are_closed_episodes(limit, episodes, entries)

  claim every episode in episodes { counts_only_observed(limit, episode, entries) }

  decreases entries.size

  last = entries.last() else return
  earlier = without_last(entries)
  closed = closed_earlier(limit, episodes, entries)
  closed_episodes_are_observed(limit, closed, earlier)
  closed_episodes_are_past(limit, closed, earlier)
  prove every episode in closed { counts_only_observed(limit, episode, entries) }

  before = open_stretch(limit, earlier)
  if closes_episode(limit, before, last) and episodes.last() is some(episode) {
    stretch_is_suffix(limit, earlier)
    from = earlier.size - before.size
    if breaches(limit.side, limit.warning, last) {
      latest_episode_is_observed(limit, episode, earlier, from)
      recovery_is_past(limit.side, limit.warning, before)
    } else {
      latest_episode_is_observed(limit, episode, entries, from)
    }
  }
}

proof fn open_episode_is_observed(limit: Limit, episode: Episode, entries: [Entry]) {
  spec stretch = open_stretch(limit, entries)

  require is_sound(limit), entries_in_order(entries), describes(limit, episode, stretch)

  claim counts_only_observed(limit, episode, entries)

  stretch_is_suffix(limit, entries)
  latest_episode_is_observed(limit, episode, entries, entries.size - stretch.size)
}

proof fn episodes_are_observed(limit: Limit, episodes: [Episode], entries: [Entry]) {
  require is_sound(limit), entries_in_order(entries), are_all_episodes(limit, episodes, entries)

  claim every episode in episodes { counts_only_observed(limit, episode, entries) }

  closed_episodes_are_observed(limit, closed_only(limit, episodes, entries), entries)
  if is_episode(limit, open_stretch(limit, entries)) and episodes.last() is some(episode) {
    open_episode_is_observed(limit, episode, entries)
  }
}
