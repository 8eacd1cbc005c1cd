// Why a breach that's too short is never reported.

part of excursions

// Returns the position of the reading that `time_in_breach` counts from.
spec fn breach_position(limit: Limit, level: Level, run: [Entry]) -> Int {
  last = run.last() else return 0
  earlier = run[..run.size - 1]
  is_joined = time_in_breach(limit, level, earlier) is not none
    and not last.follows_gap
    and not shows_recovery(limit, level, earlier, last)
  if is_joined { breach_position(limit, level, earlier) } else { earlier.size }
}

// All of the time that's counted was spent out. A recovery in it can only have lasted if the
// readings have been wandering since, and then the next one that isn't stops the count.
proof fn counted_time_is_out(limit: Limit, level: Level, run: [Entry]) {
  require is_sound_level(limit.side, level), limit.min_recovery >= 0s, entries_in_order(run)
  require time_in_breach(limit, level, run) is not none

  spec from = breach_position(limit, level, run)

  claim 0 <= from < run.size and breaches(limit.side, level, run[from])
  claim not has_gap(run[from..])
  claim time_in_breach(limit, level, run) == time_out(limit.side, level, run[from..])
  claim recovery_start(limit.side, level, run[from..]) == recovery_start(limit.side, level, run)
  claim if has_lasting_recovery(limit, level, run[from..]) {
    recovery_start(limit.side, level, run) is some(since)
      and run[run.size - 1].at - since >= limit.min_recovery
  }

  decreases run.size

  earlier = without_last(run)
  if time_in_breach(limit, level, earlier) is not none {
    counted_time_is_out(limit, level, earlier)
  }

  time_out_grows(limit.side, level, run[from..])
  lasting_recovery_grows(limit, level, run[from..])
}

proof fn confirmed_breach_lasted(limit: Limit, level: Level, run: [Entry]) {
  require is_sound_level(limit.side, level), limit.min_recovery >= 0s, entries_in_order(run)
  require confirms(limit, level, run)

  spec from = breach_position(limit, level, run)

  claim 0 <= from < run.size and is_lasting_breach(limit, level, run[from..])

  counted_time_is_out(limit, level, run)
}

// Returns the size of the run up to the last reading that confirmed a breach.
spec fn confirmed_size(limit: Limit, level: Level, run: [Entry]) -> Int {
  claim 0 <= result <= run.size
  claim if has_lasted(limit, level, run) { confirms(limit, level, run[..result]) }

  if run.is_empty() or confirms(limit, level, run) { return run.size }
  confirmed_size(limit, level, run[..run.size - 1])
}

proof fn stretch_is_warranted(limit: Limit, episode: Episode, stretch: [Entry]) {
  require is_sound(limit), entries_in_order(stretch)
  require is_episode(limit, stretch), describes(limit, episode, stretch)

  claim is_warranted(limit, episode, stretch)

  level = level_for(limit, episode.worst) else return
  stop = confirmed_size(limit, level, stretch)
  confirmed_breach_lasted(limit, level, stretch[..stop])
  from = breach_position(limit, level, stretch[..stop])
  prove stretch[..stop][from..] == stretch[from..stop]
  times_rise(stretch, 0, from)
  if episode.end is not none {
    times_rise(stretch, stop - 1, recovery_position(limit.side, limit.warning, stretch))
  }

  prove is_lasting_breach(limit, level, stretch[from..stop])
  prove covers(episode, episode.worst, stretch[from..stop])
}

proof fn warranted_by_part(limit: Limit, episode: Episode, entries: [Entry], a: Int, b: Int) {
  require 0 <= a <= b <= entries.size, is_warranted(limit, episode, entries[a..b])

  claim is_warranted(limit, episode, entries)
}

proof fn closed_episodes_are_warranted(limit: Limit, episodes: [Episode], entries: [Entry]) {
  require is_sound(limit), entries_in_order(entries), are_closed_episodes(limit, episodes, entries)

  claim every episode in episodes { is_warranted(limit, episode, entries) }

  decreases entries.size

  last = entries.last() else return
  earlier = without_last(entries)
  closed = closed_earlier(limit, episodes, entries)
  closed_episodes_are_warranted(limit, closed, earlier)
  prove every episode in closed { is_warranted(limit, episode, entries) }

  before = open_stretch(limit, earlier)
  if closes_episode(limit, before, last) and episodes.last() is some(episode) {
    stretch_is_suffix(limit, earlier)
    stretch = closed_stretch(limit, before, last)
    from = earlier.size - before.size
    stretch_is_warranted(limit, episode, stretch)
    warranted_by_part(limit, episode, entries, from, from + stretch.size)
  }
}

proof fn open_episode_is_warranted(limit: Limit, episode: Episode, entries: [Entry]) {
  spec stretch = open_stretch(limit, entries)

  require is_sound(limit), entries_in_order(entries)
  require is_episode(limit, stretch), describes(limit, episode, stretch)

  claim is_warranted(limit, episode, entries)

  stretch_is_suffix(limit, entries)
  stretch_is_warranted(limit, episode, stretch)
  warranted_by_part(limit, episode, entries, entries.size - stretch.size, entries.size)
}

proof fn episodes_are_warranted(limit: Limit, episodes: [Episode], entries: [Entry]) {
  require is_sound(limit), entries_in_order(entries), are_all_episodes(limit, episodes, entries)

  claim every episode in episodes { is_warranted(limit, episode, entries) }

  closed_episodes_are_warranted(limit, closed_only(limit, episodes, entries), entries)
  if is_episode(limit, open_stretch(limit, entries)) and episodes.last() is some(episode) {
    open_episode_is_warranted(limit, episode, entries)
  }
}
