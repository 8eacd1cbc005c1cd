// Why a lasting breach is never missed.

part of excursions

proof fn time_in_breach_is_never_negative(limit: Limit, level: Level, run: [Entry]) {
  require entries_in_order(run)

  claim if time_in_breach(limit, level, run) is some(time) { time >= 0 }

  if run.size > 0 {
    time_in_breach_is_never_negative(limit, level, without_last(run))
  }
}

// A recovery from the warning level is one from the critical level too.
proof fn recoveries_nest(limit: Limit, severity: Severity, level: Level, run: [Entry]) {
  require is_sound(limit), level_for(limit, severity) == level, entries_in_order(run)

  claim if recovery_start(limit.side, limit.warning, run) is some(outer) {
    recovery_start(limit.side, level, run) is some(inner) and inner <= outer
  }

  if run.size > 0 {
    recoveries_nest(limit, severity, level, without_last(run))
    recovery_is_past(limit.side, level, run)
  }
}

// Until a gap or a lasting recovery, the open stretch holds all of a breach, and counts its time.
proof fn breach_is_counted(
  limit: Limit,
  severity: Severity,
  level: Level,
  entries: [Entry],
  from: Int,
) {
  require is_sound(limit), level_for(limit, severity) == level, entries_in_order(entries)
  require 0 <= from < entries.size, breaches(limit.side, level, entries[from])
  require not has_lasting_recovery(limit, level, entries[from..])
  require not has_gap(entries[from..])

  spec stretch = open_stretch(limit, entries)
  spec run = entries[from..]

  claim stretch.size >= run.size
  claim recovery_start(limit.side, level, stretch) == recovery_start(limit.side, level, run)
  claim time_in_breach(limit, level, stretch) is some(time)
    and time >= time_out(limit.side, level, run)

  decreases entries.size

  earlier = without_last(entries)
  time_out_grows(limit.side, level, run)
  if from < earlier.size {
    before = open_stretch(limit, earlier)
    lasting_recovery_grows(limit, level, run)
    breach_is_counted(limit, severity, level, earlier, from)
    stretch_is_suffix(limit, earlier)
    recoveries_nest(limit, severity, level, before)
  } else {
    stretch_is_suffix(limit, entries)
    time_in_breach_is_never_negative(limit, level, stretch)
  }
}

// From its last reading on, a lasting breach is in a closed episode or in the open one.
proof fn breach_stays_covered(
  limit: Limit,
  severity: Severity,
  level: Level,
  episodes: [Episode],
  entries: [Entry],
  from: Int,
  stop: Int,
) {
  require is_sound(limit), level_for(limit, severity) == level, entries_in_order(entries)
  require are_closed_episodes(limit, episodes, entries)
  require 0 <= from < stop <= entries.size, is_lasting_breach(limit, level, entries[from..stop])

  spec stretch = open_stretch(limit, entries)

  claim (any episode in episodes { covers(episode, severity, entries[from..stop]) })
    or (has_lasted(limit, level, stretch)
      and stretch.first() is some(first)
      and first.at <= entries[from].at
      and if recovery_start(limit.side, limit.warning, stretch) is some(since) {
        entries[stop - 1].at <= since
      })

  decreases entries.size

  if stop < entries.size {
    earlier = without_last(entries)
    closed = closed_earlier(limit, episodes, entries)
    breach_stays_covered(limit, severity, level, closed, earlier, from, stop)
    times_rise(entries, stop - 1, earlier.size)
  } else {
    breach_is_counted(limit, severity, level, entries, from)
    stretch_is_suffix(limit, entries)
    times_rise(entries, entries.size - stretch.size, from)
  }
}

proof fn breaches_are_covered(
  limit: Limit,
  severity: Severity,
  episodes: [Episode],
  entries: [Entry],
) {
  require is_sound(limit), entries_in_order(entries), are_all_episodes(limit, episodes, entries)

  claim misses_no_breach(limit, severity, episodes, entries)

  level = level_for(limit, severity) else return
  closed = closed_only(limit, episodes, entries)
  prove every stop in 0..=entries.size {
    every from in 0..stop {
      if is_lasting_breach(limit, level, entries[from..stop]) {
        any episode in episodes { covers(episode, severity, entries[from..stop]) }
      }
    }
  } by {
    breach_stays_covered(limit, severity, level, closed, entries, from, stop)
  }
}
