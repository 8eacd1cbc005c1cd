// Why a lasting breach is never missed.

part of excursions

proof fn time_in_breach_is_positive(limit: Limit, level: Level, run: [Entry]) {
  require in_time_order(run)

  claim if time_in_breach(limit, level, run) is some(time) { time >= 0 }

  if run.size > 0 { time_in_breach_is_positive(limit, level, without_last(run)) }
}

// A recovery from the warning level is one from the critical level too.
proof fn recoveries_nest(limit: Limit, severity: Severity, level: Level, run: [Entry]) {
  require is_sound(limit), level_for(limit, severity) == level, in_time_order(run)

  claim if recovery_start(limit.side, limit.warning, run) is some(outer) {
    recovery_start(limit.side, level, run) is some(inner) and inner <= outer
  }

  if run.size > 0 {
    recoveries_nest(limit, severity, level, without_last(run))
    recovery_is_past(limit.side, level, run)
  }
}

// Until a gap or a lasting recovery, the open stretch holds all of a breach, and counts its time.
proof fn breach_is_counted(
  limit: Limit,
  severity: Severity,
  level: Level,
  readings: [Entry],
  from: Int,
) {
  require is_sound(limit), level_for(limit, severity) == level, in_time_order(readings)
  require 0 <= from < readings.size, breaches(limit.side, level, readings[from])
  require not has_lasting_recovery(limit, level, readings[from..])
  require not has_gap(readings[from..])

  spec stretch = open_stretch(limit, readings)
  spec run = readings[from..]

  claim stretch.size >= run.size
  claim recovery_start(limit.side, level, stretch) == recovery_start(limit.side, level, run)
  claim time_in_breach(limit, level, stretch) is some(time)
    and time >= time_out(limit.side, level, run)

  decreases readings.size

  earlier = without_last(readings)
  time_out_grows(limit.side, level, run)
  if from < earlier.size {
    before = open_stretch(limit, earlier)
    lasting_recovery_grows(limit, level, run)
    breach_is_counted(limit, severity, level, earlier, from)
    stretch_is_suffix(limit, earlier)
    recoveries_nest(limit, severity, level, before)
  } else {
    stretch_is_suffix(limit, readings)
    time_in_breach_is_positive(limit, level, stretch)
  }
}

// From its last reading on, a lasting breach is in a closed episode or in the open one.
proof fn breach_stays_covered(
  limit: Limit,
  severity: Severity,
  level: Level,
  episodes: [Episode],
  readings: [Entry],
  from: Int,
  stop: Int,
) {
  require is_sound(limit), level_for(limit, severity) == level, in_time_order(readings)
  require are_closed_episodes(limit, episodes, readings)
  require 0 <= from < stop <= readings.size, is_lasting_breach(limit, level, readings[from..stop])

  spec stretch = open_stretch(limit, readings)

  claim (any episode in episodes { covers(episode, severity, readings[from..stop]) })
    or (has_lasted(limit, level, stretch)
      and stretch.first() is some(first)
      and first.at <= readings[from].at
      and if recovery_start(limit.side, limit.warning, stretch) is some(since) {
        readings[stop - 1].at <= since
      })

  decreases readings.size

  if stop < readings.size {
    earlier = without_last(readings)
    closed = closed_earlier(limit, episodes, readings)
    breach_stays_covered(limit, severity, level, closed, earlier, from, stop)
    times_rise(readings, stop - 1, earlier.size)
  } else {
    breach_is_counted(limit, severity, level, readings, from)
    stretch_is_suffix(limit, readings)
    times_rise(readings, readings.size - stretch.size, from)
  }
}

proof fn breaches_are_covered(
  limit: Limit,
  severity: Severity,
  episodes: [Episode],
  readings: [Entry],
) {
  require is_sound(limit), in_time_order(readings), are_all_episodes(limit, episodes, readings)

  claim misses_no_breach(limit, severity, episodes, readings)

  level = level_for(limit, severity) else return
  closed = closed_only(limit, episodes, readings)
  prove every stop in 0..=readings.size {
    every from in 0..stop {
      if is_lasting_breach(limit, level, readings[from..stop]) {
        any episode in episodes { covers(episode, severity, readings[from..stop]) }
      }
    }
  } by {
    breach_stays_covered(limit, severity, level, closed, readings, from, stop)
  }
}
