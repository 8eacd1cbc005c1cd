// Why a live alarm is never late, never stands down early and never sticks.

part of excursions

proof fn alarm_stays_on(
  limit: Limit,
  severity: Severity,
  level: Level,
  entries: [Entry],
  from: Int,
  stop: Int,
) {
  require is_sound(limit), level_for(limit, severity) == level, entries_in_order(entries)
  require 0 <= from < stop <= entries.size, is_lasting_breach(limit, level, entries[from..stop])
  require not has_lasting_recovery(limit, level, entries[from..])

  spec stretch = open_stretch(limit, entries)

  claim has_lasted(limit, level, stretch)
  claim recovery_start(limit.side, level, stretch)
    == recovery_start(limit.side, level, entries[from..])
  claim if severity == :critical { is_critical(limit, stretch) }

  decreases entries.size

  if stop < entries.size {
    earlier = without_last(entries)
    lasting_recovery_grows(limit, level, entries[from..])
    alarm_stays_on(limit, severity, level, earlier, from, stop)
    stretch_is_suffix(limit, earlier)
    recoveries_nest(limit, severity, level, open_stretch(limit, earlier))
  } else {
    breach_is_counted(limit, severity, level, entries, from)
  }
}

proof fn due_alarm_is_on(limit: Limit, severity: Severity, entries: [Entry]) {
  require is_sound(limit), entries_in_order(entries)

  spec now = severity_of(limit, open_stretch(limit, entries))

  claim if is_alarm_due(limit, severity, entries) { now == severity or now == :critical }

  level = level_for(limit, severity) else return
  prove every stop in 0..=entries.size {
    every from in 0..stop {
      if is_lasting_breach(limit, level, entries[from..stop])
          and not has_lasting_recovery(limit, level, entries[from..]) {
        now == severity or now == :critical
      }
    }
  } by {
    alarm_stays_on(limit, severity, level, entries, from, stop)
  }
}

// While a run is critical, any recovery that cleared came before the last confirmation.
proof fn cleared_before_confirmed(limit: Limit, level: Level, run: [Entry], from: Int, to: Int) {
  require is_sound(limit), limit.critical == level, entries_in_order(run), is_critical(limit, run)
  require is_lasting_recovery(limit, level, run, from, to), recovers(limit.side, level, run[to])

  claim from < confirmed_size(limit, level, run)

  decreases run.size

  if confirms(limit, level, run) { return }
  earlier = without_last(run)
  if to < earlier.size {
    cleared_before_confirmed(limit, level, earlier, from, to)
  } else if from < to {
    recovery_began_by(limit.side, level, earlier, from)
  } else {
    recovery_is_past(limit.side, level, earlier)
  }
}

proof fn critical_has_lasted(limit: Limit, run: [Entry]) {
  claim if is_critical(limit, run) { was_critical(limit, run) }

  if run.size > 0 { critical_has_lasted(limit, without_last(run)) }
}

proof fn critical_alarm_is_warranted(limit: Limit, entries: [Entry]) {
  require is_sound(limit), entries_in_order(entries)

  spec stretch = open_stretch(limit, entries)

  claim if is_critical(limit, stretch) { may_be_critical(limit, entries) }

  level = limit.critical else return
  if not is_critical(limit, stretch) { return }
  stretch_is_suffix(limit, entries)
  critical_has_lasted(limit, stretch)
  offset = entries.size - stretch.size
  stop = confirmed_size(limit, level, stretch)
  confirmed_breach_lasted(limit, level, stretch[..stop])
  prove every from in offset + stop..entries.size {
    every to in from..entries.size {
      if is_lasting_recovery(limit, level, entries, from, to) {
        not recovers(limit.side, level, entries[to])
      }
    }
  } by {
    if recovers(limit.side, level, entries[to]) {
      cleared_before_confirmed(limit, level, stretch, from - offset, to - offset)
    }
  }

  prove not has_cleared(limit, level, entries, offset + stop)
}

proof fn all_clear_ends_stretch(limit: Limit, entries: [Entry]) {
  require is_sound(limit), entries_in_order(entries)

  claim if is_all_clear(limit, entries) { open_stretch(limit, entries).is_empty() }

  last = entries.last() else return
  earlier = without_last(entries)
  before = open_stretch(limit, earlier)
  if before.is_empty() { return }
  stretch_is_suffix(limit, earlier)
  recovery_is_past(limit.side, limit.warning, before)
  offset = earlier.size - before.size
  prove every from in 0..earlier.size {
    if is_lasting_recovery(limit, limit.warning, entries, from, earlier.size) {
      outlasts(limit, limit.warning, before, last)
    }
  } by {
    recovery_began_by(limit.side, limit.warning, before, from - offset)
  }
}
