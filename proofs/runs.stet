// How the terms of harms.stet change when a run gets one more reading.

part of excursions

proof fn out_until_recovery(side: Side, level: Level, run: [Entry]) {
  require is_sound_level(side, level), run.size > 0, breaches(side, level, run[0])

  claim is_out(side, level, run) == (recovery_start(side, level, run) is none)

  if run.size > 1 { out_until_recovery(side, level, without_last(run)) }
}

proof fn time_out_grows(side: Side, level: Level, run: [Entry]) {
  require is_sound_level(side, level), run.size > 0, breaches(side, level, run[0])

  spec earlier = without_last(run)

  claim time_out(side, level, run)
    == if earlier.is_empty() {
      0
    } else if recovery_start(side, level, earlier) is none {
      time_out(side, level, earlier)
        + run[earlier.size].at.micros()
        - run[earlier.size - 1].at.micros()
    } else {
      time_out(side, level, earlier)
    }

  if earlier.size > 0 {
    out_until_recovery(side, level, earlier)
    prove every i in 0..earlier.size { run[..i + 1] == earlier[..i + 1] }
    sum_same(
      range_list(0, earlier.size - 1),
      i => time_out_after(side, level, run, i),
      i => time_out_after(side, level, earlier, i),
    )
  }
}

// Returns the position of the reading that began the last recovery, which must be under way.
spec fn recovery_position(side: Side, level: Level, run: [Entry]) -> Int {
  claim if recovery_start(side, level, run) is some(since) {
    0 <= result < run.size
      and run[result].at == since
      and recovers(side, level, run[result])
      and every i in result..run.size { not breaches(side, level, run[i]) }
  }

  if run.is_empty() { return 0 }
  earlier = run[..run.size - 1]
  if recovery_start(side, level, earlier) is none { return earlier.size }
  recovery_position(side, level, earlier)
}

proof fn recovery_began_by(side: Side, level: Level, run: [Entry], from: Int) {
  require entries_in_order(run), 0 <= from < run.size, recovers(side, level, run[from])
  require every i in from..run.size { not breaches(side, level, run[i]) }

  claim recovery_start(side, level, run) is some(since) and since <= run[from].at

  if from < run.size - 1 {
    recovery_began_by(side, level, without_last(run), from)
  } else {
    recovery_is_past(side, level, run)
  }
}

// Whether a recovery has lasted by the time of the next reading, even if that one is wandering.
spec fn outlasts(limit: Limit, level: Level, run: [Entry], next: Entry) -> Bool {
  if recovery_start(limit.side, level, run) is some(since) {
    return next.at - since >= limit.min_recovery
  }

  recovers(limit.side, level, next) and limit.min_recovery <= 0s
}

proof fn lasting_recovery_grows(limit: Limit, level: Level, run: [Entry]) {
  require entries_in_order(run), run.size > 0

  spec earlier = without_last(run)
  spec last = run[run.size - 1]

  claim has_lasting_recovery(limit, level, run)
    == (has_lasting_recovery(limit, level, earlier) or outlasts(limit, level, earlier, last))

  prove every from in 0..earlier.size {
    every to in from..earlier.size {
      is_lasting_recovery(limit, level, run, from, to)
        == is_lasting_recovery(limit, level, earlier, from, to)
    }
  }

  recovery_is_past(limit.side, level, earlier)
  prove every from in 0..run.size {
    if is_lasting_recovery(limit, level, run, from, earlier.size) {
      outlasts(limit, level, earlier, last)
    }
  } by {
    if from < earlier.size { recovery_began_by(limit.side, level, earlier, from) }
  }

  if outlasts(limit, level, earlier, last) {
    is_under_way = recovery_start(limit.side, level, earlier) is not none
    from = if is_under_way { recovery_position(limit.side, level, earlier) } else { earlier.size }
    prove is_lasting_recovery(limit, level, run, from, earlier.size)
  }
}
