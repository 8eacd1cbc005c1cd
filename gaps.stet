// The times when a sensor was quiet for too long to guess what it would have read.

part of excursions

// All of the time between two consecutive readings that are more than `max_silence` apart.
pub data Gap { before: Reading, after: Reading }

// Returns the gaps of a whole series, in order. It refuses just what `find_episodes` does.
pub fn find_gaps(limit: Limit, readings: [Reading]) -> List<Gap> fails BadLimit | OutOfOrder {
  claim succeeds == (is_sound(limit) and readings_in_order(readings))
  claim if fails BadLimit(fault) { has_fault(limit, fault) }
  claim if fails OutOfOrder { at, previous } {
    at < previous
      and any i in 1..readings.size { readings[i].at == at and readings[i - 1].at == previous }
  }

  claim if succeeds { result == gaps_of(entries_of(limit, readings)) }

  if limit.problem() is some(problem) { fail problem }
  var gaps = List<Gap>()
  for i in 1..readings.size {
    invariant readings_in_order(readings.first_items(i))
      and gaps == gaps_of(entries_of(limit, readings.first_items(i)))

    (before, after) = (readings[i - 1], readings[i])
    refuse_if_late(before, after)
    if gap_between(limit.max_silence, before, after) is some(gap) { gaps.push(gap) }
  }

  gaps
}

// Returns the gap between a reading and the next, if there is one.
fn gap_between(max_silence: Duration?, before: Reading, after: Reading) -> Gap? {
  if is_overdue(max_silence, before, after.at) { Gap { before, after } } else { none }
}

// Whether more than the longest silence has passed since a reading.
fn is_overdue(max_silence: Duration?, latest: Reading, now: Moment) -> Bool {
  max_silence is some(longest) and now - latest.at > longest
}

// Returns the shorter of two longest silences, where none allows any silence.
fn shorter_silence(a: Duration?, b: Duration?) -> Duration? {
  if (a, b) is (some(x), some(y)) { min(x, y) } else { a else b }
}
