// A slow model, which looks at a whole series at once and calls none of the package's code.
// agreement.tests compares the package with it.
import excursions { Episode, Event, Excess, Gap, Level, Limit, Reading, Severity, Side, Value }

// How far a value is on the bad side of a mark, in millionths.
fn past(side: Side, value: Value, mark: Value) -> i128 {
  if side == :above { i128(value.units) - mark.units } else { i128(mark.units) - value.units }
}

// A reading, with each longest silence that was in force while it was awaited.
pub data Entry { at: Moment, value: Value, silences: List<Duration?> }

pub fn Entry.reading(self) -> Reading { Reading { at: @at, value: @value } }

pub fn has_gap_after(entries: [Entry], i: Int) -> Bool {
  next = entries.get(i + 1) else return false
  next.silences.any(silence => silence is some(longest) and next.at - entries[i].at > longest)
}

pub fn model_gaps(entries: [Entry]) -> List<Gap> {
  var gaps = List<Gap>()
  for i, before in entries {
    if has_gap_after(entries, i) {
      gaps.push(Gap { before: before.reading(), after: entries[i + 1].reading() })
    }
  }

  gaps
}

// Positions in a series: a breach's first reading, and the one that recovers or else the size.
data Stretch { first: Int, stop: Int }

// The breaches of a level, in groups that only brief recoveries separate.
fn joined_breaches(limit: Limit, level: Level, entries: [Entry]) -> List<List<Stretch>> {
  var groups = List<List<Stretch>>(), from = 0
  while entries[from..].find_where(r => past(limit.side, r.value, level.trigger) > 0)
      is some(skip) {
    first = from + skip
    rest = entries[first..]
    stop =
      first + (rest.find_where(r => past(limit.side, r.value, level.recovery) <= 0) else rest.size)
    is_joined = from > 0 and entries[first].at - entries[from].at < limit.min_recovery
    if not is_joined { groups.push([]) }
    groups[groups.size - 1].push(Stretch { first, stop })
    from = stop
  }

  groups
}

// The positions of the breaching readings by which a group has been in breach for long enough.
// After a gap, the count starts again at the next breaching reading.
fn confirmations(limit: Limit, level: Level, entries: [Entry], group: [Stretch]) -> List<Int> {
  var found = List<Int>(), lasted: Duration? = none
  for i in group[0].first..group[group.size - 1].stop {
    if past(limit.side, entries[i].value, level.trigger) > 0 {
      so_far = lasted else 0s
      if so_far >= level.min_duration { found.push(i) }
      lasted = so_far
    }

    next = entries.get(i + 1) else break
    if has_gap_after(entries, i) {
      lasted = none
    } else if group.any(stretch => stretch.first <= i < stretch.stop) {
      lasted = lasted.map(so_far => so_far + (next.at - entries[i].at))
    }
  }

  found
}

fn critical_confirmations(limit: Limit, entries: [Entry]) -> List<Int> {
  level = limit.critical else return []
  joined_breaches(limit, level, entries)
    .flat_map(group => confirmations(limit, level, entries, group))
}

// The episodes of a part of a series, in which no gap forgets a breach.
fn part_episodes(limit: Limit, entries: [Entry]) -> List<Episode> {
  critical = critical_confirmations(limit, entries)
  var episodes = List<Episode>()
  for group in joined_breaches(limit, limit.warning, entries) {
    (first, stop) = (group[0].first, group[group.size - 1].stop)
    is_critical = critical.any(i => first <= i < stop)
    if not is_critical and confirmations(limit, limit.warning, entries, group).is_empty() {
      continue
    }

    var units: i128 = 0, peak = entries[first], unobserved = 0s
    for i in first..stop {
      if past(limit.side, entries[i].value, peak.value) > 0 { peak = entries[i] }
      next = entries.get(i + 1) else break
      if has_gap_after(entries, i) {
        unobserved += next.at - entries[i].at
        continue
      }

      units += max(past(limit.side, entries[i].value, limit.warning.trigger), 0)
        * (next.at - entries[i].at).micros()
    }

    episodes.push(Episode {
      start: entries[first].at,
      end: entries.get(stop)?.at,
      peak: peak.reading(),
      worst: if is_critical { :critical } else { :warning },
      excess: Excess { units },
      unobserved,
      latest_at: if stop == entries.size { entries[stop - 1].at } else { none },
    })
  }

  episodes
}

// Whether a recovered reading after a position comes long enough after an earlier one, with no
// breaching reading between them.
fn has_recovered_since(limit: Limit, level: Level, entries: [Entry], from: Int) -> Bool {
  entries[from..].split_where(r => past(limit.side, r.value, level.trigger) > 0).any(calm => {
    recovered = calm.filter(r => past(limit.side, r.value, level.recovery) <= 0)
    recovered.size > 0 and recovered[recovered.size - 1].at - recovered[0].at >= limit.min_recovery
  })
}

// The level that such a part is at after its last reading.
fn part_severity(limit: Limit, entries: [Entry]) -> Severity? {
  first = (try joined_breaches(limit, limit.warning, entries).last())[0].first
  if part_episodes(limit, entries[first..]).is_empty() { return none }
  if has_recovered_since(limit, limit.warning, entries, first) { return none }
  if limit.critical is some(level) and critical_confirmations(limit, entries).last() is some(i) {
    if i >= first and not has_recovered_since(limit, level, entries, i) { return :critical }
  }

  :warning
}

// Cuts a series at each gap that begins with no episode open, since nothing is kept across those.
fn parts(limit: Limit, entries: [Entry]) -> List<List<Entry>> {
  var found = List<List<Entry>>(), from = 0
  for i in 0..entries.size {
    if has_gap_after(entries, i) and part_severity(limit, entries[from..i + 1]) is none {
      found.push(entries[from..i + 1])
      from = i + 1
    }
  }

  found.push(entries[from..])
  found
}

pub fn model_episodes(limit: Limit, entries: [Entry]) -> List<Episode> {
  parts(limit, entries).flat_map(part => part_episodes(limit, part))
}

pub fn model_severity(limit: Limit, entries: [Entry]) -> Severity? {
  part_severity(limit, try parts(limit, entries).last())
}

// The events about silence that the last reading should begin with.
pub fn model_silence_events(entries: [Entry], was_silent: Bool) -> List<Event> {
  if model_gaps(entries.last_items(2)).first() is some(gap) {
    return if was_silent { [:resumed(gap)] } else { [:silent(gap.before), :resumed(gap)] }
  }

  if was_silent { [:withdrawn] } else { [] }
}
