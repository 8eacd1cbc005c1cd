// The basic terms of the claims, about readings, limits and events. Read this before the other
// files of terms. They're never compiled, and call none of the code that they judge.

part of excursions

// How far a value is on the bad side of a mark, in millionths.
spec fn past(side: Side, value: Value, mark: Value) -> Int {
  if side == :above { value.units - mark.units } else { mark.units - value.units }
}

// An accepted reading, and whether there was a gap between it and the one before. That's decided
// as it's accepted, so the terms that take entries never look at a limit's longest silence.
internal data Entry { at: Moment, value: Value, follows_gap: Bool }

spec fn Entry.reading(self) -> Reading { Reading { at: @at, value: @value } }

spec fn breaches(side: Side, level: Level, entry: Entry) -> Bool {
  past(side, entry.value, level.trigger) > 0
}

spec fn recovers(side: Side, level: Level, entry: Entry) -> Bool {
  past(side, entry.value, level.recovery) <= 0
}

// Whether more than the longest silence passes between two times.
spec fn is_gap(max_silence: Duration?, since: Moment, until: Moment) -> Bool {
  max_silence is some(longest) and until.micros() - since.micros() > longest.micros()
}

// Whether one longest silence allows no more than another.
internal spec fn is_no_longer(a: Duration?, b: Duration?) -> Bool {
  if b is some(longest) { a is some(other) and other <= longest }
}

internal spec fn is_shorter_of(shorter: Duration?, a: Duration?, b: Duration?) -> Bool {
  (shorter == a or shorter == b) and is_no_longer(shorter, a) and is_no_longer(shorter, b)
}

spec fn next_entry(max_silence: Duration?, earlier: [Entry], next: Reading) -> Entry {
  follows_gap = earlier.last() is some(last) and is_gap(max_silence, last.at, next.at)
  Entry { at: next.at, value: next.value, follows_gap }
}

// The entries of a series that has one limit throughout.
internal spec fn entries_of(limit: Limit, readings: [Reading]) -> [Entry] {
  claim result.size == readings.size
  claim if readings.last() is some(last) { result[result.size - 1].reading() == last }

  next = readings.last() else return []
  earlier = entries_of(limit, readings[..readings.size - 1])
  earlier + [next_entry(limit.max_silence, earlier, next)]
}

// All of a limit but its longest silence.
internal spec fn levels_of(limit: Limit) -> Limit { Limit { ..limit, max_silence: none } }

spec fn is_sound_level(side: Side, level: Level) -> Bool {
  past(side, level.trigger, level.recovery) >= 0 and level.min_duration >= 0s
}

internal spec fn is_sound(limit: Limit) -> Bool {
  limit.min_recovery >= 0s
    and (if limit.max_silence is some(longest) { longest > 0s })
    and is_sound_level(limit.side, limit.warning)
    and if limit.critical is some(critical) {
      is_sound_level(limit.side, critical)
        and past(limit.side, critical.trigger, limit.warning.trigger) >= 0
        and past(limit.side, critical.recovery, limit.warning.recovery) >= 0
    }
}

// Whether the limit really has the fault that it was refused for.
spec fn has_fault(limit: Limit, fault: BadLimit) -> Bool {
  (side, warning) = (limit.side, limit.warning)
  critical = limit.critical else warning
  match fault {
    :recovery_beyond_trigger => past(side, warning.recovery, warning.trigger) > 0
      or past(side, critical.recovery, critical.trigger) > 0
    :critical_inside_warning => past(side, critical.trigger, warning.trigger) < 0
      or past(side, critical.recovery, warning.recovery) < 0
    :negative_duration =>
      limit.min_recovery < 0s or warning.min_duration < 0s or critical.min_duration < 0s
    :silence_not_positive => limit.max_silence is some(longest) and longest <= 0s
  }
}

// Whether no reading is dated before the one ahead of it.
internal spec fn readings_in_order(readings: [Reading]) -> Bool {
  every i in 1..readings.size { readings[i - 1].at <= readings[i].at }
}

// Whether no entry is dated before the one ahead of it.
spec fn entries_in_order(entries: [Entry]) -> Bool {
  every i in 1..entries.size { entries[i - 1].at <= entries[i].at }
}

// Whether an episode has ended, not before it began, and at least `min_recovery` before the
// given time.
spec fn ends_by(episode: Episode, time: Moment, min_recovery: Duration) -> Bool {
  episode.end is some(end) and episode.start <= end and time - end >= min_recovery
}

// Whether the episodes are in order, never overlap, and have at least `min_recovery` between them.
spec fn are_apart(episodes: [Episode], min_recovery: Duration) -> Bool {
  every j in 0..episodes.size {
    every i in 0..j { ends_by(episodes[i], episodes[j].start, min_recovery) }
  }
}

// The time since which every reading has been breaching, with no gap, or none if the last one
// isn't.
spec fn breaching_since(limit: Limit, entries: [Entry]) -> Moment? {
  last = entries.last() else return none
  if not breaches(limit.side, limit.warning, last) { return none }
  earlier = entries[..entries.size - 1]
  if last.follows_gap { return last.at }
  breaching_since(limit, earlier) else last.at
}

// Whether the events lead from one open episode to another, each known by its start. An episode can
// only open when none is open, and only the open one can escalate, ease or close.
pub spec fn leads_to(open: Moment?, events: [Event], after: Moment?) -> Bool {
  event = events.first() else return open == after
  match event {
    :opened(episode) => open is none and leads_to(episode.start, events[1..], after)
    :escalated(episode) | :eased(episode) =>
      open == episode.start and leads_to(open, events[1..], after)
    :closed(episode) => open == episode.start and leads_to(none, events[1..], after)
    :silent(_) | :resumed(_) | :withdrawn => leads_to(open, events[1..], after)
  }
}

// Whether an alarm that only hears the events goes from one level to another. Each event about an
// episode has to change its level, so none can be repeated.
spec fn moves_alarm(level: Severity?, events: [Event], after: Severity?) -> Bool {
  event = events.first() else return level == after
  match event {
    :opened(_) => level is none and moves_alarm(:warning, events[1..], after)
    :escalated(_) => level == :warning and moves_alarm(:critical, events[1..], after)
    :eased(_) => level == :critical and moves_alarm(:warning, events[1..], after)
    :closed(_) => level is not none and moves_alarm(none, events[1..], after)
    :silent(_) | :resumed(_) | :withdrawn => moves_alarm(level, events[1..], after)
  }
}

// The episode that the events close, or the first if they were to close several.
spec fn closed_by(events: [Event]) -> Episode? {
  :closed(episode) = try events.first_where(event => event is :closed(_)) else return none
  episode
}

spec fn is_about_silence(event: Event) -> Bool { event is :silent(_) | :resumed(_) | :withdrawn }

// The events about silence that an accepted reading calls for.
spec fn silence_events(
  max_silence: Duration?,
  latest: Reading?,
  is_silent: Bool,
  next: Reading,
) -> [Event] {
  if latest is some(before) and is_gap(max_silence, before.at, next.at) {
    gap = Gap { before, after: next }
    return if is_silent { [:resumed(gap)] } else { [:silent(before), :resumed(gap)] }
  }

  if is_silent and latest?.at != next.at { [:withdrawn] } else { [] }
}

// Every gap of a series, in order.
internal spec fn gaps_of(entries: [Entry]) -> [Gap] {
  if entries.size < 2 { return [] }
  (before, after) = (entries[entries.size - 2], entries[entries.size - 1])
  earlier = gaps_of(entries[..entries.size - 1])
  if not after.follows_gap { return earlier }
  earlier + [Gap { before: before.reading(), after: after.reading() }]
}
