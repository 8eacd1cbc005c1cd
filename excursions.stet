// Turns noisy readings into the episodes that they spent outside a limit.

pub module

must only panic explicitly

import format
import json { Json }
import time

// The rest of the code.
part limits, breaches, candidates, excess, gaps, episode_json

// The terms that the claims are written in, in the order to read them. README.md has a guide.
part rules, stretches, harms, monitor_state

// The lemmas that lead from stretches.stet to harms.stet.
part proofs/series, proofs/splitting, proofs/runs, proofs/missed, proofs/warranted, proofs/alarms
part proofs/unobserved

pub data Reading { at: Moment, value: Value }

pub type Severity = warning | critical

// A stretch of time outside a limit.
pub data Episode {
  // The time of the first breaching reading.
  start: Moment,
  // The time of the reading that began the recovery, or none if the value hasn't recovered.
  end: Moment?,
  // The reading that went furthest beyond the limit, or the first of them if several tie.
  peak: Reading,
  // It's critical only if a breach of that level lasted the level's own minimum duration.
  worst: Severity,
  // How far the value was beyond the warning trigger, and for how long. Each reading is taken to
  // hold until the next, unless there's a gap between them.
  excess: Excess,
  // The total length of the gaps between its start and its end, or its latest reading while it has
  // no end.
  unobserved: Duration = 0s,
  // The time of its latest reading, while it has no end. Read it by `runs_to`.
  latest_at: Moment? = none,
}

// Returns the episode's end, or its latest reading's time while it has no end. One that was saved
// with neither is only known to have run to its peak.
pub fn Episode.runs_to(self) -> Moment { @end else @latest_at else @peak.at }

// What a reading, the time or a new limit changed. An episode is given as of the latest reading.
// An episode has escalated when it becomes critical, even as it opens, and has eased when it goes
// back to a warning. One that closes while it's critical doesn't ease first.
pub type Event =
  | opened(Episode)
  | escalated(Episode)
  | eased(Episode)
  | closed(Episode)
  // Nothing has come since this reading, for more than the longest silence.
  | silent(Reading)
  // A reading has ended the silence.
  | resumed(Gap)
  // A reading that was sent late has shown that the silence was no gap after all.
  | withdrawn

// A reading was dated before the one that came ahead of it.
pub data OutOfOrder { at: Moment, previous: Moment }

pub OutOfOrder is Shown {
  fn text(self) -> Text { "a reading at {@at} came after one at {@previous}" }
}

fn refuse_if_late(previous: Reading, next: Reading) fails OutOfOrder {
  if next.at < previous.at { fail OutOfOrder { at: next.at, previous: previous.at } }
}

// Follows one series of readings against one limit at a time. It's unique, since a copy could close
// the same episode twice. Call `finish` before dropping one, or its open episode is never closed.
pub unique type Monitor {
  limit: Limit,
  // The shortest `max_silence` of any limit since the latest reading's time. It can be shorter than
  // the present limit's, so that a change can't hide an outage that's under way.
  internal readonly silence_in_force: Duration?,
  internal readonly latest: Reading?,
  candidate: Candidate?,
  // Whether a silence has been reported since the latest reading's time.
  is_silent: Bool = false,
  // Every reading accepted under these levels. Only proofs see them, so they take no memory.
  entries: ProofOnly<List<Entry>> = proof_only([]),
}
  claim entries_in_order(@entries)
    and (@entries.is_empty() or @entries.last()?.reading() == @latest)
  claim if @candidate is some(candidate) {
    candidate.sums_up(@levels(), @stretch()) and @stretch().last()?.reading() == @latest
  } else {
    @stretch().is_empty()
  }
  claim is_sound(@limit)
  claim is_no_longer(@silence_in_force, @limit.max_silence)
    and not is_no_longer(@silence_in_force, 0s)
  claim if @latest is none { @silence_in_force == @limit.max_silence }
  claim if @is_silent { @latest is not none }
  claim if @candidate is some(candidate) {
    @latest is some(latest) and candidate.is_consistent(latest.at)
  }

// Returns the episodes of a whole series, in order. The last has no end if the readings stop before
// it recovers.
pub fn find_episodes(limit: Limit, readings: [Reading]) -> List<Episode>
    fails BadLimit | OutOfOrder {
  claim succeeds == (is_sound(limit) and readings_in_order(readings))
  claim if fails BadLimit(fault) { has_fault(limit, fault) }
  claim if fails OutOfOrder { at, previous } {
    at < previous
      and any i in 1..readings.size { readings[i].at == at and readings[i - 1].at == previous }
  }

  spec levels = levels_of(limit)
  spec entries = entries_of(limit, readings)

  // The episodes are exactly those that stretches.stet defines.
  claim if succeeds { are_all_episodes(levels, result, entries) }

  claim if succeeds {
    every episode in result {
      episode.runs_to() == (episode.end else readings[readings.size - 1].at)
    }
  }

  // The rest are stated without stretches.stet, so they can't share a mistake in its definition.
  // One incident is never reported as two.
  claim if succeeds { are_apart(result, limit.min_recovery) }

  // A value that stays out of range always raises an alarm.
  claim if succeeds
      and breaching_since(levels, entries) is some(since)
      and entries[entries.size - 1].at - since >= limit.warning.min_duration {
    result.last() is some(episode) and episode.start <= since and episode.end is none
  }

  // Two incidents are never reported as one.
  claim if succeeds { splits_at_recoveries(levels, result, entries) } by {
    recoveries_split(levels, result, entries)
  }

  // No lasting breach of either level is missed, or cut in two by a brief recovery.
  claim if succeeds {
    every severity: Severity { misses_no_breach(levels, severity, result, entries) }
  } by {
    // The same argument holds for each level.
    breaches_are_covered(levels, :warning, result, entries)
    breaches_are_covered(levels, :critical, result, entries)  // It's nested in the warning.
  }

  // A breach that's too short is never reported, and never makes an episode critical.
  claim if succeeds {
    every episode in result { is_warranted(levels, episode, entries) }
  } by {
    episodes_are_warranted(levels, result, entries)
  }

  // It follows that a value that stays in range raises no alarm.
  claim if succeeds
      and (every entry in entries { not breaches(limit.side, limit.warning, entry) }) {
    result.is_empty()
  }

  // Stock is never condemned for time that nobody observed, and none of that time is hidden.
  claim if succeeds {
    every episode in result { counts_only_observed(levels, episode, entries) }
  } by {
    episodes_are_observed(levels, result, entries)
  }

  var monitor = Monitor.new(limit), episodes = List<Episode>()
  for i, reading in readings {
    invariant monitor.has_accepted(limit, entries_of(limit, readings[..i]), readings[..i].last())
    invariant readings_in_order(readings[..i]) and monitor.silence_in_force == limit.max_silence
    invariant are_apart(episodes, limit.min_recovery)
      and are_closed_episodes(levels, episodes, monitor.entries)
    invariant every episode in episodes {
      monitor.earliest_start() is some(at) and ends_by(episode, at, limit.min_recovery)
    }

    invariant if breaching_since(levels, monitor.entries) is some(since) {
      monitor.is_counting(since)
    }

    // A reading closes at most one episode.
    if monitor.add(reading).first_where(event => event is :closed(_)) is some(:closed(episode)) {
      episodes.push(episode)
    }
  }

  if monitor.finish() is some(episode) { episodes.push(episode) }
  episodes
}

// Starts a series. It fails if the limit's levels aren't nested, a duration is negative, or the
// longest silence is zero or less.
pub fn Monitor.new(limit: Limit) -> Monitor fails BadLimit {
  claim succeeds == is_sound(limit)
  claim if fails BadLimit(fault) { has_fault(limit, fault) }
  claim if succeeds {
    result.has_accepted(limit, [], none) and not result.is_silent
  }

  if limit.problem() is some(problem) { fail problem }
  Monitor { limit, silence_in_force: limit.max_silence, latest: none, candidate: none }
}

// Takes the next reading, and returns what it changed, in order. Readings may share a time, but
// only a later one ends a silence. One that goes back in time is refused, and changes nothing.
pub fn Monitor.add(edit self, reading: Reading) -> List<Event> fails OutOfOrder {
  spec entry = next_entry(old @silence_in_force, old @entries, reading)
  spec is_repeat = old @latest?.at == reading.at

  claim fails == (old @latest is some(latest) and reading.at < latest.at)
  claim if fails OutOfOrder { at, previous } { at == reading.at and previous == old @latest?.at }
  claim if succeeds {
    @has_accepted(old @limit, old @entries + [entry], reading)
      and @silence_in_force == if is_repeat { old @silence_in_force } else { @limit.max_silence }
  } else {
    identical(self, old self)
  }

  // A gap is reported once, ahead of any other event. A silence ends just when a later reading
  // comes.
  spec ahead = silence_events(old @silence_in_force, old @latest, old @is_silent, reading)

  claim if succeeds {
    result.first_items(ahead.size) == ahead
      and (every i in ahead.size..result.size { not is_about_silence(result[i]) })
      and @is_silent == (old @is_silent and is_repeat)
  }

  // Each episode opens once and closes once.
  claim if succeeds {
    leads_to((old self).current()?.start, result, @current()?.start)
  } by {
    // A reading gives at most five events. Without this, a user's first build is much slower.
    unfold leads_to((old self).current()?.start, result, @current()?.start) 6
  }

  claim if succeeds {
    every event in result {
      if event is :opened(episode) | :escalated(episode) | :eased(episode) { episode == @current() }
    }
  }

  // The events tell of every change of severity, and of nothing else. Only a critical reading
  // escalates, and only one that has recovered from that level eases, so no reading does both.
  claim if succeeds { moves_alarm((old self).severity(), result, @severity()) } by {
    // This is for the same reason as the step for `leads_to`.
    unfold moves_alarm((old self).severity(), result, @severity()) 6
  }

  claim if succeeds {
    every event in result {
      match event {
        :escalated(_) => @limit.critical is some(level) and breaches(@limit.side, level, entry)
        :eased(_) => @limit.critical is some(level) and recovers(@limit.side, level, entry)
        :opened(_) | :closed(_) | :silent(_) | :resumed(_) | :withdrawn => true
      }
    }
  }

  // An episode is closed just when its readings say so, and describes them.
  claim if succeeds {
    if closes_episode(@levels(), (old self).stretch(), entry) {
      closed_by(result) is some(episode)
        and describes(@levels(), episode, closed_stretch(@levels(), (old self).stretch(), entry))
    } else {
      closed_by(result) is none
    }
  }

  // Wandering never opens or closes an episode.
  claim if succeeds
      and not breaches(@limit.side, @limit.warning, entry)
      and not recovers(@limit.side, @limit.warning, entry) {
    @current()?.start == (old self).current()?.start
      and every event in result { event is not :opened(_) and event is not :closed(_) }
  }

  // Only the open episode is closed, and nothing later can start before its end.
  claim if succeeds {
    every i, event in result {
      if event is :closed(episode) {
        (every j in 0..i { is_about_silence(result[j]) })
          and episode.start == (old self).current()?.start
          and @earliest_start() is some(at)
          and ends_by(episode, at, @limit.min_recovery)
      }
    }
  }

  claim if (old self).earliest_start() is some(before) {
    @earliest_start() is some(at) and at >= before
  }

  if @latest is some(latest) { refuse_if_late(latest, reading) }

  // The wait for this reading is over, unless it repeats the latest's time, which doesn't show that
  // the sensor is alive.
  var events = List<Event>()
  if @latest is some(latest) and reading.at > latest.at {
    gap = gap_between(@silence_in_force, latest, reading)
    report_silence(edit events, gap, @is_silent)
    pass_time(edit @candidate, @limit, latest, reading.at, gap)
    @is_silent = false
    @silence_in_force = @limit.max_silence
  }

  // This step only shortens the proof, which a user's first build repeats.
  prove events == ahead
  @latest = reading
  @entries = proof_only(@entries + [entry])

  // Its value may close one episode and then begin the next.
  if close_if_over(edit @candidate, @limit, reading) is some(episode) {
    events.push(:closed(episode))
  }

  if @candidate is none { @candidate = Candidate.begun_by(@limit, reading) }

  before = @candidate?.severity()
  if edit @candidate is some(candidate) { candidate.advance(@limit, reading) }

  // This step only shortens the proof too.
  prove @stretch() == next_stretch(@levels(), (old self).stretch(), entry)
  after = @severity()
  if before != after and @current() is some(episode) {
    report_level(edit events, episode, before, after)
  }

  events
}

// Reports how a wait for a reading turned out, and first the silence, if that's news.
fn report_silence(edit events: List<Event>, gap: Gap?, was_silent: Bool) {
  if gap is some(found) {
    if not was_silent { events.push(:silent(found.before)) }
    events.push(:resumed(found))
  } else if was_silent {
    events.push(:withdrawn)
  }
}

// Reports a change of level that leaves this episode open.
fn report_level(edit events: List<Event>, episode: Episode, before: Severity?, after: Severity?) {
  if before is none { events.push(:opened(episode)) }
  if before != :critical and after == :critical { events.push(:escalated(episode)) }
  if before == :critical and after != :critical { events.push(:eased(episode)) }
}

// Tells the monitor the time, and returns `:silent` if that shows a new silence. The time isn't
// kept, so a stored reading from before it is still accepted.
pub fn Monitor.tick(edit self, now: Moment) -> List<Event> {
  claim if not old @is_silent
      and @latest is some(last)
      and is_gap(@silence_in_force, last.at, now) {
    result == [:silent(last)] and @silent_since() == last
  } else {
    result.is_empty() and identical(self, old self)
  }

  // Nothing changes that an episode, a level or a gap depends on.
  claim identical(self, Monitor { ..old self, is_silent: @is_silent })

  latest = @latest else return []
  if @is_silent or not is_overdue(@silence_in_force, latest, now) { return [] }
  @is_silent = true
  [:silent(latest)]
}

// Judges later readings by a new limit. If more than `max_silence` differs, an open episode belongs
// to the old one, so it's returned as `:closed`, as it stands. The latest reading and any reported
// silence are kept, and a longer `max_silence` waits until a later reading has come. A bad limit is
// refused as it is by `new`, and changes nothing, and nor does the limit that's already in force.
pub fn Monitor.change_limit(edit self, limit: Limit) -> List<Event> fails BadLimit {
  spec starts_afresh = levels_of(limit) != levels_of(old @limit)

  claim succeeds == is_sound(limit)
  claim if fails BadLimit(fault) { has_fault(limit, fault) }
  claim if fails or limit == old @limit { identical(self, old self) }
  claim if succeeds {
    if starts_afresh {
      @has_accepted(limit, [], old @latest) and @is_silent == old @is_silent
    } else {
      identical(self, Monitor { ..old self, limit, silence_in_force: @silence_in_force })
    }
  }

  // A shorter silence applies at once, and a longer one waits if there's a reading to time it from.
  claim if succeeds {
    if @latest is none {
      @silence_in_force == limit.max_silence
    } else {
      is_shorter_of(@silence_in_force, old @silence_in_force, limit.max_silence)
    }
  }

  claim if not starts_afresh {
    @current() == (old self).current() and @severity() == (old self).severity()
  }

  claim if succeeds {
    if starts_afresh and (old self).current() is some(episode) {
      result == [:closed(episode)]
    } else {
      result.is_empty()
    }
  }

  // No later episode can start before the time that the one that's closed runs to.
  claim if succeeds and closed_by(result) is some(episode) {
    old @latest is some(latest)
      and episode.start <= episode.runs_to() <= latest.at
      and @earliest_start() == latest.at
  }

  claim if (old self).earliest_start() is some(before) {
    @earliest_start() is some(at) and at >= before
  }

  // An alarm that only hears the events is never left on, or at the wrong level.
  claim if succeeds { moves_alarm((old self).severity(), result, @severity()) }

  if limit.problem() is some(problem) { fail problem }

  keeps_levels = limit == Limit { ..@limit, max_silence: limit.max_silence }
  open = @current()
  @limit = limit
  @silence_in_force = if @latest is none {
    limit.max_silence
  } else {
    shorter_silence(@silence_in_force, limit.max_silence)
  }

  // Starting afresh here would turn off an alarm, or hide a breach, of levels that still hold.
  if keeps_levels { return [] }

  @candidate = none
  @entries = proof_only([])
  if open is some(episode) { [:closed(episode)] } else { [] }
}

// Returns the reading that the monitor has been silent since, or none if it isn't silent.
pub fn Monitor.silent_since(self) -> Reading? {
  claim (result is not none) == @is_silent
  claim if result is some(since) { since == @latest }

  if @is_silent { @latest } else { none }
}

// Returns the episode that has been opened and not yet closed, as of the latest reading. It
// has an end during a recovery that may yet turn out to be brief.
pub fn Monitor.current(self) -> Episode? {
  claim (result is not none) == is_episode(@levels(), @stretch())
  claim if result is some(episode) { describes(@levels(), episode, @stretch()) }
  claim if result is some(episode) {
    @latest is some(latest) and episode.runs_to() == (episode.end else latest.at)
  }

  (try @candidate).open_episode((try @latest).at)
}

// Returns the level that the open episode is at now, or none if no episode is open.
pub fn Monitor.severity(self) -> Severity? {
  claim result == severity_of(@levels(), @stretch())

  // The rest are stated without stretches.stet, which defines `severity_of`. An alarm is never
  // late, and never stands down early.
  claim if is_alarm_due(@levels(), :warning, @entries) { result is not none } by {
    due_alarm_is_on(@levels(), :warning, @entries)
  }

  claim if is_alarm_due(@levels(), :critical, @entries) { result == :critical } by {
    due_alarm_is_on(@levels(), :critical, @entries)
  }

  // It's never on without a lasting breach, and leaves a level once a recovered reading shows that
  // a recovery from it has lasted.
  claim if result is not none {
    @current() is some(episode) and is_warranted(@levels(), episode, @entries)
  } by {
    if @current() is some(episode) { open_episode_is_warranted(@levels(), episode, @entries) }
  }

  claim if result == :critical { may_be_critical(@levels(), @entries) } by {
    critical_alarm_is_warranted(@levels(), @entries)
  }

  claim if is_all_clear(@levels(), @entries) { result is none } by {
    all_clear_ends_stretch(@levels(), @entries)
  }

  (try @candidate).severity()
}

// Ends the series. If an episode is still open, this closes it as it stands and returns it.
pub fn Monitor.finish(take self) -> Episode? {
  claim result == @current()

  @current()
}
