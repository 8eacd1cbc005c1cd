// The rules that span several calls of a monitor. Each function makes the calls as a user would,
// and is proved to return true. This file is only here for its proofs, and users can't import it.
import ./excursions {
  Episode, Event, Gap, Limit, Monitor, Reading, entries_of, find_gaps, gaps_of, is_no_longer,
  is_shorter_of, is_sound, leads_to, levels_of, readings_in_order,
}

pub type Call = add(Reading) | tick(Moment) | change_limit(Limit)

// Follows a monitor's events as a user would, through any calls, including refused ones. It
// returns false if an episode opens while one is open, if anything else happens to an episode that
// isn't the open one, or if one is left open at the end.
pub fn each_episode_is_closed_once(limit: Limit, calls: [Call]) -> Bool {
  claim succeeds == is_sound(limit)
  claim if succeeds { result }

  var monitor = Monitor.new(limit), open: Moment? = none
  for call in calls {
    invariant open == monitor.current()?.start

    events = match call {
      :add(reading) => monitor.add(reading) catch _ { continue }
      :tick(now) => monitor.tick(now)
      :change_limit(next) => monitor.change_limit(next) catch _ { continue }
    }

    for i, event in events {
      invariant leads_to(open, events[i..], monitor.current()?.start)

      match event {
        :opened(episode) => {
          if open is not none { return false }
          open = episode.start
        }
        :escalated(episode) | :eased(episode) => if open != episode.start { return false }
        :closed(episode) => {
          if open != episode.start { return false }
          open = none
        }
        :silent(_) | :resumed(_) | :withdrawn => {}
      }
    }
  }

  open == monitor.finish()?.start
}

fn gaps_in(events: [Event]) -> List<Gap> {
  events.filter_map(event => if event is :resumed(gap) { gap } else { none })
}

pub type CallUnderOneLimit = add(Reading) | tick(Moment)

// Makes any calls under one limit, and returns whether the gaps that were reported are just those
// that `find_gaps` lists for the accepted readings, in order. That takes only one limit, so gaps
// across a change are left to `no_outage_is_hidden`.
pub fn each_gap_is_reported_once(limit: Limit, calls: [CallUnderOneLimit]) -> Bool {
  claim succeeds == is_sound(limit)
  claim if succeeds { result }

  var monitor = Monitor.new(limit), accepted = List<Reading>(), reported = List<Gap>()
  for call in calls {
    invariant monitor.has_limit(limit)
      and monitor.silence_in_force == limit.max_silence
      and monitor.latest == accepted.last()
      and readings_in_order(accepted)
      and reported == gaps_of(entries_of(limit, accepted))

    match call {
      :tick(now) => reported += gaps_in(monitor.tick(now))
      :add(reading) => {
        events = monitor.add(reading) catch _ { continue }

        // The proof takes five times as long without this step.
        prove gaps_of(entries_of(limit, accepted + [reading]))
          == gaps_of(entries_of(limit, accepted)) + gaps_in(events)
        accepted.push(reading)
        reported += gaps_in(events)
      }
    }
  }

  reported == find_gaps(limit, accepted)
}

// Whether a wait is longer than any of these limits allows.
fn is_outage(limits: [Limit], wait: Duration) -> Bool {
  limits.any(limit => limit.max_silence is some(longest) and wait > longest)
}

// Makes any calls, and keeps each limit that has been in force since the latest reading's time. It
// returns false if a wait that's too long for one of those isn't reported, as a silence when the
// monitor is told the time and as one gap when a reading ends it, or if any other gap is.
pub fn no_outage_is_hidden(limit: Limit, calls: [Call]) -> Bool {
  claim succeeds == is_sound(limit)
  claim if succeeds { result }

  var monitor = Monitor.new(limit), latest: Reading? = none
  var in_force = limit, given: List<Limit> = [limit]
  for call in calls {
    invariant monitor.has_limit(in_force) and monitor.latest == latest
    invariant every one in given { is_no_longer(monitor.silence_in_force, one.max_silence) }
    invariant any one in given { one.max_silence == monitor.silence_in_force }

    match call {
      :tick(now) => {
        if not gaps_in(monitor.tick(now)).is_empty() { return false }
        if latest is some(last) and is_outage(given, now - last.at) {
          if monitor.silent_since() != last { return false }
        }
      }
      :add(after) => {
        reported = gaps_in(monitor.add(after) catch _ { continue })
        if latest is some(before) and is_outage(given, after.at - before.at) {
          if reported != [Gap { before, after }] { return false }
        } else if not reported.is_empty() {
          return false
        }

        if latest?.at != after.at { given = [in_force] }
        latest = after
      }
      :change_limit(next) => {
        events = monitor.change_limit(next) catch _ { continue }
        if not gaps_in(events).is_empty() { return false }
        if latest is none { given.clear() }
        given.push(next)
        in_force = next
      }
    }
  }

  true
}

fn closing(events: [Event]) -> Event? { events.first_where(event => event is :closed(_)) }

// Gives two monitors the same readings and limits, and tells only one of them the time. It returns
// false if they ever differ in what they refuse or close, in their open episode or in their level.
pub fn the_time_changes_no_episode(limit: Limit, calls: [Call]) -> Bool {
  claim succeeds == is_sound(limit)
  claim if succeeds { result }

  var told = Monitor.new(limit), untold = Monitor.new(limit)
  for call in calls {
    invariant told.judges_like(untold) and told.latest == untold.latest
    invariant told.silence_in_force == untold.silence_in_force

    match call {
      :tick(now) => if closing(told.tick(now)) is not none { return false }
      :add(reading) => {
        events = told.add(reading) catch _ {
          _ = untold.add(reading) catch _ { continue }
          return false
        }

        if closing(events) != closing(untold.add(reading)) { return false }
      }
      :change_limit(next) => {
        events = told.change_limit(next) catch _ {
          _ = untold.change_limit(next) catch _ { continue }
          return false
        }

        if events != untold.change_limit(next) { return false }
      }
    }

    if told.current() != untold.current() or told.severity() != untold.severity() { return false }
  }

  true
}

// Changes the levels of a monitor with any past, and gives the readings that it then accepts to a
// new monitor too. It returns false if they ever differ in what they close, in their open episode
// or in their level, as they would if an earlier reading were judged again. All that it may keep of
// its past is the time of its latest reading, and the longest silence that was in force.
pub fn no_reading_is_judged_again(
  take changed: Monitor,
  limit: Limit,
  readings: [Reading],
) -> Bool {
  proved require changed.levels() != levels_of(limit)
  claim succeeds == is_sound(limit)
  claim if succeeds { result }

  (earlier_at, earlier_silence) = (changed.latest?.at, changed.silence_in_force)
  _ = changed.change_limit(limit)
  var fresh = Monitor.new(limit)
  if changed.current() is not none or changed.severity() is not none { return false }
  for reading in readings {
    invariant changed.judges_like(fresh)
    invariant fresh.has_limit(limit)
    invariant if fresh.latest is some(latest) {
      changed.latest == latest
        and changed.silence_in_force == fresh.silence_in_force
        and if earlier_at is some(at) {
          at <= latest.at
            and if at == latest.at { is_no_longer(fresh.silence_in_force, earlier_silence) }
        }
    } else {
      changed.latest?.at == earlier_at
        and if earlier_at is not none {
          is_shorter_of(changed.silence_in_force, earlier_silence, limit.max_silence)
        }
    }

    events = changed.add(reading) catch _ { continue }
    if closing(events) != closing(fresh.add(reading)) { return false }

    // A reading at the same time doesn't end the earlier silence's wait, so that still decides the
    // next gap, and the new monitor has to be held to it too.
    if reading.at == earlier_at { shorten_next_wait(edit fresh, limit, earlier_silence) }

    if changed.current() != fresh.current() or changed.severity() != fresh.severity() {
      return false
    }
  }

  true
}

// Holds a monitor to a shorter silence until its next reading with a later time, and leaves it with
// the limit that it has. No one call does that. The first change applies the silence at once, and
// the second restores the limit, whose own longer silence then has to wait.
fn shorten_next_wait(edit monitor: Monitor, limit: Limit, max_silence: Duration?) {
  _ = monitor.change_limit(Limit { ..limit, max_silence })
  _ = monitor.change_limit(limit)
}

// Makes any calls, and returns false if an episode starts before the time that the one ahead of it
// runs to, or runs to a time before its own start.
pub fn no_episodes_overlap(limit: Limit, calls: [Call]) -> Bool {
  claim succeeds == is_sound(limit)
  claim if succeeds { result }

  var monitor = Monitor.new(limit), ahead: Episode? = none
  for call in calls {
    invariant if ahead is some(earlier) {
      monitor.earliest_start() is some(at) and earlier.runs_to() <= at
    }

    events = match call {
      :add(reading) => monitor.add(reading) catch _ { continue }
      :tick(now) => monitor.tick(now)
      :change_limit(next) => monitor.change_limit(next) catch _ { continue }
    }

    // A call closes at most one episode.
    if closing(events) is some(:closed(episode)) {
      if not comes_after(episode, ahead) { return false }
      ahead = episode
    }

    if monitor.current() is some(open) and not comes_after(open, ahead) { return false }
  }

  true
}

fn comes_after(episode: Episode, ahead: Episode?) -> Bool {
  (ahead?.runs_to() else episode.start) <= episode.start <= episode.runs_to()
}
