// This file is only here for its proofs. The package's users can't import it.
import ./excursions {
  Event, Gap, Limit, Monitor, Reading, find_gaps, gaps_of, in_time_order, is_sound, leads_to,
}

pub type Call = add(Reading) | tick(Moment) | change_limit(Limit)

// Follows a monitor's events as a user would, through any calls, including refused ones. It
// returns false if an episode opens while one is open, if anything else happens to an episode that
// isn't the open one, or if one is left open at the end.
pub fn each_episode_is_closed_once(limit: Limit, calls: [Call]) -> Bool {
  claim succeeds == is_sound(limit)
  claim if succeeds { result }

  var monitor = Monitor.new(limit), open: Moment? = none
  for call in calls {
    invariant open == monitor.current()?.start

    events = match call {
      :add(reading) => monitor.add(reading) catch _ { continue }
      :tick(now) => monitor.tick(now)
      :change_limit(next) => monitor.change_limit(next) catch _ { continue }
    }

    for i, event in events {
      invariant leads_to(open, events[i..], monitor.current()?.start)

      match event {
        :opened(episode) => {
          if open is not none { return false }
          open = episode.start
        }
        :escalated(episode) | :eased(episode) => if open != episode.start { return false }
        :closed(episode) => {
          if open != episode.start { return false }
          open = none
        }
        :silent(_) | :resumed(_) | :withdrawn => {}
      }
    }
  }

  open == monitor.finish()?.start
}

fn gaps_in(events: [Event]) -> List<Gap> {
  events.filter_map(event => if event is :resumed(gap) { gap } else { none })
}

// Makes any calls, and returns whether the gaps that were reported are just those of the accepted
// readings, in order. Each limit's readings begin with the latest one from before it was given.
pub fn each_gap_is_reported_once(limit: Limit, calls: [Call]) -> Bool {
  claim succeeds == is_sound(limit)
  claim if succeeds { result }

  var monitor = Monitor.new(limit), accepted = List<Reading>(), reported = List<Gap>()
  var in_force = limit, earlier_gaps = List<Gap>()
  for call in calls {
    invariant monitor.has_limit(in_force)
      and monitor.latest_reading() == accepted.last()
      and in_time_order(accepted)
      and reported == earlier_gaps + gaps_of(in_force, accepted)

    match call {
      :tick(now) => reported += gaps_in(monitor.tick(now))
      :add(reading) => {
        events = monitor.add(reading) catch _ { continue }

        // The proof takes five times as long without this step.
        prove gaps_of(in_force, accepted + [reading])
          == gaps_of(in_force, accepted) + gaps_in(events)
        accepted.push(reading)
        reported += gaps_in(events)
      }
      :change_limit(next) => {
        events = monitor.change_limit(next) catch _ { continue }
        reported += gaps_in(events)
        earlier_gaps += find_gaps(in_force, accepted)
        accepted = copy accepted.last_items(1)
        in_force = next
      }
    }
  }

  reported == earlier_gaps + find_gaps(in_force, accepted)
}

fn closing(events: [Event]) -> Event? { events.first_where(event => event is :closed(_)) }

// Gives two monitors the same readings and limits, and tells only one of them the time. It returns
// false if they ever differ in what they refuse or close, in their open episode or in their level.
pub fn the_time_changes_no_episode(limit: Limit, calls: [Call]) -> Bool {
  claim succeeds == is_sound(limit)
  claim if succeeds { result }

  var told = Monitor.new(limit), untold = Monitor.new(limit)
  for call in calls {
    invariant told.judges_like(untold) and told.latest_reading() == untold.latest_reading()

    match call {
      :tick(now) => if closing(told.tick(now)) is not none { return false }
      :add(reading) => {
        events = told.add(reading) catch _ {
          _ = untold.add(reading) catch _ { continue }
          return false
        }

        if closing(events) != closing(untold.add(reading)) { return false }
      }
      :change_limit(next) => {
        events = told.change_limit(next) catch _ {
          _ = untold.change_limit(next) catch _ { continue }
          return false
        }

        if events != untold.change_limit(next) { return false }
      }
    }

    if told.current() != untold.current() or told.severity() != untold.severity() { return false }
  }

  true
}

// Changes the limit of a monitor with any past, and gives the readings that it then accepts to a
// new monitor too. It returns false if they ever differ in what they close, in their open episode
// or in their level, as they would if an earlier reading were judged again.
pub fn no_reading_is_judged_again(
  take changed: Monitor,
  limit: Limit,
  readings: [Reading],
) -> Bool {
  proved require not changed.has_limit(limit)
  claim succeeds == is_sound(limit)
  claim if succeeds { result }

  _ = changed.change_limit(limit)
  var fresh = Monitor.new(limit)
  if changed.current() is not none or changed.severity() is not none { return false }
  for reading in readings {
    invariant changed.judges_like(fresh)
    invariant if fresh.latest_reading() is some(latest) { changed.latest_reading() == latest }

    events = changed.add(reading) catch _ { continue }
    if closing(events) != closing(fresh.add(reading)) { return false }
    if changed.current() != fresh.current() or changed.severity() != fresh.severity() {
      return false
    }
  }

  true
}
