// This file is only here for its proofs. The package's users can't import it.
import ./excursions { Event, Gap, Limit, Monitor, Reading, find_gaps, gaps_of, is_sound, leads_to }

// Follows a monitor's events as a user would, through any series and any refused readings. It
// returns false if an episode opens while one is open, if anything else happens to an episode that
// isn't the open one, or if one is left open at the end.
pub fn each_episode_is_closed_once(limit: Limit, readings: [Reading]) -> Bool {
  claim succeeds == is_sound(limit)
  claim if succeeds { result }

  var monitor = Monitor.new(limit), open: Moment? = none
  for reading in readings {
    invariant open == monitor.current()?.start

    events = monitor.add(reading) catch _ { continue }
    for i, event in events {
      invariant leads_to(open, events[i..], monitor.current()?.start)

      match event {
        :opened(episode) => {
          if open is not none { return false }
          open = episode.start
        }
        :escalated(episode) | :eased(episode) => if open != episode.start { return false }
        :closed(episode) => {
          if open != episode.start { return false }
          open = none
        }
        :silent(_) | :resumed(_) | :withdrawn => {}
      }
    }
  }

  open == monitor.finish()?.start
}

pub type Call = add(Reading) | tick(Moment)

fn gaps_in(events: [Event]) -> List<Gap> {
  events.filter_map(event => if event is :resumed(gap) { gap } else { none })
}

// Makes any calls, and returns whether the gaps that were reported are just those of the accepted
// readings, in order.
pub fn each_gap_is_reported_once(limit: Limit, calls: [Call]) -> Bool {
  claim succeeds == is_sound(limit)
  claim if succeeds { result }

  var monitor = Monitor.new(limit), accepted = List<Reading>(), reported = List<Gap>()
  for call in calls {
    invariant monitor.has_accepted(limit, accepted, accepted.last())
      and reported == gaps_of(limit, accepted)

    match call {
      :tick(now) => reported += gaps_in(monitor.tick(now))
      :add(reading) => {
        events = monitor.add(reading) catch _ { continue }
        accepted.push(reading)
        reported += gaps_in(events)
      }
    }
  }

  reported == find_gaps(limit, accepted)
}

fn closing(events: [Event]) -> Event? { events.first_where(event => event is :closed(_)) }

// Gives two monitors the same readings, and tells only one of them the time. It returns false if
// they ever differ in what they refuse or close, in their open episode or in their level.
pub fn the_time_changes_no_episode(limit: Limit, calls: [Call]) -> Bool {
  claim succeeds == is_sound(limit)
  claim if succeeds { result }

  var told = Monitor.new(limit), untold = Monitor.new(limit)
  spec var accepted: [Reading] = []
  for call in calls {
    invariant told.has_accepted(limit, accepted, accepted.last())
      and untold.has_accepted(limit, accepted, accepted.last())

    match call {
      :tick(now) => if closing(told.tick(now)) is not none { return false }
      :add(reading) => {
        events = told.add(reading) catch _ {
          _ = untold.add(reading) catch _ { continue }
          return false
        }

        if closing(events) != closing(untold.add(reading)) { return false }
        spec accepted = accepted + [reading]
      }
    }

    if told.current() != untold.current() or told.severity() != untold.severity() { return false }
  }

  true
}
