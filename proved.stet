// This file is only here for its proofs. The package's users can't import it.
import ./excursions { Limit, Monitor, Reading, is_sound, leads_to }

// Follows a monitor's events as a user would, through any series and any refused readings. It
// returns false if an episode opens while one is open, if anything else happens to an episode that
// isn't the open one, or if one is left open at the end.
pub fn each_episode_is_closed_once(limit: Limit, readings: [Reading]) -> Bool {
  claim succeeds == is_sound(limit)
  claim if succeeds { result }

  var monitor = Monitor.new(limit), open: Moment? = none
  for reading in readings {
    invariant open == monitor.current()?.start

    events = monitor.add(reading) catch _ { continue }
    for i, event in events {
      invariant leads_to(open, events[i..], monitor.current()?.start)

      match event {
        :opened(episode) => {
          if open is not none { return false }
          open = episode.start
        }
        :escalated(episode) | :eased(episode) => if open != episode.start { return false }
        :closed(episode) => {
          if open != episode.start { return false }
          open = none
        }
        :silent(_) | :resumed(_) | :withdrawn => {}
      }
    }
  }

  open == monitor.finish()?.start
}
