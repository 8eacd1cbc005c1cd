// Watches a freezer that's read every five minutes, through a door left ajar, a failed compressor
// and a sensor that dies.
import excursions { Episode, Event, Level, Limit, Monitor, Reading, Value }
import time

const freezer = Limit {
  side: :above,
  warning: Level { trigger: -18, recovery: -20, min_duration: 15m },
  critical: Level { trigger: -10, recovery: -12, min_duration: 5m },
  min_recovery: 10m,
  max_silence: 15m,
}

const temperatures: List<List<Value?>> = [
  // Someone opens the door for a moment.
  [-21, -16, -21, -21, -21],
  // It's left ajar, and the temperature hovers around the limit.
  [-17.5, -18.2, -17.8, -17.6, -18.4, -20.1, -17.9, -19, -20.5, -21, -21],
  // The compressor fails, and is restarted.
  [-17, -13, -9, -6.5, -11, -13, -15, -17, -20, -21, -21],
  // It warms again. The sensor drops out, comes back for a moment, and then dies.
  [-17, -16, -16, -15, none, none, none, none, none, -14, -14, none, none, none, none, none],
]

fn clock(at: Moment) -> Text { "{at}"[11..16] }

fn summary(episode: Episode) -> Text {
  end = clock(episode.runs_to()) + if episode.end is none { " (not recovered)" } else { "" }
  peak = episode.peak.value.text().without_trailing_zeros()
  excess = episode.excess.to_float(1m).to_fixed(1)
  text = "{clock(episode.start)} to {end}, {episode.worst}, peak {peak}, {excess} degree-minutes"
  if episode.unobserved == 0s { return text }
  "{text}, {episode.unobserved.seconds() / 60} minutes unobserved"
}

fn announce(now: Moment, events: [Event]) {
  for event in events {
    news = match event {
      :opened(episode) => "too warm since {clock(episode.start)}"
      :escalated(_) => "critical"
      :eased(_) => "no longer critical"
      :closed(episode) => "over: {summary(episode)}"
      :silent(latest) => "no reading since {clock(latest.at)}"
      :resumed(gap) => "readings are back, after a gap from {clock(gap.before.at)}"
      :withdrawn => "the readings were only late"
    }

    Console.print("{clock(now)} {news}")
  }
}

// One try at reading the sensor. It has no value if the sensor didn't answer.
data Poll { at: Moment, value: Value? }

fn watch(polls: [Poll]) {
  // Whatever the readings are, the monitor is finished, so no episode is left open.
  claim Monitor.finish returned _

  var monitor = Monitor.new(freezer)
  for poll in polls {
    value = poll.value else {
      // A monitor has no clock, so it only notices a dead sensor if it's told the time.
      announce(poll.at, monitor.tick(poll.at))
      continue
    }

    // Passing the refusal on would drop the monitor, and its open episode with it.
    events = monitor.add(Reading { at: poll.at, value }) catch refusal {
      Log.line("skipped: {refusal}")
      continue
    }

    announce(poll.at, events)
  }

  if monitor.finish() is some(episode) { Console.print("unfinished: {summary(episode)}") }
}

fn main() {
  start = time.parse("2027-01-06T08:00:00Z") else panic("that's a time")
  var polls = List<Poll>()
  for scene in temperatures {
    for value in scene { polls.push(Poll { at: start + polls.size * 5m, value }) }
  }

  watch(polls)
}
