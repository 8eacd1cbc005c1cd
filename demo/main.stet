// Watches a freezer that's read every five minutes, through a door left ajar and a failed
// compressor.
import excursions { Episode, Level, Limit, Monitor, Reading, Value }
import time

const freezer = Limit {
  side: :above,
  warning: Level { trigger: -18, recovery: -20, min_duration: 15m },
  critical: Level { trigger: -10, recovery: -12, min_duration: 5m },
  min_recovery: 10m,
}

const temperatures: List<Value> = [
  // Someone opens the door for a moment.
  -21, -16, -21, -21, -21,
  // It's left ajar, and the temperature hovers around the limit.
  -17.5, -18.2, -17.8, -17.6, -18.4, -20.1, -17.9, -19, -20.5, -21, -21,
  // The compressor fails, and is restarted.
  -17, -13, -9, -6.5, -11, -13, -15, -17, -20, -21, -21,
]

fn clock(at: Moment) -> Text { "{at}"[11..16] }

fn summary(episode: Episode) -> Text {
  end = episode.end.map(clock) else "now"
  peak = episode.peak.value.text().without_trailing_zeros()
  excess = episode.excess.to_float(1m).to_fixed(1)
  "{clock(episode.start)} to {end}, {episode.worst}, peak {peak}, {excess} degree-minutes"
}

fn watch(readings: [Reading]) {
  // Whatever the readings are, the monitor is finished, so no episode is left open.
  claim Monitor.finish returned _

  var monitor = Monitor.new(freezer)
  for reading in readings {
    // Passing the refusal on would drop the monitor, and its open episode with it.
    events = monitor.add(reading) catch refusal {
      Log.line("skipped: {refusal}")
      continue
    }

    for event in events {
      news = match event {
        :opened(episode) => "too warm since {clock(episode.start)}"
        :escalated(_) => "critical"
        :eased(_) => "no longer critical"
        :closed(episode) => "over: {summary(episode)}"
        :silent(latest) => "no reading since {clock(latest.at)}"
        :resumed(gap) => "readings are back, after a gap from {clock(gap.before.at)}"
        :withdrawn => "the readings were only late"
      }

      Console.print("{clock(reading.at)} {news}")
    }
  }

  if monitor.finish() is some(episode) { Console.print("unfinished: {summary(episode)}") }
}

fn main() {
  start = time.parse("2027-01-06T08:00:00Z") else panic("that's a time")
  var readings = List<Reading>()
  for i, value in temperatures { readings.push(Reading { at: start + i * 5m, value }) }
  watch(readings)
}
