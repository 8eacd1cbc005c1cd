// Runs a year of readings, one each second, through the built package.
import excursions { Level, Limit, Reading, Value, find_episodes }

const hours = 365 * 24

// Each hour begins with 20 minutes of hovering, in which every other reading is a degree too warm.
fn temperature(second: Int) -> Value {
  if second % 3600 >= 1200 { return -22 }
  if second % 2 == 0 { -17 } else { -19 }
}

fn main() -> u8 {
  limit = Limit {
    side: :above,
    warning: Level { trigger: -18, recovery: -20, min_duration: 10m },
    critical: Level { trigger: -10, recovery: -12 },
    min_recovery: 5m,
  }

  readings = List.filled_by(hours * 3600, i => Reading {
    at: Moment.epoch() + i * 1s,
    value: temperature(i),
  })

  began = Clock.monotonic()
  episodes = find_episodes(limit, readings)
  Console.print("{readings.size} readings, {episodes.size} episodes, {Clock.monotonic() - began}")

  for hour, episode in episodes {
    start = Moment.epoch() + hour * 1h
    if episode.start != start
        or episode.end != start + 20m
        or episode.excess.to_float(1s) != 600.0 {
      Log.line("the episode of hour {hour} is wrong")
      return 1
    }
  }

  if episodes.size == hours { 0 } else { 1 }
}
