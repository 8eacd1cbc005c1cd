// Runs a year of seconds through a built monitor, whose levels are changed every hour.
import excursions { Level, Limit, Monitor, Reading }

const hours = 365 * 24

// The room stays at -17, which is a degree beyond each of these.
const limits = [
  Limit { side: :above, warning: Level { trigger: -18, recovery: -20, min_duration: 10m } },
  Limit { side: :below, warning: Level { trigger: -16, recovery: -15 }, max_silence: 1m },
]

fn main() -> u8 {
  var monitor = Monitor.new(limits[0]), right = 0
  for hour in 0..hours {
    start = Moment.epoch() + hour * 1h
    for second in 0..3600 {
      _ = monitor.add(Reading { at: start + second * 1s, value: -17 })
    }

    // The second that spans a change adds no excess under either limit.
    if monitor.change_limit(limits[(hour + 1) % 2]) is [:closed(episode)]
        and episode.start == start
        and episode.excess.to_float(1s) == 3599.0 {
      right += 1
    }
  }

  Console.print("{right} of {hours} episodes are right")
  if right == hours and monitor.finish() is none { 0 } else { 1 }
}
