// Runs a year of seconds through a built monitor, whose logger is off for half of every hour.
import excursions { Level, Limit, Monitor, Reading }

const hours = 365 * 24

fn main() -> u8 {
  warning = Level { trigger: -18, recovery: -20, min_duration: 10m }
  var monitor = Monitor.new(Limit { side: :above, warning, max_silence: 1m })
  var silences = 0, gaps = 0
  for second in 0..hours * 3600 {
    at = Moment.epoch() + second * 1s
    if second % 3600 <= 1800 {
      gaps += monitor.add(Reading { at, value: -17 }).count(event => event is :resumed(_))
    }

    silences += monitor.tick(at).size
  }

  episode = monitor.finish() else return 1
  Console.print("{silences} silences, {gaps} gaps, {episode}")

  // No reading ends the last silence, so it isn't a gap.
  is_right = silences == hours
    and gaps == hours - 1
    and episode.unobserved == gaps * 30m
    and episode.excess.to_float(30m) == F64(hours)
  if is_right { 0 } else { 1 }
}
