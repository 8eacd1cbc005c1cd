// Runs a year of seconds through a built monitor, whose longest silence is changed every second.
// Its logger is off for half of every hour, and a gateway then keeps repeating the last reading.
import excursions { Level, Limit, Monitor, Reading }

const hours = 365 * 24

fn main() -> u8 {
  lax = Limit { side: :above, warning: Level { trigger: -18, recovery: -20, min_duration: 10m } }
  limits = [lax, Limit { ..lax, max_silence: 1m }]
  var monitor = Monitor.new(lax), events = 0, latest = Reading { at: Moment.epoch(), value: -17 }
  for second in 0..hours * 3600 {
    now = Moment.epoch() + second * 1s
    if second % 3600 <= 1800 { latest.at = now }
    events += monitor.add(latest).size
    events += monitor.change_limit(limits[second % 2]).size
    events += monitor.tick(now).size
  }

  episode = monitor.finish() else return 1
  Console.print("{events} events, {episode}")

  // One episode opens. Each hour has a silence, and each but the last is resumed.
  is_right = events == 1 + hours + (hours - 1)
    and episode.start == Moment.epoch()
    and episode.runs_to() == latest.at
    and episode.unobserved == (hours - 1) * 30m
    and episode.excess.to_float(30m) == F64(hours)
  if is_right { 0 } else { 1 }
}
