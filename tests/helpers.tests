// The limits that the tests share, and readings, episodes and events in minutes and degrees.
import excursions { Episode, Gap, Level, Limit, Monitor, Reading, Value }

pub const freezer = Limit {
  side: :above,
  warning: Level { trigger: -18, recovery: -20, min_duration: 15m },
  critical: Level { trigger: -10, recovery: -12, min_duration: 5m },
  min_recovery: 10m,
  max_silence: 30m,
}

pub const ice_cream = Limit {
  side: :above,
  warning: Level { trigger: -24, recovery: -26, min_duration: 10m },
  min_recovery: 5m,
  max_silence: 20m,
}

pub const chiller = Limit {
  side: :below,
  warning: Level { trigger: 2, recovery: 3, min_duration: 10m },
  min_recovery: 5m,
}

pub fn minute(n: Int) -> Moment { Moment.epoch() + n * 1m }

pub fn reading(n: Int, value: Value) -> Reading { Reading { at: minute(n), value } }

pub fn series(pairs: [(Int, Value)]) -> List<Reading> {
  pairs.map(((n, value)) => reading(n, value))
}

fn clock(at: Moment) -> Text { "{at.seconds() / 60}" }

fn point(it: Reading) -> Text {
  "({clock(it.at)}, {it.value.text().without_trailing_zeros()})"
}

fn span(episode: Episode) -> Text {
  end = episode.end.map(clock) else ""
  "{clock(episode.start)}..{end} {episode.worst}"
}

pub fn summary(episode: Episode) -> Text {
  text = "{span(episode)}, peak {point(episode.peak)}, excess {episode.excess.to_float(1m)}"
  if episode.unobserved == 0s { return text }
  "{text}, {episode.unobserved.float_seconds() / 60.0} unobserved"
}

// Gives the readings to a monitor, and tells what it reported at which minute.
pub fn feed(edit monitor: Monitor, pairs: [(Int, Value)]) -> List<Text> {
  var lines = List<Text>()
  for (n, value) in pairs {
    for event in monitor.add(reading(n, value)) {
      lines.push(match event {
        :opened(episode) => "{n} opened {span(episode)}"
        :escalated(_) => "{n} escalated"
        :eased(_) => "{n} eased"
        :closed(episode) => "{n} closed {summary(episode)}"
        :silent(latest) => "{n} silent {point(latest)}"
        :resumed(Gap { before, after }) => "{n} resumed {point(before)} {point(after)}"
        :withdrawn => "{n} withdrawn"
      })
    }
  }

  lines
}

// Feeds a whole series to a new monitor, and then tells of any episode that finishing it closes.
pub fn story(limit: Limit, pairs: [(Int, Value)]) -> List<Text> {
  var monitor = Monitor.new(limit)
  var lines = feed(edit monitor, pairs)
  if monitor.finish() is some(episode) { lines.push("finished {summary(episode)}") }
  lines
}
