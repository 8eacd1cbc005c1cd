// Small types for a test to draw, and the limits and series that they stand for.
import excursions { Level, Limit, Reading, Side, Value }

// With so few values and times, readings often land exactly on a level or a deadline.
pub type Small = Int where 0 <= it <= 3
pub type Height = Int where 0 <= it <= 8

pub data Setup { side: Side, has_critical: Bool, bands: [Small; 3], waits: [Small; 3] }

pub fn value_at(side: Side, height: Int) -> Value {
  Value.units(if side == :above { height } else { -height })
}

pub fn Setup.limit(self) -> Limit {
  trigger = 1 + @bands[0]
  critical_trigger = trigger + @bands[1]
  critical = Level {
    trigger: value_at(@side, critical_trigger),
    recovery: value_at(@side, max(critical_trigger - @bands[2], 1)),
    min_duration: @waits[1] * 1s,
  }

  Limit {
    side: @side,
    warning: Level {
      trigger: value_at(@side, trigger),
      recovery: value_at(@side, 1),
      min_duration: @waits[0] * 2s,
    },
    critical: if @has_critical { critical } else { none },
    min_recovery: @waits[2] * 1s,
  }
}

pub fn series_of(side: Side, steps: [(Small, Height)]) -> List<Reading> {
  var readings = List<Reading>(), at = Moment.epoch()
  for (wait, height) in steps {
    at += wait * 1s
    readings.push(Reading { at, value: value_at(side, height) })
  }

  readings
}

pub type Offset = Int where -3 <= it <= 6

pub type Step =
  | add(Small, Height)
  | tick(Offset)
  | late_reading
  | bad_limit
  | same_limit
  | new_silence(Small)

pub fn with_silence(limit: Limit, seconds: Small) -> Limit {
  Limit { ..limit, max_silence: if seconds > 0 { seconds * 1s } else { none } }
}
