// What a user declares, and where a value stands against it.

part of excursions

// A measurement or a level, in the user's own unit. It's exact, so a reading that equals a level is
// never pushed across it by rounding.
pub type Value = Decimal(6)

// Which side of a level is the bad one.
pub type Side = above | below

// A breach begins with a value beyond `trigger`, and goes on until one is back at `recovery` or
// better. It's confirmed once it has lasted `min_duration`.
pub data Level { trigger: Value, recovery: Value, min_duration: Duration = 0s }

// One side of the range that a value should stay in.
pub data Limit {
  side: Side,
  warning: Level,
  // Its trigger and its recovery level are each at or beyond the warning's.
  critical: Level? = none,
  // Breaches are joined if the recovery between them is shorter than this.
  min_recovery: Duration = 0s,
  // The longest silence: readings that are further apart have a gap between them. Without it, a
  // reading holds until the next, however long that takes.
  max_silence: Duration? = none,
}

// Why a limit was refused.
pub type BadLimit =
  | recovery_beyond_trigger
  | critical_inside_warning
  | negative_duration
  | silence_not_positive

pub BadLimit is Shown {
  fn text(self) -> Text {
    match self {
      :recovery_beyond_trigger => "a recovery level is beyond its trigger level"
      :critical_inside_warning => "the critical level isn't at or beyond the warning level"
      :negative_duration => "a duration is negative"
      :silence_not_positive => "the longest silence is zero or less"
    }
  }
}

// Where a value stands against one level.
type Zone = breaching | wandering | recovered

fn Side.is_beyond(self, value: Value, mark: Value) -> Bool {
  match self {
    :above => value > mark
    :below => value < mark
  }
}

fn Level.zone(self, side: Side, value: Value) -> Zone {
  if side.is_beyond(value, @trigger) { return :breaching }
  if side.is_beyond(value, @recovery) { :wandering } else { :recovered }
}

// Returns what's wrong with the limit, or none if it can be monitored.
fn Limit.problem(self) -> BadLimit? {
  if @min_recovery < 0s { return :negative_duration }
  if @max_silence is some(longest) and longest <= 0s { return :silence_not_positive }
  if @warning.problem(@side) is some(problem) { return problem }
  critical = try @critical

  // A value could then be critical while it's outside any episode.
  if @side.is_beyond(@warning.trigger, critical.trigger)
      or @side.is_beyond(@warning.recovery, critical.recovery) {
    return :critical_inside_warning
  }

  critical.problem(@side)
}

fn Level.problem(self, side: Side) -> BadLimit? {
  // One value could then be both a breach and a recovery.
  if side.is_beyond(@recovery, @trigger) { return :recovery_beyond_trigger }
  if @min_duration < 0s { :negative_duration } else { none }
}
