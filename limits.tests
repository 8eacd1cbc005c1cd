const too_warm = Level { trigger: -18, recovery: -20 }
const too_cold = Level { trigger: 2, recovery: 3 }

test "a value at the trigger isn't a breach, and one at the recovery level has recovered" {
  expect too_warm.zone(:above, -17.999999) == :breaching
  expect too_warm.zone(:above, -18) == :wandering
  expect too_warm.zone(:above, -19.999999) == :wandering
  expect too_warm.zone(:above, -20) == :recovered
}

test "under a lower limit, a value below the trigger is a breach, and one at it isn't" {
  expect too_cold.zone(:below, 1.999999) == :breaching
  expect too_cold.zone(:below, 2) == :wandering
  expect too_cold.zone(:below, 2.999999) == :wandering
  expect too_cold.zone(:below, 3) == :recovered
}

test "a recovery level may equal its trigger, but not be beyond it" {
  expect Limit { side: :above, warning: too_warm }.problem() is none
  expect Limit { side: :below, warning: too_cold }.problem() is none
  expect Limit { side: each(Side.all), warning: Level { trigger: 1, recovery: 1 } }.problem()
    is none
  expect Limit { side: :below, warning: too_warm }.problem() == :recovery_beyond_trigger
  expect Limit { side: :above, warning: too_cold }.problem() == :recovery_beyond_trigger
}

test "a negative duration is refused" {
  warning = Level { ..too_warm, min_duration: -1us }
  expect Limit { side: :above, warning }.problem() == :negative_duration
  expect Limit { side: :above, warning: too_warm, min_recovery: -1us }.problem()
    == :negative_duration
}

test "a longest silence has to be more than zero" {
  limit = Limit { side: :above, warning: too_warm, max_silence: 1us }
  expect limit.problem() is none
  expect Limit { ..limit, max_silence: each(0s, -1us) }.problem() == :silence_not_positive
}

fn problem_with(critical: Level) -> BadLimit? {
  Limit { side: :above, warning: too_warm, critical }.problem()
}

test "a critical level has to be sound, and nested in the warning level" {
  expect problem_with(too_warm) is none
  expect problem_with(Level { trigger: -10, recovery: -19 }) is none
  expect problem_with(Level { trigger: -19, recovery: -20 }) == :critical_inside_warning
  expect problem_with(Level { trigger: -10, recovery: -21 }) == :critical_inside_warning
  expect problem_with(Level { trigger: -10, recovery: -9 }) == :recovery_beyond_trigger
  expect problem_with(Level { ..too_warm, min_duration: -1s }) == :negative_duration
}

test "each reason for refusing a limit has its own words" {
  expect BadLimit.all.map(reason => "{reason.name}: {reason}") == [
    "recovery_beyond_trigger: a recovery level is beyond its trigger level",
    "critical_inside_warning: the critical level isn't at or beyond the warning level",
    "negative_duration: a duration is negative",
    "silence_not_positive: the longest silence is zero or less",
  ]
}
