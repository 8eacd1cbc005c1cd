// Compares the package with the slow model, on generated series and on every short one.
import excursions { Level, Limit, OutOfOrder, Reading, Side, Value }
import ./follower { Follower, expect_agreement }
import ./generators { Height, Offset, Setup, Small, Step, series_of, value_at, with_silence }

test "the package agrees with the model on generated limits and series" (
  setup: Setup,
  steps: List<(Small, Height)>,
) {
  readings = series_of(setup.side, steps)
  expect_agreement(setup.limit(), readings)
  for max_silence in [1s, 2s] {
    expect_agreement(Limit { ..setup.limit(), max_silence }, readings)
  }
}

test "the package agrees with the model whatever times a monitor is told" (
  setup: Setup,
  steps: List<(Small, Height, List<Offset>)>,
) {
  readings = series_of(setup.side, steps.map(step => (step.0, step.1)))
  ticks = List.filled_by(steps.size, i => steps[i].2.map(offset => readings[i].at + offset * 1s))
  silences: List<Duration?> = [none, 1s, 2s]
  for max_silence in silences {
    expect_agreement(Limit { ..setup.limit(), max_silence }, readings, ticks)
  }
}

test "the package agrees with the model however a monitor's limit is changed" (
  first: Setup,
  phases: List<(Setup, Small, List<Step>)>,
) {
  var follower = Follower.new(first.limit()), at = Moment.epoch()
  for (setup, silence, steps) in phases {
    limit = with_silence(setup.limit(), silence)
    follower.change_limit(limit)
    for step in steps {
      match step {
        :add(wait, height) => {
          at += wait * 1s
          follower.add(Reading { at, value: value_at(limit.side, height) })
        }
        :tick(offset) => follower.tick(at + offset * 1s)
        :late_reading => if not follower.entries.is_empty() {
          expect follower.monitor.add(Reading { at: at - 1us, value: 0 }) fails OutOfOrder { .. }
        }
        :bad_limit => {
          bad = Limit { ..first.limit(), max_silence: 0s }
          expect follower.monitor.change_limit(bad) fails :silence_not_positive
        }
        :same_limit => follower.change_limit(follower.limit)
        :new_silence(seconds) => follower.change_limit(with_silence(limit, seconds))
      }
    }

    follower.expect_state()
  }
}

test "the package agrees with the model at extreme values and times" (
  side: Side,
  marks: [Value; 4],
  waits: [Duration; 4],
  unsorted: List<Reading>,
  ticks: List<List<Moment>>,
) {
  levels = if side == :above { marks.sorted() } else { marks.sorted().reversed() }
  limit = Limit {
    side,
    warning: Level { trigger: levels[1], recovery: levels[0], min_duration: waits[0].abs() },
    critical: Level { trigger: levels[3], recovery: levels[2], min_duration: waits[1].abs() },
    min_recovery: waits[2].abs(),
  }

  readings = unsorted.sorted_by(reading => reading.at)
  expect_agreement(limit, readings)
  expect_agreement(Limit { ..limit, max_silence: max(waits[3].abs(), 1us) }, readings, ticks)
}

test "the package agrees with the model on every series of five readings" {
  // Heights 1 to 5 are recovered, wandering, a warning, nearly critical, and critical.
  waits: [Small; 3] = each([0, 0, 0], [1, 0, 2], [1, 1, 1], [3, 2, 3])
  limit = Setup { side: :above, has_critical: true, bands: [1, 2, 1], waits }.limit()
  for code in 0..5.pow(5) {
    steps = List<(Small, Height)>.filled_by(5, i => (1, 1 + code / 5.pow(i) % 5))
    expect_agreement(limit, series_of(:above, steps))
  }
}

test "the package agrees with the model on every series of four readings, wherever the gaps are" {
  waits: [Small; 3] = each([0, 0, 0], [0, 1, 3], [1, 0, 2], [1, 1, 3])
  setup = Setup { side: :above, has_critical: true, bands: [1, 2, 1], waits }
  limit = Limit { ..setup.limit(), max_silence: 1s }
  pauses: [Small; 4] = [1, each(1, 2), each(1, 2), each(1, 2)]
  for code in 0..5.pow(4) {
    steps = List<(Small, Height)>.filled_by(4, i => (pauses[i], 1 + code / 5.pow(i) % 5))
    expect_agreement(limit, series_of(:above, steps))
  }
}
