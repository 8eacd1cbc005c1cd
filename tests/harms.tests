// What must never happen to a user, whatever calls they make. These use nothing of the model, so
// they don't share its mistakes.
import excursions { Episode, Event, Gap, Limit, Monitor, Reading, Value }
import ./helpers { chiller, freezer, ice_cream, minute }

// Each of these picks from a few choices, so that calls often meet at a time or at a limit.
type Pick = Int where 0 <= it <= 5
type Call = add(wait: Pick, value: Pick) | tick(wait: Pick) | change(levels: Pick, silence: Pick)

const waits = [0m, 5m, 20m, 25m, 40m, 600m]
const values: [Value; 6] = [-27, -22, -19, -16, -5, 4]
const silences: [Duration?; 6] = [none, 20m, 25m, 30m, 45m, 600m]
const limits = [freezer, ice_cream, chiller]

fn pick_limit(levels: Pick, silence: Pick) -> Limit {
  Limit { ..limits[levels % limits.size], max_silence: silences[silence] }
}

// A monitor, and what its user has given it.
type User { monitor: Monitor, limit: Limit, latest: Reading? = none }

fn User.new() -> User { User { monitor: Monitor.new(freezer), limit: freezer } }

fn User.now(self) -> Moment { @latest?.at else minute(0) }

fn User.make(edit self, call: Call) -> List<Event> {
  match call {
    :add(wait, value) => {
      reading = Reading { at: @now() + waits[wait], value: values[value] }
      @latest = reading
      @monitor.add(reading)
    }
    :tick(wait) => @monitor.tick(@now() + waits[wait])
    :change(levels, silence) => {
      @limit = pick_limit(levels, silence)
      @monitor.change_limit(@limit)
    }
  }
}

test "a dead sensor's alarm is raised once, and stays on just until a later reading comes" (
  calls: List<Call>,
) {
  var user = User.new(), is_on = false
  for call in calls {
    before = user.now()
    for event in user.make(call) {
      if event is :silent(_) {
        expect not is_on
        is_on = true
      } else if event is :resumed(_) | :withdrawn {
        expect is_on and user.now() > before
        is_on = false
      }
    }

    if user.now() > before { expect not is_on }
    expect user.monitor.silent_since() == if is_on { user.latest } else { none }
  }
}

fn is_too_long(wait: Duration, given: [Limit]) -> Bool {
  given.any(limit => limit.max_silence is some(longest) and wait > longest)
}

test "an outage is reported just if it's too long for a limit that was in force during it" (
  calls: List<Call>,
) {
  var user = User.new(), given: List<Limit> = [freezer]
  for call in calls {
    latest = user.latest
    events = user.make(call)
    before = latest else {
      given = [user.limit]
      continue
    }

    match call {
      :change(_, _) => given.push(user.limit)
      :tick(wait) => if is_too_long(waits[wait], given) {
        expect user.monitor.silent_since() == before
      } else {
        expect events == []
      }
      :add(wait, value) => {
        gap = Gap { before, after: Reading { at: user.now(), value: values[value] } }
        expect events.filter(event => event is :resumed(_))
          == if is_too_long(waits[wait], given) { [Event.resumed(gap)] } else { [] }
        if user.now() > before.at { given = [user.limit] }
      }
    }
  }
}

test "a longer silence that's taken back at once changes no later answer" (
  steps: List<(Call, Pick)>,
) {
  var steady = User.new(), restless = User.new()
  for (call, longer) in steps {
    limit = restless.limit
    max_silence = limit.max_silence.map(longest => longest + waits[longer])
    expect restless.monitor.change_limit(Limit { ..limit, max_silence }) == []
    expect restless.monitor.change_limit(limit) == []
    expect restless.make(call) == steady.make(call)
    expect restless.monitor.current() == steady.monitor.current()
  }
}

test "no change of only the longest silence touches the alarm or the open episode" (
  calls: List<Call>,
  silence: Pick,
) {
  var user = User.new()
  for call in calls { _ = user.make(call) }
  (episode, severity) = (user.monitor.current(), user.monitor.severity())
  expect user.monitor.change_limit(Limit { ..user.limit, max_silence: silences[silence] }) == []
  expect user.monitor.current() == episode and user.monitor.severity() == severity
}

test "each episode says how far it runs, and none starts before the one ahead of it has run" (
  calls: List<Call>,
) {
  var user = User.new(), ahead: Episode? = none
  for call in calls {
    for event in user.make(call) {
      if event is :opened(episode) | :escalated(episode) | :eased(episode) | :closed(episode) {
        expect episode.runs_to() == (episode.end else user.now())
        expect episode.start <= episode.peak.at <= episode.runs_to()
        if ahead is some(earlier) { expect earlier.runs_to() <= episode.start }
        if event is :closed(_) { ahead = episode }
      }
    }

    if user.monitor.current() is some(open) { expect open.runs_to() == (open.end else user.now()) }
  }
}
