# excursions
This package turns noisy readings into the episodes that they spent outside a limit. A freezer that
hovers around -18 °C gets one episode and not a hundred, with its start, end, peak, worst level and
total excess. The package can also report the gaps where a sensor went quiet, and not guess across
them. It uses no ports, not even the clock.

## Finding the episodes of a series
Add the package to a Stet project with `stet add PATH/TO/excursions local/excursions`. The first
time, that takes about a minute. Then save this program as src/main.stet, and run it with
`stet run src/main.stet`. It prints the lines below it.

```stet
import local/excursions { Level, Limit, Reading, Value, find_episodes }

const freezer = Limit {
  side: :above,
  warning: Level { trigger: -18, recovery: -20, min_duration: 15m },
  critical: Level { trigger: -10, recovery: -12, min_duration: 5m },  // This is optional.
  min_recovery: 10m,  // Breaches with less than this between them are joined.
  max_silence: 30m,  // Readings further apart than this have a gap between them. It's optional.
}

fn main() {
  values: List<Value> = [-21, -17, -18.5, -16, -15, -20.5, -17, -21, -21, -21, -16, -12, -14, -17]
  var readings = List<Reading>()
  for i, value in values { readings.push(Reading { at: Moment.epoch() + i * 5m, value }) }

  for episode in find_episodes(freezer, readings) {
    note = if episode.end is none { " (not recovered)" } else { "" }
    Console.print("{episode.worst} from {episode.start} to {episode.runs_to()}{note}")
    Console.print("peak {episode.peak.value}, {episode.excess.to_float(1m)} degree-minutes")
  }
}
```
```text
warning from 1970-01-01T00:05:00.000Z to 1970-01-01T00:35:00.000Z
peak -15.000000, 35 degree-minutes
warning from 1970-01-01T00:50:00.000Z to 1970-01-01T01:05:00.000Z (not recovered)
peak -12.000000, 60 degree-minutes
```

## How readings become episodes
- A reading is *breaching* if it's beyond the trigger, *recovered* if it's at the recovery level or
  better, and otherwise *wandering*. Wandering continues the breach or recovery that came before it.
- An episode **opens** at a breaching reading, once the time in breach has reached `min_duration`.
  Brief recoveries pause that count. The **start** is the first breaching reading's time.
- It **closes** at the first breaching or recovered reading that shows a recovery to have lasted
  `min_recovery`. The **end** is when that recovery began. It's none if no recovery was seen, which
  needn't mean that the episode is still going on. So report the time that it **runs to**.
- The critical level is timed in the same way, by its own trigger, recovery and `min_duration`. Once
  it's confirmed, the **worst** level is critical, and the episode opens if it hadn't yet. It has
  **escalated**, and **eases** at a reading that's back at the critical recovery level, once that
  recovery has lasted `min_recovery`.
- The **peak** is the reading furthest beyond the limit, or the first of several. The **excess** is
  the distance beyond the warning trigger multiplied by time, with each reading held until the next.

## The calls
For live readings use a `Monitor`, as [demo/main.stet](demo/main.stet) does. It takes constant time
and memory.

| Call | What it does |
|-|-|
| `find_episodes(limit, readings)` | Returns a whole series' episodes, in order. |
| `find_gaps(limit, readings)` | Returns a whole series' gaps, in order. |
| `Monitor.new(limit)` | Starts a series. |
| `monitor.add(reading)` | Returns what changed: first `:silent`, `:resumed` or `:withdrawn`, and then `:opened`, `:escalated`, `:eased` or `:closed`, each with its episode. |
| `monitor.tick(now)` | Tells it the time, and returns `:silent` if that shows a new silence. |
| `monitor.change_limit(limit)` | Judges later readings by a new limit, and returns `:closed` if that closes an episode. |
| `monitor.silent_since()` | Returns the reading that it has been silent since, or none if it isn't silent. |
| `monitor.current()` | Returns the open episode so far, if there is one. |
| `monitor.severity()` | Returns the level that it's at now. |
| `monitor.finish()` | Ends the series, and closes and returns the episode that's still open, if any. |
| `episode.runs_to()` | Returns its end, or its latest reading's time while it has no end. |

A limit fails with `BadLimit` if its levels aren't nested, a duration is negative, or `max_silence`
is zero or less. A reading that goes back in time fails with `OutOfOrder`. Neither changes anything,
so catch them and carry on. Call `finish` before you drop or replace a monitor, or restart your
program, or its open episode is never closed.

A `Value` is an exact decimal with six places, up to about ±9 trillion. Make one with
`Value.read(text)` or `Value.from_float(x, :half_even)`, which return none for what doesn't fit, such
as NaN. `from_float` rounds to six places, but `read` returns none if it would have to round.

## Advice on limits and readings
- For a range with two sides, such as 2 to 8 °C, use one limit `:above` and one `:below`.
- Set `max_silence`, the longest silence, to several times the interval between readings. Otherwise
  a few lost readings make a gap, and a gap forgets a breach that hasn't opened an episode.
- Round a float to the sensor's own places first. A 32-bit 100.3 becomes 100.300003, which breaches
  a trigger of 100.3. For one place, write
  `Value.from_float(F64(x), :half_even)?.round(1, :half_even)`.
- Time alone never moves an episode on. If your sensor reports only changes, give its last value with
  a new time on a timer, but only while you know that it's alive, or its outages are hidden.
- If a sensor's clock can jump ahead, check each time first. A reading from the far future is
  accepted, and every earlier one is refused after that.

## Gaps
There's a **gap** between two consecutive accepted readings that are more than `max_silence` apart.
It covers all the time between them, and gives them as `before` and `after`. Without a `max_silence`
there are no gaps, and a reading holds until the next, however long that takes.
- A gap adds no excess, and counts toward neither level's `min_duration`.
- A breach that hasn't opened an episode when a gap begins is forgotten. In an open episode, a
  critical breach that isn't confirmed yet is timed afresh, from the next critical reading.
- An open episode stays open through a gap, at the level it had. A recovery that began before the
  gap goes on being timed.
- An episode's `unobserved` is the total length of the gaps between its start and its end, or its
  latest reading while it has no end. Read it beside the excess, which leaves that time out.

A monitor has no clock, so call `tick` on a timer to hear of a dead sensor. No time is refused.

| Event | When |
|-|-|
| `:silent(reading)` | The time is more than `max_silence` after this reading, the latest. It comes once, from `tick`, or else from the `add` that ends the gap. |
| `:resumed(gap)` | A reading with a later time has come, and there was a gap. |
| `:withdrawn` | It shows that there was none. That happens when a logger sends stored readings late, since one is accepted even if it's dated before a time that the monitor was told. |

A reading with the same time as the latest is judged like any other, and becomes the latest. But it
doesn't show that the sensor is alive, so a silent monitor stays silent, and doesn't say so again.

**A sensor that has never reported isn't noticed.** A silence is timed from the latest reading, so
check for yourself that the first one arrives.

## Changing a limit
A running monitor can be given a new limit at any time, and any part of it may differ.

```stet
import local/excursions { Level, Limit, Monitor, Reading }

const freezer = Limit { side: :above, warning: Level { trigger: -18, recovery: -20 } }
const ice_cream = Limit {
  side: :above,
  warning: Level { trigger: -24, recovery: -26, min_duration: 10m },
  max_silence: 20m,
}

fn main() {
  var monitor = Monitor.new(freezer)
  var events = monitor.add(Reading { at: Moment.epoch(), value: -16 })
  events += monitor.add(Reading { at: Moment.epoch() + 5m, value: -17 })
  events += monitor.change_limit(ice_cream)  // Handle its events as you do a reading's.
  events += monitor.tick(Moment.epoch() + 26m)

  for event in events {
    match event {
      :opened(episode) => Console.print("too warm since {episode.start}")
      :closed(episode) => {
        note = if episode.end is none { " (not recovered)" } else { "" }
        Console.print("closed, having run to {episode.runs_to()}{note}")
      }
      :silent(latest) => Console.print("no reading since {latest.at}")
      :escalated(_) | :eased(_) | :resumed(_) | :withdrawn => {}
    }
  }

  if monitor.finish() is some(episode) { Console.print("still open since {episode.start}") }
}
```
```text
too warm since 1970-01-01T00:00:00.000Z
closed, having run to 1970-01-01T00:05:00.000Z (not recovered)
no reading since 1970-01-01T00:05:00.000Z
```

- A change of only `max_silence` reports nothing. An open episode, its level, and any breach or
  recovery that's being timed carry on, and no earlier gap is decided again.
- **Any other change closes an open episode** as it stands, as `finish` would. So `:closed` needn't
  mean that the value has recovered, and the episode has no end if it hadn't. The alarm is then off
  until a breach of the new limit has lasted.
- Only later readings are judged by such a limit. The latest one starts no breach of it, and a
  breach that hadn't opened an episode is forgotten.
- The monitor keeps its latest reading. An earlier one is still refused, and a silence or a gap is
  timed from it. A silence that had been reported isn't reported again.
- A shorter `max_silence` applies at once. **A longer one, or none, waits** until a reading with a
  later time has been accepted, and that reading's gap is still judged by the shorter. So a change
  never hides an outage, but it can report one gap that the new limit would have allowed. After
  several changes the shortest holds, for `tick` too. Before the first reading, nothing waits.
- A bad limit is refused as it is by `Monitor.new`, and the old one stays in force. Giving the limit
  that's already in force does nothing, so it's safe to reload your settings on a timer.

## Saving results
Episodes, gaps and events can go in your own `is Json` records, but limits can't. An episode's
`unobserved` is a `Duration`, which is written exactly, in seconds. An episode with no end has the
time that it runs to as `latest_at`.

Episodes that were saved by earlier versions still open. One with no end and no `latest_at` runs to
its peak. If your record says `is_saved`, and was accepted before episodes had an `unobserved`,
`stet check` asks you to confirm once, by `stet accept … :same`, that old data reads as it did. It
does.

## What's proved and what's tested
For every series, the episodes, levels, gaps, silences and refusals are proved to follow the rules
above, both for a whole series and for a `Monitor`. No sum overflows. However the limit is changed
and whatever times a monitor is told, episodes never overlap, each gap is reported once, and each
episode is closed exactly once, provided that you call `finish`. The rules for episodes and levels
hold from each change of more than `max_silence` to the next, with each gap as it was decided when
its second reading came.

The proofs define an episode a reading at a time, as the code does, so the two could share a mistake.
These are therefore proved as well, and are stated without that definition:
- Wandering never opens or closes an episode, though its time counts toward doing so.
- `find_episodes` misses no lasting breach, reports no shorter one, and splits episodes at every
  lasting recovery, so they're at least `min_recovery` apart. It counts each gap within an episode as
  unobserved, and the excess is no more than the peak could have built up in the rest of the time.
- A monitor's alarm is at least at a lasting breach's level, from the reading that completes the
  breach until a recovery from that level has lasted. It's never on without a lasting breach, or
  critical without a critical one.

A *lasting breach* runs from one breaching reading to another, with no gap and only brief recoveries
between, and takes at least `min_duration`. Time spent wandering in breach counts toward that, and
those recoveries don't.

**The proofs have these limits.**
- A breach is measured to its last breaching reading. One that only reaches `min_duration` in the
  silence or the wandering after that isn't reported, or if it's critical, doesn't raise the level.
- A breach can't last across a gap. So if the readings are always more than `max_silence` apart, a
  level with a `min_duration` is never reached, however bad they are.
- A change of more than `max_silence` turns the alarm off, even a critical one with no recovery. A
  breach that only lasts `min_duration` across such a change isn't reported, and the episodes on
  either side of it may be less than `min_recovery` apart.
- An alarm needn't stand down until a recovered reading shows that the recovery has lasted. So
  wandering can keep it on, and lone critical spikes can keep it critical.
- The compiler refuses to copy a `Monitor` or finish it twice, but doesn't make you finish it.

**Some things are only tested.** They are the words of a refusal, that the calls all name the same
fault if there are several, the conversion by `to_float`, that JSON reads back equal, that episodes
saved by earlier versions open, and the examples above, which a script runs from a new project. The
tests also compare the package with a slow model at every call, and run a year of one-second
readings: plain, with outages, with repeats and with changes of limit. That a monitor takes constant
memory, and constant time for each call, was only measured by hand, up to 150 million readings, and
as many changes and ticks.

**One thing is checked at run time:** `to_float` panics if its unit isn't positive.

## Finding your way in the source
Start with excursions.stet, which has the calls, each with its claims above its code. Its helpers are
in limits.stet, breaches.stet, candidates.stet, excess.stet, gaps.stet and episode_json.stet. No code
runs from the files below, which are best read in this order.

| File | What it holds |
|-|-|
| rules.stet | It defines the basic terms of the claims, about readings, limits and events. |
| stretches.stet | It defines what the episodes of a series are, a reading at a time. |
| harms.stet | It says what must never happen to a user, without using that definition. |
| monitor_state.stet | It says how a monitor's private fields follow that definition. |
| proved.stet | It proves the rules that span several calls, by making those calls. |
| proofs/ | Its lemmas show that the definition rules out the harms. Open them when a proof fails. |

The tests are in excursions.tests, limits.tests and tests/, where helpers.tests has what they share
and model.tests has the slow model. The scripts in test/ use the built package. To check a change,
run `stet prove --thorough` and then `stet test --thorough --scripts`.
