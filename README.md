# excursions
Turns noisy readings into the episodes that they spent outside a limit. A freezer that hovers around
-18 °C gets one episode and not a hundred, with its start, end, peak, worst level and total excess.
It can also report the gaps where a sensor went quiet, and not guess across them.

Add it to a Stet project with `stet add PATH/TO/excursions local/excursions`. It uses no ports, not
even the clock.

```stet
import local/excursions { Level, Limit, Reading, Value, find_episodes }

const freezer = Limit {
  side: :above,
  warning: Level { trigger: -18, recovery: -20, min_duration: 15m },
  critical: Level { trigger: -10, recovery: -12, min_duration: 5m },  // This is optional.
  min_recovery: 10m,  // Breaches with less than this between them are joined.
  max_silence: 30m,  // Readings further apart than this have a gap between them. It's optional.
}

fn main() {
  values: List<Value> = [-21, -17, -18.5, -16, -15, -20.5, -17, -21, -21, -21]
  var readings = List<Reading>()
  for i, value in values { readings.push(Reading { at: Moment.epoch() + i * 5m, value }) }

  for episode in find_episodes(freezer, readings) {
    end = episode.end.map(at => "{at}") else "now"
    Console.print("{episode.worst} from {episode.start} to {end}")
    Console.print("peak {episode.peak.value}, {episode.excess.to_float(1m)} degree-minutes")
  }
}
```
```text
warning from 1970-01-01T00:05:00.000Z to 1970-01-01T00:35:00.000Z
peak -15.000000, 35 degree-minutes
```

For live readings use a `Monitor`, as [demo/main.stet](demo/main.stet) does. It takes constant time
and memory. For a range with two sides, such as 2 to 8 °C, use one limit `:above` and one `:below`.

| Call | What it does |
|-|-|
| `find_episodes(limit, readings)` | Returns a whole series' episodes, in order. |
| `find_gaps(limit, readings)` | Returns a whole series' gaps, in order. |
| `Monitor.new(limit)` | Starts a series. |
| `monitor.add(reading)` | Returns what changed: first `:silent`, `:resumed` or `:withdrawn`, and then `:opened`, `:escalated`, `:eased` or `:closed`, each with its episode. |
| `monitor.tick(now)` | Tells it the time, and returns `:silent` if that shows a new silence. |
| `monitor.silent_since()` | Returns the reading that it has been silent since, or none if it isn't silent. |
| `monitor.current()` | Returns the open episode so far, if there is one. |
| `monitor.severity()` | Returns the level that it's at now. |
| `monitor.finish()` | Ends the series, and closes and returns the episode that's still open, if any. |

A limit fails with `BadLimit` if its levels aren't nested, a duration is negative, or `max_silence`
is zero or less. A reading that goes back in time fails with `OutOfOrder`, and changes nothing, so
catch that and carry on. Call `finish` before you drop or replace a monitor, or its open episode is
never closed.

A `Value` is an exact decimal with six places, up to about ±9 trillion. Make one with
`Value.read(text)` or `Value.from_float(x, :half_even)`, which return none for what doesn't fit, such
as NaN. `from_float` rounds to six places, but `read` returns none if it would have to round.

## How readings become episodes
- A reading is *breaching* if it's beyond the trigger, *recovered* if it's at the recovery level or
  better, and otherwise *wandering*. Wandering continues the breach or recovery that came before it.
- An episode **opens** at a breaching reading, once the time in breach has reached `min_duration`.
  Brief recoveries pause that count. The **start** is the first breaching reading's time.
- It **closes** at the first breaching or recovered reading that shows a recovery to have lasted
  `min_recovery`. The **end** is when that recovery began. It's none if the readings stop in breach.
- The critical level is timed in the same way, by its own trigger, recovery and `min_duration`. Once
  it's confirmed, the **worst** level is critical, and the episode opens if it hadn't yet. It has
  **escalated**, and **eases** at a reading that's back at the critical recovery level, once that
  recovery has lasted `min_recovery`.
- The **peak** is the reading furthest beyond the limit, or the first of several. The **excess** is
  the distance beyond the warning trigger multiplied by time, with each reading held until the next.

Only readings move an episode on. If your sensor reports only changes, repeat its last value on a timer.
If its clock can jump ahead, check each time first, since every earlier one is refused after that.

## Gaps
There's a **gap** between two consecutive accepted readings that are more than `max_silence` apart.
It covers all the time between them, and gives them as `before` and `after`. Without a `max_silence`
there are no gaps, and a reading holds until the next, however long that takes.
- A gap adds no excess, and counts toward neither level's `min_duration`.
- A breach that hasn't opened an episode when a gap begins is forgotten. In an open episode, a
  critical breach that isn't confirmed yet is timed afresh, from the next critical reading.
- An open episode stays open through a gap, at the level it had. A recovery that began before the
  gap goes on being timed.
- An episode's `unobserved` is the total length of the gaps between its start and its end, or its
  latest reading while it has no end. Read it beside the excess, which leaves that time out.

A monitor has no clock, so call `tick` on a timer to hear of a dead sensor. No time is refused.

| Event | When |
|-|-|
| `:silent(reading)` | The time is more than `max_silence` after this reading, the latest. It comes once, from `tick`, or else from the `add` that ends the gap. |
| `:resumed(gap)` | The next accepted reading has come, and there was a gap. |
| `:withdrawn` | It shows that there was none. That happens when a logger sends stored readings late, since one is accepted even if it's dated before a time that the monitor was told. |

**A sensor that has never reported isn't noticed.** A silence is timed from the latest reading, so
check for yourself that the first one arrives.

## What's proved
For every limit and series:
- Episodes never overlap, and are at least `min_recovery` apart.
- If you call `finish`, each episode is opened once and closed exactly once (proved.stet).
- A wandering reading never opens or closes an episode, though its time counts toward doing so.
- The episodes are exactly those that the rules above define (stretches.stet), each with the right
  start, end, peak, worst level, excess and unobserved time. That holds for `find_episodes` and for
  a `Monitor`.
- `severity()` is the level that those rules define, and the events report each change of it once.
  Only a critical reading escalates, and only one that's back at the critical recovery level eases.
- `find_gaps` lists every gap and nothing else, and a monitor reports just those as resumed, once
  each and in order (proved.stet).
- A silence is reported just when the table above says. The very next accepted reading resumes or
  withdraws it, ahead of its other events, and a refused reading changes nothing.
- Telling a monitor the time never changes its episodes, its level or its gaps (proved.stet).
- Only bad limits and readings that go back in time are refused, and the refusal names a real fault.
- No sum overflows.

That definition goes a reading at a time, as the code does, so the two could share a mistake. These
are stated without it (harms.stet and rules.stet). A *lasting breach* runs from one breaching
reading to another, with no gap and only brief recoveries between, and is in breach for
`min_duration` in all.
- `find_episodes` misses no lasting breach, wherever it is. Each lies within one episode, whose
  worst level is critical if the breach was. If every reading has been breaching for the last
  `min_duration`, with no gap, that episode has no end.
- Each episode holds a lasting breach of its worst level, so a shorter one is never reported, and
  a gap never confirms one.
- Each episode from `find_episodes` counts every gap within it as unobserved, and no other time. Its
  excess is no more than its peak could have built up in the rest of its time.
- No episode reaches into a recovery that has lasted `min_recovery`.
- `severity()` is at least a lasting breach's level, from the reading that completes the breach
  until a recovery from that level has lasted. It's never at a level without a lasting breach, and
  it has left a level once a recovered reading shows that a recovery from it has lasted.

**Where the proofs stop.** NOTES.md has the rules behind these.
- A breach is measured to its last breaching reading. One that only reaches `min_duration` in the
  silence or the wandering after that isn't reported, or if it's critical, doesn't raise the level.
- An alarm needn't stand down until a recovered reading shows that the recovery has lasted. So
  wandering can keep it on, and lone critical spikes can keep it critical.
- The compiler refuses to copy a `Monitor` or finish it twice, but doesn't make you finish it.

**Only tested:** the words of a refusal, that `find_gaps` and `find_episodes` name the same fault if
there are several, the conversion by `to_float`, and the example above, which a script runs from a
new project. The tests also compare the package with a slow model at every reading, and run a year
of one-second readings, with and without outages. That a monitor takes constant memory, and constant
time for each call, was only measured by hand, up to 150 million readings and 300 million ticks.

**Checked at run time:** `to_float` panics if its unit isn't positive.
