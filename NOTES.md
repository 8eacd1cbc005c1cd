# Notes
There are no open questions about the spec.

## Rules that must always hold
A breach, a recovery and an episode each belong to one limit, and to the readings given under it.
For that, a limit with another longest silence is still the same limit.
1. Episodes never overlap: none starts before the time that the one ahead of it runs to, even across
   a change of limit.
2. Each episode is opened once and closed exactly once, at the latest by `finish`.
3. An episode is dated from its first breaching reading, and not from when it was confirmed. Its
   peak, worst level and excess are those of its own readings, with none left out.
4. Wandering between the trigger level and the recovery level never opens or closes an episode.
5. A breach that lasts long enough with no gap in it is never missed, and a shorter one is never
   reported. Time that nobody observed never confirms a breach or adds excess.
6. A brief recovery never splits an episode, and a lasting one always does.
7. A live alarm is at the level that the readings warrant, and the events report each change once.
8. No change of limit or repeated reading hides an outage. Every gap is reported exactly once, and a
   reported silence is resumed or withdrawn by the very next accepted reading with a later time.
9. Telling a monitor the time, however often and whatever the time, never changes its episodes, its
   level or its gaps.
10. The past is never judged again. No reading's value is judged by a limit that was given after it,
    and whether there was a gap between two readings is decided once.
11. A refused limit changes nothing. A change of only the longest silence never itself closes an
    episode, lowers an alarm or restarts a breach's count.

## Other rules that a user would notice
SPEC.md and README.md give the rest.
- Readings that share a time count in the order given, and the last of them is the one that's held.
  An episode can have no length.
- A breaching reading that closes an episode begins the next breach.
- An episode that's still open has an end while it's in a recovery that may yet be brief. `finish`
  keeps that end.
- An episode that opens as critical gives `:opened` and then `:escalated`. One that closes while it's
  critical gives no `:eased`.
- A critical spike that's shorter than its `min_duration` can be the peak of an episode whose worst
  level is only a warning.
- A critical spike that ends a recovery from the critical level alone keeps the alarm critical, and
  the wait starts again. If a recovery from the warning level has lasted too, the episode closes.
- A monitor doesn't remember the times that it's told. After a stored reading with a later time it
  isn't silent, however old that reading is, until it's told the time again.
- Finishing a silent monitor reports no gap, and adds no unobserved time, since a gap takes two
  readings.
- When more than the longest silence is changed, the time from the latest reading to the next adds
  no excess under either limit.
- A gap that only an earlier limit sees is a gap for the new limit's episodes too. So it forgets a
  breach that a repeated reading began, even if the new limit has no longest silence.
