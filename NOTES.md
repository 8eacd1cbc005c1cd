# Notes
The examples are (minute, °C). The warning is above -18 for 10 minutes, and recovers at -20. Critical
is above -10 for 5 minutes, and recovers at -12. A recovery has to last 10 minutes. There's no
longest silence unless one is given.

## Open questions about the spec
- **How far does an episode run if it was saved with no end, before episodes said so?** Its latest
  reading wasn't kept. Here it opens, and runs to its peak, the last time that it's known to have
  reached. So (0, -16) (10, -17), saved then, runs to 0.

## Rules that must always hold
A breach, a recovery and an episode each belong to one limit, and to the readings given under it.
For that, a limit with another longest silence is still the same limit.
1. Episodes never overlap: none starts before the time that the one ahead of it runs to, even across
   a change of limit.
2. Each episode is opened once and closed exactly once, at the latest by `finish`.
3. An episode is dated from its first breaching reading, and not from when it was confirmed.
4. Wandering between the trigger level and the recovery level never opens or closes an episode.
5. A breach that lasts long enough with no gap in it is never missed, and a shorter one is never
   reported.
6. A brief recovery never splits an episode, and a lasting one always does.
7. An episode's peak, worst level and excess are those of its own readings, with none left out.
8. A live alarm is at the level that the readings warrant, and the events report each change once.
9. No change of limit or repeated reading hides an outage. Every gap is reported exactly once, and a
   reported silence is resumed or withdrawn by the very next accepted reading with a later time.
10. Time that nobody observed never adds excess or confirms a breach.
11. Telling a monitor the time, however often and whatever the time, never changes its episodes, its
    level or its gaps.
12. No reading's value is judged by a limit that was given after it.
13. A refused limit changes nothing.
14. A change of only the longest silence never itself closes an episode, lowers an alarm or restarts
    a breach's count. Whether there was a gap between earlier readings is never decided again.

## Other rules that a user would notice
- Only a breaching reading confirms a breach, since one noisy reading mustn't be an episode. So
  (0, 30) (600, -21) is no episode. Given a longest silence, a long one is reported as a gap.
- Wandering continues what came before it, a breach or a recovery, and its time counts toward that.
  So (0, -17) (1, -19.9) (600, -17) is a ten-hour episode, and (11, -20) (12, -18) (21, -17) splits
  one in two. An episode that has recovered stays open for as long as the value wanders.
- Breaches are joined before they're confirmed. The recoveries between them don't count toward the
  minimum duration.
- A critical spike that ends a recovery from the critical level alone keeps the alarm critical, and
  the wait starts again. If a recovery from the warning level has lasted too, the episode closes.
- Finishing a monitor is up to the caller. One that's dropped, replaced or lost in a restart never
  closes its open episode.
- Keeping out readings from the far future is up to the caller. One is accepted, and every true
  reading after it is refused.
- Readings may share a time, and count in the order given. So an episode can have no length.
- A critical spike that's shorter than its `min_duration` can be the peak of an episode whose worst
  level is only a warning.
- An episode that opens as critical gives `:opened` and then `:escalated`. One that closes while it's
  critical gives no `:eased`.
- A breaching reading can close an episode, if the recovery before it had lasted. It begins the next.
- An episode that's still open has an end while it's in a recovery that may yet be brief. `finish`
  keeps that end.
- A gap lies between consecutive accepted readings that are more than the longest silence apart. A
  longest silence of zero or less is refused, and without one there are no gaps.
- A gap forgets a breach that hasn't opened an episode, and has an unconfirmed critical breach timed
  afresh. An open episode keeps its level, and a recovery goes on being timed.
- After a gap, only a critical reading starts the critical count, since the value may have recovered
  unseen. With a longest silence of 30, (0, -16) (15, -16) (20, -8) (100, -11) (105, -8) is still a
  warning, and escalates at (110, -8).
- An episode's unobserved time is that of the gaps between its start and its end, or its latest
  reading while it has no end. So a gap in a recovery only counts once that turns out to be brief.
- A monitor doesn't remember the times that it's told. After a stored reading with a later time it
  isn't silent, however old that reading is, until it's told the time again.
- Finishing a silent monitor reports no gap, and adds no unobserved time, since a gap takes two
  readings.
- A change to anything but the longest silence closes an open episode and starts afresh, since a
  peak, a level and an excess mean nothing across two limits. The alarm is then off until a breach
  of the new limit has lasted, even if the room is still warm.
- Such a change forgets a breach that hasn't opened an episode. The latest reading starts no breach
  under the new limit, and the time from it to the next adds no excess under either.
- Giving a monitor the limit that it already has does nothing, so a caller may reload its settings
  on a timer. That doesn't end a longer silence's wait.
- After an episode that a change closes, the next may start sooner than `min_recovery`.
- A monitor keeps its latest reading through a change. An earlier one is still refused, and a
  silence or a gap is timed from it, by the shortest longest silence of any limit since its time.
- A gap that only an earlier limit sees is a gap for the new limit's episodes too. So it forgets a
  breach that a repeated reading began, even if the new limit has no longest silence.
