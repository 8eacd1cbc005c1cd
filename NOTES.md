# Notes

## Open questions about the spec
The examples are (minute, °C). The warning is above -18 for 10 minutes, and recovers at -20. Critical
is above -10 for 5 minutes, and recovers at -12. A recovery has to last 10 minutes.

- **Should the silence after a breaching reading be able to confirm the breach?** Here the earlier
  value holds, however long the silence, but only a breaching reading confirms. So (0, -17) (9, -17)
  (20, -21) is no episode, and nor is (0, 30) (600, -21), unless a spike follows within 10 minutes.
  And (0, 30) (600, -17) is only a warning, though its excess counts ten hours at 30 °C. If any next
  reading could confirm, none of those would be missed or understated. But one noisy reading would
  then be an episode whenever the next is `min_duration` away.
- **Does wandering count toward a minimum duration?** Here it continues whatever came before it, a
  breach or a recovery, and its time counts toward that. So (0, -17) (1, -19.9) (600, -17) is a
  ten-hour episode, and (11, -20) (12, -18) (21, -17) splits one in two. But a wandering reading
  never opens or closes an episode, so one that has recovered stays open for as long as the value
  wanders. If wandering paused both counts, a hovering freezer would be reported later.
- **What should a critical spike do when it ends a lasting recovery?** If the recovery was only from
  the critical level, the alarm stays critical and the wait starts again, so lone spikes can keep it
  there. If it was from the warning level too, the episode closes, and there's no alarm until the
  new breach has lasted. Easing in the first case would be consistent, but on a critical reading.
- **Must a caller finish each monitor?** Here it's up to them. One that's dropped, replaced to change
  its limit, or lost in a restart never closes its open episode, and a monitor can't be saved.
  `must finish` would have the compiler refuse the first two. Callers would then have to catch every
  failure while they hold a monitor, and couldn't use `Map.get_or_insert_by` for one.
- **Should a reading from the far future be refused?** Here it's accepted, since the package has no
  clock. It can confirm a breach or end a recovery, and every true reading after it fails with
  `OutOfOrder` until the caller starts a new monitor. A longest allowed gap would stop that, but
  would also refuse the first reading after a real outage.
- **Are breaches joined before or after they're confirmed?** Before, or a freezer that dips back for
  a moment every few minutes would never be reported. The recoveries between them don't count toward
  the minimum duration, so two far-apart spikes don't make a long breach.

## Rules that must always hold
1. Episodes for one limit never overlap.
2. Each episode is opened once and closed exactly once, at the latest by `finish`.
3. An episode is dated from its first breaching reading, and not from when it was confirmed.
4. Wandering between the trigger level and the recovery level never opens or closes an episode.
5. A breach that lasts long enough is never missed, and a shorter one is never reported.
6. A brief recovery never splits an episode, and a lasting one always does.
7. An episode's peak, worst level and excess are those of its own readings, with none left out.
8. A live alarm is at the level that the readings warrant, and the events report each change once.

## Other rules that a user would notice
- Readings may share a time, and count in the order given. So an episode can have no length.
- A critical spike that's shorter than its `min_duration` can be the peak of an episode whose worst
  level is only a warning.
- An episode that opens as critical gives `:opened` and then `:escalated`. One that closes while it's
  critical gives no `:eased`.
- A breaching reading can close an episode, if the recovery before it had lasted. It begins the next.
- An episode that's still open has an end while it's in a recovery that may yet be brief. `finish`
  keeps that end.
