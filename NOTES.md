# Notes

## Open questions about the spec
- **Does wandering count toward a minimum duration?** Here it continues whatever came before it, a
  breach or a recovery, and its time counts toward that. But a wandering reading never opens or
  closes an episode: that waits for the next reading that's breaching or recovered.
- **Are breaches joined before or after they're confirmed?** Before, or a freezer that dips back for
  a moment every few minutes would never be reported. The recoveries between them don't count toward
  the minimum duration, so two far-apart spikes don't make a long breach.
- **What happened between two readings?** The earlier value is taken to hold, however long the
  silence. But only a breaching reading confirms a breach, so one spike before an outage isn't an
  episode. Nor are breaching readings at minutes 0 and 9 and a recovered one at 20, if the minimum
  is 10. A sensor that reports only changes needs its last value repeated.

## Rules that must always hold
1. Episodes for one limit never overlap.
2. Each episode is opened once and closed exactly once.
3. An episode is dated from its first breaching reading, and not from when it was confirmed.
4. Wandering between the trigger level and the recovery level never opens or closes an episode.
5. A breach that lasts long enough is never missed, and a shorter one is never reported.
6. A brief recovery never splits an episode, and a lasting one always does.
7. An episode's peak, worst level and excess are those of its own readings, with none left out.
8. A live alarm is at the level that the readings warrant, and the events report each change once.

## Other rules that a user would notice
- Readings may share a time, and count in the order given. So an episode can have no length.
- A critical spike that's shorter than its `min_duration` can be the peak of an episode whose worst
  level is only a warning.
- An episode that opens as critical gives `:opened` and then `:escalated`. One that closes while it's
  critical gives no `:eased`.
- A breaching reading can close an episode, if the recovery before it had lasted. It begins the next.
- An episode that's still open has an end while it's in a recovery that may yet be brief. `finish`
  keeps that end.
