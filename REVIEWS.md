# Reviews

## 2027-01-07, after `change_limit` (9edae3f)
**No bug found.**

### What was tried
All of it ran from new projects that had added the package, and none of it is committed.
- The ticket's seven cases, which all give its answers.
- 40,000 random runs of readings, ticks and changes of limit, about 900,000 calls, against a model
  written for this review. Every event, episode, level, silence and refusal matched, as did
  `find_episodes` and `find_gaps`. The runs had both sides, equal levels, zero durations, tied values
  and times, times a millisecond off a limit, late readings, and bad and repeated limits.
- The widest values held for the longest time, an empty series, odd text for `Value.read`, NaN and
  infinity for `Value.from_float`, and a monitor kept in a map.
- 3 and 30 million readings and ticks: in one episode, in many, all at one time, and with changes of
  limit. Time was linear (under a second) and memory flat. A user's test and release both pass.

### For the owner to decide
README.md or NOTES.md gives each of these as a rule, so none is a bug, but each could hurt a user.
Each was run. Readings are (minute, °C), under the ticket's freezer limit until it's changed.

Changing a limit:
1. **A change turns off a critical alarm while the room is still warm.** After (0, -5) (5, -5), a
   change to ice cream reports `:closed`. With -5 every five minutes, nothing opens until 20. If the
   sensor had died at 5 and been reported silent, the alarm stays off and nothing more is reported
   until it's back. Should an open episode outlast a change?
2. **A change that leaves the levels alone hides a breach.** (0, -16) (14, -16), a longest silence of
   45 in place of 30, and (15, -16) (29, -16) (30, -21) report nothing. That's 29 minutes above a
   limit that allowed 15 throughout. Should a breach carry on if its level is the same?
3. **A change can erase a real outage.** Give (0, -22), and tell it that it's 31: silent. After a
   change to chiller, (600, 4) reports `:withdrawn` and no gap, as if the readings had only been late.
   If it's never told the time, it reports nothing at all. The ticket does ask for the new longest
   silence, but should a silence that had already passed the old one still be a gap?

Under one limit:

4. **A sensor that's a little too slow never raises an alarm.** (0, 0) (31, 0) (62, 0) (93, 0) is a
   thawed freezer, and gives three gaps and no episode.
5. **One reading from the far future blinds a monitor.** After (0, -22) (5000000, -22), both (5, 0)
   and (20, 0) are refused, and at 600 it isn't silent. Only a new monitor helps.
6. **A breach is measured to its last breaching reading.** (0, 30) (30, -21) (40, -21) is no episode.
   Nor is (0, -5) (4, -5) followed by ten hours at -19, which never reaches the recovery level.
7. **Wandering counts as time in breach.** (0, -17.9) (1, -19.9) (30, -17.9) opens an episode, with an
   excess of 0.1 degree-minutes.
8. **An alarm can stay on after a recovery.** (0, -16) (15, -16) (20, -21), and then -19 at 45, 70 and
   95, is still a warning. (0, -8) (5, -8) (6, -15) (30, -8) (31, -15) (55, -8) never eases.
9. **A silence at either end of a series isn't a gap.** A monitor with no reading reports nothing at
   600. After (0, -16) (15, -16) it does report silent, but `finish` then gives nothing unobserved.
