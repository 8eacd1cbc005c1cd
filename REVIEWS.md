# Reviews

## 2027-01-07, after `change_limit` (9edae3f)
**No bug found.**

### What was tried
All of it ran from new projects that had added the package, and none of it is committed.
- The ticket's seven cases, which all give its answers.
- 40,000 random runs of readings, ticks and changes of limit, about 900,000 calls, against a model
  written for this review. Every event, episode, level, silence and refusal matched, as did
  `find_episodes` and `find_gaps`. The runs had both sides, equal levels, zero durations, tied values
  and times, times a millisecond off a limit, late readings, and bad and repeated limits.
- The widest values held for the longest time, an empty series, odd text for `Value.read`, NaN and
  infinity for `Value.from_float`, and a monitor kept in a map.
- 3 and 30 million readings and ticks: in one episode, in many, all at one time, and with changes of
  limit. Time was linear (under a second) and memory flat. A user's test and release both pass.

### For the owner to decide
README.md or NOTES.md gives each of these as a rule, so none is a bug, but each could hurt a user.
Each was run. Readings are (minute, °C), under the ticket's freezer limit until it's changed.

Changing a limit:
1. **A change turns off a critical alarm while the room is still warm.** After (0, -5) (5, -5), a
   change to ice cream reports `:closed`. With -5 every five minutes, nothing opens until 20. If the
   sensor had died at 5 and been reported silent, the alarm stays off and nothing more is reported
   until it's back. Should an open episode outlast a change?
2. **A change that leaves the levels alone hides a breach.** (0, -16) (14, -16), a longest silence of
   45 in place of 30, and (15, -16) (29, -16) (30, -21) report nothing. That's 29 minutes above a
   limit that allowed 15 throughout. Should a breach carry on if its level is the same?
3. **A change can erase a real outage.** Give (0, -22), and tell it that it's 31: silent. After a
   change to chiller, (600, 4) reports `:withdrawn` and no gap, as if the readings had only been late.
   If it's never told the time, it reports nothing at all. The ticket does ask for the new longest
   silence, but should a silence that had already passed the old one still be a gap?

Under one limit:

4. **A sensor that's a little too slow never raises an alarm.** (0, 0) (31, 0) (62, 0) (93, 0) is a
   thawed freezer, and gives three gaps and no episode.
5. **One reading from the far future blinds a monitor.** After (0, -22) (5000000, -22), both (5, 0)
   and (20, 0) are refused, and at 600 it isn't silent. Only a new monitor helps.
6. **A breach is measured to its last breaching reading.** (0, 30) (30, -21) (40, -21) is no episode.
   Nor is (0, -5) (4, -5) followed by ten hours at -19, which never reaches the recovery level.
7. **Wandering counts as time in breach.** (0, -17.9) (1, -19.9) (30, -17.9) opens an episode, with an
   excess of 0.1 degree-minutes.
8. **An alarm can stay on after a recovery.** (0, -16) (15, -16) (20, -21), and then -19 at 45, 70 and
   95, is still a warning. (0, -8) (5, -8) (6, -15) (30, -8) (31, -15) (55, -8) never eases.
9. **A silence at either end of a series isn't a gap.** A monitor with no reading reports nothing at
   600. After (0, -16) (15, -16) it does report silent, but `finish` then gives nothing unobserved.

## 2027-01-07, a second look at the same code (fb08e24)
**No bug found.** This review looked where the one above didn't.

### What was tried
All of it ran from new projects that had added the package, and none of it is committed.
- One caller, built four ways: optimized, for development, as JavaScript and as WebAssembly. They
  agreed on 20,000 random runs of readings, ticks and changes, over the whole range of values and
  times. `to_float` matched exact arithmetic to 15 digits.
- 40,000 short series, each run again with one thing changed, which needs no model. The episodes
  matched on the other side, in Fahrenheit, shifted across 1970, and with each reading sent twice.
  No alarm was lowered by a shorter `min_duration`, a longer `min_recovery`, dropping `max_silence`
  or adding a critical level. A worse reading or a tighter trigger can lower one (see 11).
- Three tasks that add, tick and reload the limit of one shared monitor, which closed just the
  episodes of `find_episodes`. A million monitors at once, and 1.25 million episodes from one series,
  took a second together.
- Five ways to copy a monitor, and setting one of its fields, all of which the compiler refuses.
- Saving episodes and limits as bytes, which read back equal, and as JSON (see 16).
- A batch of readings sent again, a sensor's clock that lags or stops, README.md's advice to
  callers, and the demo.

### For the owner to decide
None of these breaks a stated rule, and the gaps ticket settled the rules behind 10, 11 and 15. But
each could hurt a user, and each was run. The limits and units are as above, and the numbers go on
from there.

10. **A minute at the recovery level can hide a freezer that's warm most of the time.** Repeat
    (0, -11) (14, -11) (15, -20) (16, -18) every 25 minutes for a day, and nothing is reported,
    since the nine minutes of wandering count as recovery. With -19.9 in place of -20, it's one
    episode of 6,090 degree-minutes. Should a recovery last only by time at the recovery level?
11. **An outage counts as a recovery, so a thawed freezer's reading turns the alarm off.** After
    (0, -5) (5, -5) (10, -20), the alarm is critical. (600, 5) reports the gap and closes the
    episode, with its end at 10 and nothing unobserved. The alarm is off until the breach has lasted
    again. A better reading, (600, -19), leaves a warning on. Should a recovery that nobody saw
    close an episode, when the next reading is a breach?
12. **README.md's advice hides a dead sensor.** For a sensor that reports only changes, it says to
    repeat the last value on a timer. If that sensor dies at (0, -22), ten hours of repeats and
    ticks report nothing, in spite of `max_silence`. Should the advice say to repeat a value only
    while the sensor is known to be alive?
13. **A sensor whose clock has stopped raises no alarm, and keeps getting an all-clear.** After
    (0, -22), tell it that it's 31, 32, 33 and 34, and give (0, -5) after each. Every tick reports
    silent, every reading reports `:withdrawn`, and no episode opens. A clock that's 36 minutes slow
    also gives that pair for every reading. Should a reading that's no later than the latest
    withdraw a silence?
14. **An episode that a change closed looks as if it's still going on.** (0, -16) (15, -16), a change
    to ice cream and back, and (20, -16) (35, -16) give two freezer episodes, from 0 and from 20.
    Neither has an end, and nothing in the first says that it stopped at 15. The demo and README.md's
    first example print a missing end as "now", so in such a report the two would overlap. Should a
    closed episode say how far it ran?
15. **Brief blips add up to one very long episode.** Give -17 every ten minutes, and -21 ten seconds
    after each. At 910 an episode opens from 0, though the freezer was at -21 for 98% of that time.
    Only its small excess shows that. Should an episode also give its time in breach?
16. **Episodes can no longer be written as JSON.** A caller's `data S is Json { e: List<Episode> }`
    worked before the gaps ticket (b4815db). Now it doesn't compile, even with no `max_silence`,
    because JSON has no form for `unobserved`, a `Duration`. A `Limit` is refused for the same
    reason, so a caller needs its own records for both. Should the package offer JSON?
17. **A 32-bit float at the trigger can count as a breach.** An `F32` of 100.3 is 100.300003 by
    `Value.from_float(F64(x), :half_even)`, and opens an episode above 100.3 with no `min_duration`.
    Should README.md say to round to the sensor's own places first?
