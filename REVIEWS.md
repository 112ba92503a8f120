# Reviews
Both bugs below have since been fixed. Of the first review's questions, items 1 and 6 now draw warnings, and item 2 is settled: a machine with `rides out` waits for its dependents, and doesn't ask them to stop. The second review's item 2 stays, and is among README.md's limits. The other questions are still open.

## 2027-01-08, at ca5de19
One bug was found.

**What was tried**
- 600,000 random scenarios of 2 to 6 machines, with close cuts, new estimates, starts, recharging, `rides out`, losses and delays. A separate script checked each timeline for an early stop under a dependent, a stop for an old outage, `rides out` acting too soon, a start above a machine that's down, a wrong list of harmed machines or exit code, and a machine that never comes back. Three runs hit the bug. Starts above a machine that's down came only after a new cut (item 4 below).
- The given cases and README.md's examples, which all match, and the gaps that README.md and NOTES.md name.
- Misplaced and oversized `rides out`, keywords and Japanese as names, a byte-order mark, CR LF, a file cut short, a link, a pipe, a full disk and the program's own output. Each was read or refused properly.
- A thousand machines as a star and as a chain, fifty that each need all before them, and 10,000 cuts. None took over 2 s.

### Bug: a machine never restarts after one lost message
```
machine nas stops in 1m
machine db stops in 10s starts in 5m needs nas
machine web stops in 5s needs db
reader nas
cut at 0s battery 10m
restore at 20m
cut at 21m battery 2m
restore at 23m
lose from nas to db at 23m1s until 23m2s
```
**The right answer:** web restarts within seconds of 0:25:01. The power is back for good at 0:23:00, no message is lost after 0:23:01, nas is running from 0:23:01, and db from 0:25:01. Rule 5 in NOTES.md says that everything comes back once power and timely messages do, and its last line has machines left waiting by an endless fault, which this isn't. The unclean stop of db is right.

**What it did:** web never restarts, and the report ends with this.
```
Still waiting to restart: web
Stopped uncleanly: db
```
Without the `lose` line, or with `restore at 22m59s`, web restarts at 0:25:02. Here and in the three random runs, the reader's stop ends in the second that the power returns. One of those runs had no `starts in` or `rides out`.

### For the owner to decide
README.md or NOTES.md names each of these gaps, so they aren't counted as bugs. Each was run, and could hurt a user. A `;` stands for a new line.

1. **`rides out` on a relay can cost the NAS its power.** Take `machine pi stops in 10s; machine nas stops in 1m; machine media stops in 30s rides out 2m needs pi nas; reader pi; cut at 0s battery 20m`.
   - As it stands, nas stops at 0:02:57, with 17 minutes of battery left, though it has no `rides out`.
   - Add `restore at 2m10s; cut at 2m30s battery 20m`. Nothing is lost, but nas never hears of that cut, and loses power at 0:22:30. A cut one second either side is clean.
   - Or use `rides out 0s`, and add `lose to nas until 35s`. nas loses power at 0:20:00, in a single cut. README.md's limits don't give this form.
   - Without `rides out`, both of those runs are clean. Should a relay stay on, or the scenario draw a warning?
2. **`rides out` does nothing until every dependent has confirmed.** Take `machine switch stops in 10s; machine nas stops in 1m rides out 2m needs switch; machine media stops in 30s rides out 2m needs nas; reader switch; cut at 1m battery 20m`.
   - If media has no `rides out`, nas runs until 0:19:17, and nothing says why. This is the open question in NOTES.md.
   - Add `lose from media at 3m30s until 3m31s`. That one lost confirmation keeps nas on until 0:19:48. With `estimate at 5m battery 5m; lose to nas at 4m` as well, it loses power at 0:10:00.
   - Or add `restore at 3m10s; cut at 3m30s battery 20m`. Nothing is lost, but media's confirmation is for the first cut, so nas runs until 0:22:18.
3. **A machine that starts just as the reader goes off misses a whole cut.** `machine nas stops in 10s; machine web stops in 15s needs nas; machine pi stops in 30s needs nas; reader pi; cut at 0s battery 6m; restore at 5m14s; cut at 5m15s battery 1h`. Nothing is lost, and nas knows of the cut for an hour, but web ignores its word as old, and loses power.
4. **A machine can start during a new cut, above one that's already stopping.** `machine nas stops in 1m; machine web stops in 15s needs nas; reader nas; cut at 0s battery 10m; restore at 20m; cut at 20m5s battery 1m; delay 20s to web at 20m`. web starts at 0:20:21, 16 s into the stop of nas.
5. **Only a start waits for charge.** `machine nas stops in 1m; machine web stops in 15s needs nas; reader nas; battery 5m recharges in 10h; cut at 0s; restore at 3m12s; cut at 4m; lose to web at 4m until 4m35s`. Both run on after the first cut with just the margin to spare, so 35 s of loss in the second harms web.
6. **Two unsafe setups are accepted with no warning.** A machine that needs more than a full battery starts anyway, and here loses power while starting: `machine nas stops in 1m starts in 10m; reader nas; battery 5m recharges in 10m; cut at 0s; restore at 10m; cut at 21m`. And without a `battery` line, a machine with no link to the reader never hears of a cut, and loses power even with `rides out 0s`.

## 2027-01-08, at 34f5d1e
One new bug was found, in the report. The bug above is still there.

**What was tried,** where the last review didn't look
- 100,000 random scenarios of 2 to 28 machines, with long chains, several roots and the reader anywhere. Most power changes and faults were aimed within seconds of a start, a stop or the battery's end. A separate script checked each deadline, each stop's length, the charge at each start, the rows of both orders, each outage's unclean stops, the verdict, the exit code, and that all come back and drop their deadlines. 1,308 runs hit the bug, and none failed another of those checks.
- Most of those once more: with the lines shuffled, or moved months later, or without `--timeline`, or with `--messages`. No start, stop or verdict changed.
- 142 of the runs harmed a machine with no faults and ample battery. In the 105 that were checked, a machine went off within 10 s of a later cut, as in README.md's first limit.
- A cut every day for a year (0.2 s, or 13 s with 8,760 `lose` lines), 7,200 estimates in one cut (1 s), twenty machines with a dead link for a year (18 s), and twenty with an endless `delay 100h` (3 s and 720 MB).
- Malformed times, shares and seeds, a scenario given twice, a machine that needs itself, an empty file, a folder and bad arguments. Each was refused properly.

### Bug: an outage says "Unclean stops: none" when it had one
```
machine nas stops in 1m
machine web stops in 15s needs nas
reader nas
battery 10m recharges in 1h40m
cut at 0s
restore at 9m30s
cut at 15m
restore at 1h
lose to web until 9m30s
```
**The right answer:** outage 2 lists web as unclean. It stops from 0:15:01 to 0:15:16 without nas, which isn't running from 0:09:00 to 1:15:00. NOTES.md calls a stop unclean "while something that it needs, even indirectly, isn't running", and its rule 6 says that every one is reported.

**What it did:** outage 1 says that web lost nas at 0:09:00, but the outage in which web really stops looks clean, in the timeline too.
```
Outage 2: cut at 0:15:00, charge 0:01:03, battery empty at 0:16:03, power back at 1:00:00
  Shutdown order:
    web  0:15:01 to 0:15:16  deadline 0:15:01  nothing depends on it
  Restart order:
    nas  1:15:00  charge 0:01:30
    web  1:17:51  charge 0:01:47
  Unclean stops: none
```
An owner might be content to hear of that loss just once. But a new loss, of another dependency in another outage, is left out as well.
```
machine switch stops in 10s
machine nas stops in 1m starts in 5m needs switch
machine db stops in 20s needs switch
machine web stops in 15s needs nas db
reader switch
cut at 0s battery 10m
restore at 9m
cut at 11m battery 2m
restore at 12m40s
lose to web
```
**The right answer:** outage 2 says that web lost db at 0:12:28. db ran through the first cut, and begins to stop then with web still running. README.md says that "exactly the unclean stops are reported, with what was lost".

**What it did:** outage 2 says `Unclean stops: none`. Neither the report nor the timeline ever says that web lost db, only that it lost nas at 0:08:48. Without `starts in 5m`, outage 2 does list web.

In both cases the last line and the exit code are right, since the first outage harmed web too.

### For the owner to decide
README.md or NOTES.md gives the rule behind each of these, so they aren't counted as bugs. Each was run, and could hurt a user. A `;` stands for a new line.

1. **"The storage is saved first" holds only if the storage needs nothing.** `machine switch stops in 10s; machine nas stops in 1m needs switch; reader nas; cut at 0s battery 65s`. nas is off 5 s before the battery runs out, but the switch begins to stop under it at 0:00:55. So the switch is clean and the NAS isn't. README.md's own examples have this shape.
2. **A machine that has just started can ignore its dependency's deadline for minutes, with the reader and every relay on.** `machine switch stops in 10s; machine nas stops in 1m needs switch; machine web stops in 15s needs nas; reader switch; cut at 0s battery 10m; restore at 20m; cut at 20m1s battery 5m; restore at 20m3s; lose from switch at 20m3s until 25m`. After that 2 s flicker, nas stops under web at 0:23:49, on mains power. Nothing between the two is lost, but web ignores its word as old. With the cut a second later, the run is clean.
3. **With a `battery` line, delays well under 30 s can keep a machine off for good,** since they add up along the way from the reader. `machine switch stops in 10s; machine nas stops in 1m needs switch; machine pi stops in 20s needs switch; reader pi; battery 10m recharges in 1h; cut at 0s; restore at 20m; delay 15s`. nas never restarts, even on a full battery. It's listed as still waiting, with no reason, and the exit code is 0. With `delay 14s` it restarts.
4. **A reader that can see mains power still shuts down for a flicker.** `machine switch stops in 10s; machine nas stops in 1m needs switch; reader nas; cut at 0s battery 10m; restore at 2s; lose from switch at 2s until 1h`. nas begins to stop at 0:08:18, eight minutes after the power returned, and is down until 1:00:01. The switch never stops.
