# Reviews

## 2027-01-08, at ca5de19
One bug was found.

**What was tried**
- 600,000 random scenarios of 2 to 6 machines, with close cuts, new estimates, starts, recharging, `rides out`, losses and delays. A separate script checked each timeline for an early stop under a dependent, a stop for an old outage, `rides out` acting too soon, a start above a machine that's down, a wrong list of harmed machines or exit code, and a machine that never comes back. Three runs hit the bug. Starts above a machine that's down came only after a new cut (item 4 below).
- The given cases and README.md's examples, which all match, and the gaps that README.md and NOTES.md name.
- Misplaced and oversized `rides out`, keywords and Japanese as names, a byte-order mark, CR LF, a file cut short, a link, a pipe, a full disk and the program's own output. Each was read or refused properly.
- A thousand machines as a star and as a chain, fifty that each need all before them, and 10,000 cuts. None took over 2 s.

### Bug: a machine never restarts after one lost message
```
machine nas stops in 1m
machine db stops in 10s starts in 5m needs nas
machine web stops in 5s needs db
reader nas
cut at 0s battery 10m
restore at 20m
cut at 21m battery 2m
restore at 23m
lose from nas to db at 23m1s until 23m2s
```
**The right answer:** web restarts within seconds of 0:25:01. The power is back for good at 0:23:00, no message is lost after 0:23:01, nas is running from 0:23:01, and db from 0:25:01. Rule 5 in NOTES.md says that everything comes back once power and timely messages do, and its last line has machines left waiting by an endless fault, which this isn't. The unclean stop of db is right.

**What it did:** web never restarts, and the report ends with this.
```
Still waiting to restart: web
Stopped uncleanly: db
```
Without the `lose` line, or with `restore at 22m59s`, web restarts at 0:25:02. Here and in the three random runs, the reader's stop ends in the second that the power returns. One of those runs had no `starts in` or `rides out`.

### For the owner to decide
README.md or NOTES.md names each of these gaps, so they aren't counted as bugs. Each was run, and could hurt a user. A `;` stands for a new line.

1. **`rides out` on a relay can cost the NAS its power.** Take `machine pi stops in 10s; machine nas stops in 1m; machine media stops in 30s rides out 2m needs pi nas; reader pi; cut at 0s battery 20m`.
   - As it stands, nas stops at 0:02:57, with 17 minutes of battery left, though it has no `rides out`.
   - Add `restore at 2m10s; cut at 2m30s battery 20m`. Nothing is lost, but nas never hears of that cut, and loses power at 0:22:30. A cut one second either side is clean.
   - Or use `rides out 0s`, and add `lose to nas until 35s`. nas loses power at 0:20:00, in a single cut. README.md's limits don't give this form.
   - Without `rides out`, both of those runs are clean. Should a relay stay on, or the scenario draw a warning?
2. **`rides out` does nothing until every dependent has confirmed.** Take `machine switch stops in 10s; machine nas stops in 1m rides out 2m needs switch; machine media stops in 30s rides out 2m needs nas; reader switch; cut at 1m battery 20m`.
   - If media has no `rides out`, nas runs until 0:19:17, and nothing says why. This is the open question in NOTES.md.
   - Add `lose from media at 3m30s until 3m31s`. That one lost confirmation keeps nas on until 0:19:48. With `estimate at 5m battery 5m; lose to nas at 4m` as well, it loses power at 0:10:00.
   - Or add `restore at 3m10s; cut at 3m30s battery 20m`. Nothing is lost, but media's confirmation is for the first cut, so nas runs until 0:22:18.
3. **A machine that starts just as the reader goes off misses a whole cut.** `machine nas stops in 10s; machine web stops in 15s needs nas; machine pi stops in 30s needs nas; reader pi; cut at 0s battery 6m; restore at 5m14s; cut at 5m15s battery 1h`. Nothing is lost, and nas knows of the cut for an hour, but web ignores its word as old, and loses power.
4. **A machine can start during a new cut, above one that's already stopping.** `machine nas stops in 1m; machine web stops in 15s needs nas; reader nas; cut at 0s battery 10m; restore at 20m; cut at 20m5s battery 1m; delay 20s to web at 20m`. web starts at 0:20:21, 16 s into the stop of nas.
5. **Only a start waits for charge.** `machine nas stops in 1m; machine web stops in 15s needs nas; reader nas; battery 5m recharges in 10h; cut at 0s; restore at 3m12s; cut at 4m; lose to web at 4m until 4m35s`. Both run on after the first cut with just the margin to spare, so 35 s of loss in the second harms web.
6. **Two unsafe setups are accepted with no warning.** A machine that needs more than a full battery starts anyway, and here loses power while starting: `machine nas stops in 1m starts in 10m; reader nas; battery 5m recharges in 10m; cut at 0s; restore at 10m; cut at 21m`. And without a `battery` line, a machine with no link to the reader never hears of a cut, and loses power even with `rides out 0s`.
