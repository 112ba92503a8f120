# Shutting Down Before Dark

This command is for someone whose home servers share one backup battery. When the power fails, each machine has to stop before the storage or the switch that it needs, and all of them before the battery runs out. Only one machine can read the battery, so the others have to hear of the cut by messages, which can be lost or late.

The command simulates that, and controls no real machine. You describe your machines and some outages in a text file, which is called a *scenario*. It prints the order in which the machines stop and restart, and any *unclean* stop, which is when a machine loses its power, or something that it needs, before it's off.

## A first run
With Stet installed, run these two commands in this folder. The first builds the program, and the second runs it on a scenario.

    stet build -o out/before-dark
    out/before-dark examples/basement.txt

This is the scenario, examples/basement.txt. It has six machines, of which `pi` reads the battery. The power fails after a minute, the battery turns out to be weaker than it seemed, and some messages go astray.

```
machine switch stops in 10s
machine nas    stops in 1m    needs switch
machine db     stops in 45s   needs nas
machine web    stops in 15s   needs db switch
machine media  stops in 30s   needs nas
machine pi     stops in 20s   needs switch
reader pi

cut      at 1m  battery 20m
estimate at 4m  battery 6m   # It's an old battery.
restore  at 30m

lose from db to nas at 7m until 10m           # The NAS never hears that db is off.
delay 25m from nas to media at 6m until 7m    # These arrive after the restart.
```

This is what it prints.

```
Outage 1: cut at 0:01:00, battery empty at 0:10:00, power back at 0:30:00
  Shutdown order:
    media   0:06:28 to 0:06:58  deadline 0:08:46  nothing depends on it, no fresh reading
    web     0:07:14 to 0:07:29  deadline 0:07:59  nothing depends on it
    db      0:07:30 to 0:08:15  deadline 0:08:46  dependents confirmed
    nas     0:08:48 to 0:09:48  deadline 0:09:48  last safe moment
    pi      0:08:58 to 0:09:18  deadline 0:09:48  nothing depends on it
    switch  0:09:49 to 0:09:59  deadline 0:10:00  dependents confirmed
  Restart order:
    switch  0:30:00
    nas     0:30:01
    pi      0:30:01
    db      0:30:02
    media   0:30:02
    web     0:30:03
  Unclean stops: none

No unclean stops.
```

Each row of the shutdown order gives when a machine's stop began and ended, when it had to be off, and why it began then. The web server stops before the database, which stops before the NAS, and the switch is last. The NAS never hears that the database is off, so it waits as long as it safely can. The media server's news is delayed, so it stops early to be safe. No machine is harmed.

To try your own machines, copy that file and edit it. examples/bad-night.txt has three outages, and the last one ends badly.

The option `--timeline` also prints each event, and `--messages` adds each message to that. With no file, the scenario is read from standard input. The exit code is 0 if every stop was clean, 1 if any wasn't, 2 for a scenario that can't be read, and 3 if output was lost.

## Terms
- A machine's *dependencies* are the machines that it needs, and its *dependents* are those that need it. Its dependencies, and theirs in turn, are *beneath* it.
- A *link* joins a machine to each of its dependencies. Messages go only along links, in both directions.
- The *reader* is the one machine that can read the battery. A *reading* is what it saw at one time: whether the power was on, and how long the battery would last.
- A *relay* is a machine that passes readings on to others, which are further from the reader. It can't do so while it's off.
- *Word* is what a machine has been told in a message, such as word of a cut, or word that its storage is running.
- A machine's *room* is the time that it has to leave on the battery, so that everything beneath it can stop after it.
- Its *deadline* is when it has to be off, which is that long before the battery runs out. Its *last safe moment* is the latest that it can begin to stop and still meet the deadline.
- A dependent *confirms* by saying that it's down for this outage, so that what it needs can stop.
- To *ride out* a cut is to keep running on the battery. Machines do so until it holds only what the shutdown needs, plus a *margin*, so a short cut usually stops nothing.

## Scenarios
Each line of a scenario is one of those in this table, and `#` begins a comment. Times look like `45s` or `1h30m`.

| Line | Meaning |
|-|-|
| `machine web stops in 15s needs db switch` | A machine, how long it takes to stop, and what it depends on, if anything |
| `machine nas stops in 1m starts in 2m needs switch` | The same, with how long it takes to start. The default is 0s |
| `machine media stops in 30s starts in 1m rides out 2m needs nas` | The same, with how long a cut may last before it stops, however much battery is left. `starts in` may be left out. The reader can't have `rides out` |
| `reader pi` | The one machine that reads the battery |
| `margin 1m` | How much earlier than strictly needed a shutdown begins. The default is 30s |
| `battery 10m recharges in 1h40m` | How long a full battery lasts, and how long an empty one takes to fill. It begins full. This line is optional, and may come anywhere |
| `cut at 1m battery 20m` | The power fails, and the battery has 20 minutes left, even if that's more than full |
| `cut at 1m` | With a `battery` line, the power fails, and the battery has the charge that it holds then |
| `estimate at 4m battery 6m` | It turns out to have 6 minutes left |
| `restore at 30m` | The power returns |
| `lose 20% from db to nas at 7m until 10m` | Messages sent in that time are lost. Leave out any part, and it covers them all |
| `delay 25m 50% from nas to media at 6m until 7m` | The same, but they arrive 25 minutes late |
| `seed 7` | Chooses which messages a percentage strikes |

The `cut`, `estimate` and `restore` lines go in order of time. `stops in`, `starts in`, `rides out`, `margin`, `battery`, `recharges in` and `delay` may be 100h at most, and `at` and `until` 10000h at most. With a `battery` line, both of its times have to be at least 1s, and every machine has to be within 30 links of the reader.

The charge is the time that the battery would last. Once the power is back, it's what was left, plus full × the time since then ÷ the recharge time, rounded down to a second, and full at most.

## Unclean stops
A machine is listed when it loses power, or something that it needs, even indirectly. One line covers its further losses in that outage, until it has all that it needs again, and lost power has its own line.

A machine that's still without something when a new cut begins is listed again under that outage, at the first of these moments. In one second the first form wins, and if neither comes, it isn't listed again.
- Something that it needs begins to stop under it: `lost db while running`. If several do, the line names the first in the scenario.
- It begins to stop while still without something, even if its stop takes no time: `began to stop without nas`.

## A stormy night
With a `battery` line, the battery recharges between cuts, and each machine waits until there's enough charge to start and stop again. This is examples/stormy-night.txt, and what it prints.

```
machine switch stops in 10s
machine nas    stops in 1m  starts in 2m needs switch
machine web    stops in 15s              needs nas
machine pi     stops in 20s              needs switch
reader pi
battery 10m recharges in 1h40m

cut     at 0s        # This drains the battery.
restore at 30m
cut     at 31m       # Nothing has restarted yet, so nothing is harmed.
restore at 32m
cut     at 1h9m10s   # The NAS has just begun to start.
restore at 2h
```
```
Outage 1: cut at 0:00:00, charge 0:10:00, battery empty at 0:10:00, power back at 0:30:00
  Shutdown order:
    web     0:08:01 to 0:08:16  deadline 0:08:46  nothing depends on it
    nas     0:08:17 to 0:09:17  deadline 0:09:48  dependents confirmed
    pi      0:08:58 to 0:09:18  deadline 0:09:48  nothing depends on it
    switch  0:09:19 to 0:09:29  deadline 0:10:00  dependents confirmed
  Restart order: none
  Unclean stops: none

Outage 2: cut at 0:31:00, charge 0:00:06, battery empty at 0:31:06, power back at 0:32:00
  Shutdown order: none
  Restart order:
    switch  0:38:41             charge 0:00:40
    pi      0:42:20             charge 0:01:02
    nas     1:09:02 to 1:11:02  charge 0:03:42
  Unclean stops: none

Outage 3: cut at 1:09:10, charge 0:03:43, battery empty at 1:12:53, power back at 2:00:00
  Shutdown order:
    nas     1:11:02 to 1:12:02  deadline 1:12:41  dependents confirmed
    pi      1:11:51 to 1:12:11  deadline 1:12:41  nothing depends on it
    switch  1:12:12 to 1:12:22  deadline 1:12:53  dependents confirmed
  Restart order:
    switch  2:06:41             charge 0:00:40
    pi      2:10:20             charge 0:01:02
    nas     2:37:02 to 2:39:02  charge 0:03:42
    web     2:39:03             charge 0:03:54
  Unclean stops: none

No unclean stops.
```

**A machine that needs more than a full battery starts at risk.** It starts once the battery is full, and a cut that comes soon after may not leave it time to finish starting and stop cleanly. A warning names it.

## A long cut
With `rides out`, a machine that uses a lot of power runs through a flicker, but stops early in a longer cut. Here is such a scenario, and what it prints.

```
machine switch stops in 10s
machine nas stops in 1m needs switch
machine media stops in 30s rides out 2m needs nas
reader switch
cut at 1m battery 20m
restore at 30m
```
```
Outage 1: cut at 0:01:00, battery empty at 0:21:00, power back at 0:30:00
  Shutdown order:
    media   0:03:00 to 0:03:30  deadline 0:19:46  cut lasted too long
    nas     0:18:46 to 0:19:46  deadline 0:20:48  dependents confirmed
    switch  0:19:47 to 0:19:57  deadline 0:21:00  dependents confirmed
  Restart order:
    switch  0:30:00
    nas     0:30:01
    media   0:30:02
  Unclean stops: none

No unclean stops.
```

**A machine with `rides out` still waits for its dependents,** and doesn't ask them to stop. To get a NAS off the battery early, give `rides out` to everything that depends on it too.

## Warnings
An unsafe setup draws a line on standard error for each of these risks, in this order, with its machines in the scenario's order. Warnings depend on the setup alone, not on cuts or faults, and never change the report or the exit code. A refused scenario gets none.

    before-dark: warning: needs more than a full battery: nas, web

| Warning | The machines that it names |
|-|-|
| `may be cut off by rides out` | Those that are linked to the reader, but only by chains that pass through some other machine with `rides out`. One that the machine or the reader needs, even indirectly, doesn't count, since it waits for them |
| `no link to the reader` | Those that no chain of links joins to the reader, so that they never hear of a cut. With a `battery` line, that's refused |
| `needs more than a full battery` | With a `battery` line, those whose start, stop, room for their dependencies and margin together exceed a full battery. Exactly full is fine |

## What each machine does
A machine talks only to those that it needs and those that need it, and repeats its news until it's answered.
- **Durations go down.** It tells its dependencies how long it and its dependents take to stop. From that, they work out when a shutdown has to begin, and ride out the cut until then.
- **Deadlines go up.** It tells its dependents when to begin, and when they must be off to leave time for it and all that it needs.
- **It stops** when the shutdown has begun and its dependents have confirmed, or else at its last safe moment.
- **It gives up riding out a cut** when its newest reading is of an outage, and it has heard none newer for 30 s. It then stops as soon as its dependents have confirmed, and if that's sooner than it would have, its reason ends in `, no fresh reading`. Its deadline doesn't move. Lost messages can cause a needless stop this way.
- **With `rides out`, it stops early in a long cut.** Once the cut in its newest reading has lasted that long, counted from when the power failed, it stops as soon as its dependents have confirmed. The reason is `cut lasted too long`, unless it would have begun in that second anyway. Each cut counts afresh, a new estimate doesn't restart the count, and a newer reading of mains power ends it. No deadline moves, and it restarts like any other.
- **Bad news counts at once, and good news waits.** A better estimate or the power's return relaxes a deadline only when everything beneath the machine has heard it too.
- **It restarts** once all that it needs say that they and everything beneath them are running, and from then on ignores any outage reading that was taken earlier.
- **A start can't be called off.** A starting machine talks and sets deadlines as usual, but it confirms nothing, and its dependents can't start. A stop that's due by the end of the start begins in that second.
- **With a `battery` line, it waits for charge.** It needs a reading that shows a full battery, or enough for its start, its stop, the room that its deadline leaves, and the margin. The reading has to be 30 s old at most, and not from before it was switched on or before an outage that it has heard of. The reader takes one every 5 s from the power's return, while any machine needs them, and each machine passes them on.
- **It doesn't start on slow word.** A message that took more than 30 s to arrive never lets it start, though it counts for everything else. The machine asks again every 5 s, and if the network stays that slow, it's listed as still waiting.

## Limits
These things can still go wrong. Each unclean stop that they cause is reported.
- **On a short battery, a switch can stop under the NAS.** Each machine keeps its own last safe moment, so those that need nothing are saved first. With 65 s of battery, a switch that takes 10 s begins to stop while a NAS that takes a minute is still stopping, and it's the NAS that's harmed.
- **Small delays can add up to keep a machine off for good.** With a `battery` line, a reading of the charge has to be 30 s old at most, and it ages on every link from the reader. If each message is delayed by 15 s, a machine that's two links away never restarts, even on a full battery. It's listed as still waiting, and that alone doesn't change the exit code.
- **A reader that sees mains power can still shut down.** It keeps its deadline until everything that it needs has said that it knows the power is back. If those answers are lost, a flicker of 2 s can stop it minutes later, and it stays off until they get through.
- **A machine can miss a cut that begins just as the reader or a relay goes off.** The news can't pass a machine that's off, and a machine that has just started ignores a reading from before then. Even with the reader on, its wait of up to 5 s for the next one can be too long for a battery that was just enough.
- **A machine that starts just after a flicker begins can ignore its dependency's deadline for minutes,** with the reader and every relay on. If the dependency doesn't hear that the power is back, it keeps its deadline, by a reading from before that machine's start. The machine ignores that dependency's messages as old word until they bring newer news, however long that takes. So the dependency can stop under it, on mains power, though nothing between the two is lost.
- **`rides out` on a relay cuts off the machines that hear only through it.** They give up on the cut 30 s after their last reading. And since even a short cut can stop that relay, it's likelier to go off just as the next begins, and then they can lose power. So can one that loses every message of a cut until the relay has stopped. A warning names them.
- **A machine whose dependents never confirm still counts on its last estimate,** even with `rides out`, and loses power if that falls unheard.
- **A machine that hasn't heard of a new cut can still start during it,** on word from dependencies that hadn't heard either. The 30 s apply to each message's own trip. They don't cover word that a running machine passes on, or that was kept while waiting for another dependency or for charge. A reading of the charge may be up to 30 s old, too.
- **Only a start waits for charge.** A machine that rides out one cut meets the next with whatever the battery holds.
- **Every repeat is simulated.** Two machines that go on asking for 10000h take about 6 s, and six take about a minute. Four that wait that long for a fresh reading take about 9 s, and a thousand that wait on a battery with a 100h recharge about 20 s. `--messages` keeps every message in memory, so it suits shorter runs.

## Where things are in the code
- src/node.stet and its parts have the rules that each machine follows. It begins with a map of them.
- src/scenario.stet reads a scenario, and src/warnings.stet finds the risks in it.
- src/simulation.stet plays the hardware, src/harm.stet judges which stops are unclean, and src/report.stet puts a run into words.
- The tests are in src too, with a file for each subject, such as restarts.tests. basements.tests makes up scenarios for them. observer.tests, truth.tests and the two `expected_` files work out the right answers, and have to stay apart from the code that they check.
- NOTES.md has the rules that must always hold, and the fine points that this page leaves out.

`stet prove --thorough` checks the proofs, and `stet test --thorough --scripts` runs all the tests. `stet release -o out/before-dark` builds a copy to ship.

## What's proved, and what's tested
The main rules that each machine follows are proved, which means that the compiler has checked them for every way that messages can be lost, delayed or repeated. Unless the battery runs out first, a machine stops only when the dependents that it knows of have said that they're down, or when it can't safely wait any longer. Once deadlines have been passed up to it, its own leaves time for the machines beneath it to stop. An old message from before it restarted never shuts it down. It starts only after its dependencies have said that they're running.

It isn't proved that every stop is clean, since a machine that hears nothing can't act, and a battery can be too short. It's only tested, on thousands of made-up scenarios, that a shutdown begins at the right time, that every machine comes back, and that the report and the warnings are right.

The rest of this section gives the exact statements, for anyone who wants to check them. A machine acts only when the simulator gives it a *turn*, and it's *ready* when its dependents can start on it.

**Proved of one machine,** for any messages in any order (src/node.stet and its parts).

Stopping:
- Unless it loses power, it stops only when each dependent that it has heard from has said that it's down for this outage, or its own last safe moment has come, and the reason that it gives is true. It never forgets a dependent.
- While it's running, it asks for a turn no later than its last safe moment, and given one at or after that moment, it does begin to stop.
- If its newest reading is of a cut, and it hears none newer for 30 s, a running machine asks for a turn, and begins to stop at the first one in which its dependents have confirmed. It says `no fresh reading` only after such a silence, and only if its shutdown wasn't yet due.
- With `rides out`, it does the same once the cut in its newest reading began that long ago. It says `cut lasted too long` only then, and only if neither a due shutdown nor a silence would have stopped it.
- It never stops on a battery reading from before it last began to start, and a message that brings such a reading as its news changes nothing.

Deadlines:
- It never counts on more battery than its newest reading gives. It also heeds any worse reading that it has accepted since it was switched on, until its dependencies have said that they have a newer one.
- Its room is exactly the most that any message which it accepted has asked for. Each deadline that it sends allows exactly that, its own stopping time and 2 s. So once deadlines have been sent and heard up a chain, the top machine's deadline leaves time for all the rest to stop before its estimate runs out (src/node_chain.stet).
- It allows at least the longest duration that it has accepted from a dependent, and at least as long for the shutdown as any dependency has asked for.

Starting:
- It begins to start only when it knows of no outage, and each of its dependencies has said that it's ready and has caught up with this machine's news of the power, in a message that took 30 s at most. Given a turn then, it does start, unless it still holds a deadline or is waiting for charge.
- Its messages say that it's ready just when it's running, and its own dependencies' latest messages say that they're ready.
- If it waits for charge, it begins to start only on a reading that's 30 s old at most, and that shows a full battery or its start time, stop time, room and margin together. That reading is from no earlier than when it was switched on, and later than each outage reading that it has accepted since.
- Unless it loses power, a start takes just its start time, and it asks for a turn at the end. All that time its messages say that it's starting, and never that it's ready or down.

Talking:
- When it next sends, it answers each neighbor that has asked, and tells them all of a start, a stop, or a change in its news of the power, its duration or its deadline, unless it has lost power. A running machine that becomes ready, or stops being so, may not say so until it's asked.
- While it's on, it repeats its news within 5 s to a neighbor that hasn't caught up.
- With no cut in its news, it also asks again within 5 s of a dependency that hasn't said that it's ready. That holds while it's waiting, starting or running, whatever it last heard. So a running machine that isn't ready, and knows of no cut, always asks for another turn.
- It passes readings on unchanged. While it's on, it keeps the newest reading of the charge, and sends that to each neighbor that hasn't shown that it has it.
- A reader that's on and is shown the battery takes in any change at once, and renews its word of an outage every 5 s.

**Proved of any group of machines** with no circle of dependencies, whichever messages are lost, delayed, reordered or repeated (src/node_group.stet):
- A machine stops only for an outage that really was under way at some time since it last began to start, and by an estimate that the battery gave then.
- When it stops on confirmations, even early for a silence or a long cut, no dependent that it has ever heard from is starting, running or stopping.
- It stops without confirmations only when the estimate that it goes by leaves no more time than its own stop and its slowest chain of dependencies take, with 2 s for each confirmation.
- `rides out` stops it only if the power really failed at least that long ago, and stayed off until the machine's newest reading was taken. The power may have come back since.
- A machine that waits for charge begins to start only on a reading that the reader really took, on mains power and in the last 30 s.
- Short of a restart, a machine moves to a better estimate, or drops its deadline, only when each of its dependencies has moved on to a newer reading.
- When it stops by a reading, no dependent that has accepted that reading since being switched on is counting on more battery.

**Where the proofs stop**
- They don't say that any message arrives, so they don't promise that a stop is clean.
- They say that a machine keeps asking and answering, but not that this brings every machine back. That a machine ever drops its deadline or becomes ready, and that the run lasts until it does, are only tested.
- When a shutdown is due is only tested: both that it begins in time, and that machines ride out the cut until then.
- They assume one shared clock, and say nothing of times so large that a sum overflows.
- The group is a model that calls the real rules. That the simulator sets each machine up as the scenario says, calls the rules in the same way, gives each turn that's asked for, shows the reader the true charge every 5 s while it's needed, and prints what happened, is only tested. Of the battery, only the sum for recharging is proved (src/battery.stet).

**Only tested,** on generated basements, against a separate model. The faults strike any machine or single link. Only the last two items' runs have `rides out`.
- Each machine learns of all its dependents and of the final figures, and everything restarts once the outages and faults end. None starts while anything beneath it is down, unless there's been another cut since it was switched on.
- Where the power changes just as a machine starts or stops, every machine comes back whichever one message of the last restart is lost, or if that link then stays broken for a minute.
- No machine that has gone 30 s without a newer reading of an outage runs on once its dependents' confirmations have arrived, and none starts without timely word from each dependency.
- With no faults, no stop is unclean when an estimate rises during a shutdown and later falls, so long as it still leaves 5 minutes, which is ample for these basements.
- With no faults and enough battery, a shutdown begins just in time for every machine to keep its margin.
- With start times and a battery that recharges, every start has a fresh, true reading of enough charge for the machine and its slowest chain of dependencies, everything comes back once the outages and faults end, and a stop that's due at the end of a start begins in that second.
- With no faults, a machine begins to start in the first second that it has both such a reading and word from its dependencies. The test allows up to 15 s after the last machine is switched on, for that news to be agreed, unless the battery had run out.
- With no faults, a 30 s margin and a battery that's large enough for each machine, a second cut at any point in a restart harms no machine that the news can still reach.
- Exactly the unclean stops are reported, with what was lost, and each outage lists its own whatever an earlier one did. The printed report and the exit code are compared too, also when the power or a fault never comes right.
- Where starts take no time and there's no `battery` line: once all have heard of a cut in time, no loss or delay makes a stop unclean, unless the estimate falls. That includes a second cut during a shutdown or a restart, with one exception: a machine can miss that cut if the reader or a relay goes off in its first seconds. A test pins each of the two ways that this happens. These runs begin no fault in the first 10 s of a cut.
- With `rides out`, an early stop begins in the first second that it may, everything restarts once the outages and faults end, and the report is exact. Until the first early stop, every event and message is what it would have been without `rides out`. With no faults and enough battery, one cut harms no machine and gives each its usual deadline. A second cut harms no machine that the news can still reach, where starts take no time.
- The warnings name just the machines that they should, and leave the report and the exit code as they'd be without them. In a long cut with no faults, each machine that goes without readings has been named in one.

Reading scenarios, the limits on times and the timeline's wording are tested on fixed cases.
