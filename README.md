# Shutting Down Before Dark

Home servers share one backup battery, and only one of them can read it. They spread news of a power cut along their dependencies, so that each stops before the storage or switch that it needs. This command simulates them. Give it the machines, the outages and the lost messages, and it prints the shutdown order, the restart order and any unclean stops.

    stet release -o out/before-dark
    out/before-dark examples/basement.txt

```
Outage 1: cut at 0:01:00, battery empty at 0:10:00, power back at 0:30:00
  Shutdown order:
    media   0:06:28 to 0:06:58  deadline 0:08:46  nothing depends on it, no fresh reading
    web     0:07:14 to 0:07:29  deadline 0:07:59  nothing depends on it
    db      0:07:30 to 0:08:15  deadline 0:08:46  dependents confirmed
    nas     0:08:48 to 0:09:48  deadline 0:09:48  last safe moment
    pi      0:08:58 to 0:09:18  deadline 0:09:48  nothing depends on it
    switch  0:09:49 to 0:09:59  deadline 0:10:00  dependents confirmed
  Restart order:
    switch  0:30:00
    nas     0:30:01
    pi      0:30:01
    db      0:30:02
    media   0:30:02
    web     0:30:03
  Unclean stops: none

No unclean stops.
```

examples/bad-night.txt has three outages, and the last one ends badly. `--timeline` also prints each event, and `--messages` adds each message to that. With no file, the scenario is read from standard input. The exit code is 0 if every stop was clean, 1 if any wasn't, 2 for a scenario that can't be read, and 3 if output was lost.

## Scenarios
Each line is one of these, and `#` begins a comment. Times look like `45s` or `1h30m`.

| Line | Meaning |
|-|-|
| `machine web stops in 15s needs db switch` | A machine, how long it takes to stop, and what it depends on, if anything |
| `reader pi` | The one machine that reads the battery |
| `margin 1m` | How much earlier than strictly needed a shutdown begins. The default is 30s |
| `cut at 1m battery 20m` | The power fails, and the battery has 20 minutes left |
| `estimate at 4m battery 6m` | It turns out to have 6 minutes left |
| `restore at 30m` | The power returns |
| `lose 20% from db to nas at 7m until 10m` | Messages sent in that time are lost. Leave out any part, and it covers them all |
| `delay 25m 50% from nas to media at 6m until 7m` | The same, but they arrive 25 minutes late |
| `seed 7` | Chooses which messages a percentage strikes |

The `cut`, `estimate` and `restore` lines go in order of time. `stops in`, `margin`, `battery` and `delay` may be 100h at most, and `at` and `until` 10000h at most.

## What each machine does
The rules are in src/node.stet. A machine talks only to those that it needs and those that need it, and repeats its news until it's answered.
- **Durations go down.** It tells its dependencies how long it and its dependents take to stop. From that, they work out when a shutdown has to begin, and ride out the cut until then.
- **Deadlines go up.** It tells its dependents when to begin, and when they must be off to leave time for it and all that it needs.
- **It stops** when the shutdown has begun and its dependents have confirmed, or else at its last safe moment, which is its deadline less its own stopping time.
- **It gives up riding out a cut** when its newest reading is of an outage, and it has heard none newer for 30 s. It then stops as soon as its dependents have confirmed, and if that's sooner than it would have, its reason ends in `, no fresh reading`. Its deadline doesn't move. Lost messages can cause a needless stop this way.
- **Bad news counts at once, and good news waits.** A better estimate or the power's return relaxes a deadline only when everything beneath the machine has heard it too.
- **It restarts** once all that it needs say that they and everything beneath them are running, and from then on ignores any outage reading that was taken earlier.
- **It doesn't start on slow word.** A message that took more than 30 s to arrive never lets it start, though it counts for everything else. The machine asks again every 5 s, and if the network stays that slow, it's listed as still waiting.

## Limits
Each unclean stop that these cause is reported.
- **A machine can miss a cut that begins just as the reader or a relay goes off.** The news can't pass a machine that's off, and a machine that has just started ignores a reading from before then. Even with the reader on, its wait of up to 5 s for the next one can be too long for a battery that was just enough.
- **A machine whose dependents never confirm still counts on its last estimate,** and loses power if that falls unheard.
- **A machine that hasn't heard of a new cut can still start during it,** on word from dependencies that hadn't heard either. The 30 s apply to each message's own trip. They don't cover word that a running machine passes on, or that was kept while waiting for another dependency.
- **Every repeat is simulated.** Two machines that go on asking for 10000h take about 6 s, and six take about a minute. `--messages` keeps every message in memory, so it suits shorter runs.

## What's proved, and what's tested
**Proved of one machine,** for any messages in any order (src/node.stet):
- Unless it loses power, it stops only when each dependent that it has heard from has said that it's down for this outage, or its own last safe moment has come, and the reason that it gives is true. It never forgets a dependent.
- It asks for a turn no later than its last safe moment, and given one at or after that moment, it does begin to stop.
- Once 30 s have passed since it heard its newest reading, if that's of an outage and its dependents have confirmed, it begins to stop at its next turn. It asks for a turn when the 30 s are up, and only a newer reading starts them again. It says `no fresh reading` only then, and just when its shutdown wasn't yet due. Working out when that's due is only tested.
- It never stops on a battery reading from before it last started, and a message that brings such a reading as its news changes nothing.
- It never counts on more battery than the newest reading that it has accepted, or than any other that it has accepted since it was switched on, until its dependencies have said that they're past that one.
- It keeps the longest duration that it has accepted from a dependent, and the earliest call to begin from a dependency. That it begins in time by them is only tested.
- It keeps just the most room that a message which it accepted has asked for. Each deadline that it sends allows exactly that, its own stopping time and 2 s. So once deadlines have been sent and heard up a chain, the first machine's deadline leaves time for all the rest to stop before its estimate runs out (src/node_chain.stet).
- When it next sends, it tells every neighbor of any change, and answers each that has asked, unless it has lost power. While it's on, it asks again within 5 s of a neighbor that's behind, and of a dependency whose word it needs, to start or to say that it's ready, unless it's running and that one is going down. Readings go out with their times unchanged.
- A reader that's on and is shown the battery takes in any change at once, and renews its word of an outage every 5 s.
- It starts only when it knows of no outage, and each of its dependencies has said that it's ready, in a message that took 30 s at most. Given a turn then, it does start, unless it still holds a deadline. It says that it's ready itself only while it's running, and its own dependencies' latest messages say that they're ready.

**Proved of any group of machines** with no circle of dependencies, whichever messages are lost, delayed, reordered or repeated (src/node_group.stet):
- A machine stops only for an outage that really was under way at some time since it last started, and by an estimate that the battery gave then.
- When it stops on confirmations, even if it gave up early, no dependent that it has ever heard from is running or stopping.
- It stops without them only when that estimate leaves no more time than its own stop and its slowest chain of dependencies take, with 2 s for each confirmation.
- Short of a restart, it moves to a better estimate, or drops its deadline, only when each of its dependencies has moved on to a newer reading.
- When it stops by a reading, no dependent that has accepted that reading since being switched on is counting on more battery.

**Where the proofs stop.** They assume one shared clock, and say nothing of times so large that a sum overflows. They don't say that any message arrives, so they don't promise that a stop is clean. The group is a model that calls the real rules. That the simulator calls them in the same way, and gives each turn that's asked for, is only tested.

**Only tested,** on generated basements, against a separate model. The faults strike any machine or single link.
- Each machine learns of all its dependents and of the final figures, and everything restarts once the outages and faults end. None starts while anything beneath it is down, unless there's been another cut since it was switched on.
- No machine that has gone 30 s without a newer reading of an outage runs on once its dependents' confirmations have arrived, and none starts without timely word from each dependency.
- With no faults, no stop is unclean when an estimate rises during a shutdown and later falls, so long as it still leaves 5 minutes, which is ample for these basements.
- With no faults and enough battery, a shutdown begins just in time for every machine to keep its margin.
- Exactly the unclean stops are reported, with what was lost. The printed report and the exit code are compared too, also when the power or a fault never comes right.
- Once all have heard of a cut in time, no loss or delay makes a stop unclean, unless the estimate falls. That includes a second cut during a shutdown or a restart, with one exception: a machine can miss that cut if the reader or a relay goes off in its first seconds. A test pins each of the two ways that this happens. These runs begin no fault in the first 10 s of a cut.

Reading scenarios, the limits on times and the timeline's wording are tested on fixed cases.
