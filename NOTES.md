# Notes

## Open questions
- Which line does a machine get if it's still without something from an earlier outage, and stops in no time, in the second when another dependency begins to stop? The first form wins in one second, but a stop that ends in that second counts as over first, so nothing stops under it. For now the line is `began to stop without`, and names what was missing before.
- REVIEWS.md has the reviewers' questions.

## Rules that must always hold
1. A machine stops only after its dependents confirm, or its own last safe moment arrives.
2. A machine's deadline leaves room for everything that must stop after it, by each reading that it has heard and that they may still act on.
3. A message from an earlier outage never shuts down a restarted machine.
4. A machine that has heard of the outage never waits past its last safe moment, whatever else is lost. If it's starting then, it begins to stop in the second that its start ends.
5. A machine restarts only after all that it needs, even indirectly, have said that they're running, and everything comes back once power, timely messages, charge and fresh readings do, whatever was lost before.
6. Every unclean stop is reported, and no clean one is called unclean. An earlier outage's harm never hides one.
7. A machine whose dependents have confirmed never rides out a cut for more than 30 s without hearing a newer reading, except to finish a start.
8. Giving up early, for silence or by `rides out`, never stops a machine under a dependent that's still at work, or for an outage from before it started.
9. No machine starts on word that took more than 30 s to reach it.
10. With a battery line, no machine begins to start without a reading, 30 s old at most, of enough charge or a full battery, whatever is lost or delayed.
11. A starting machine is never taken for down, or for running.
12. `rides out` never stops a machine before that much time has passed since the cut in its newest reading began, and never while that reading is of mains power.
13. Once that time has passed, a running machine begins to stop as soon as its dependents have confirmed. It doesn't ask them to stop.
14. A warning never changes the report or the exit code. It depends on the setup alone, not on cuts or faults, and a refused scenario gets none.

## Other rules
- The machines share a clock, as with NTP. That's how they tell old news from new, and how long a message took.
- The battery's outlets switch on whatever is off as soon as there's mains power, even if the battery never ran out.
- Machines ride out a short cut. While fresh readings come, they run until the battery has only what the shutdown needs, plus a margin, or their `rides out` time is up.
- If the battery is too short for everyone, the storage is saved first. Each machine keeps its own last safe moment, and what runs on it stops uncleanly.
- News keeps to the dependency links, so it can't pass a machine that's off.
- A machine ignores a reading of an outage from before it began to start, even if that outage is still going on, and waits for the next.
- Every machine is running when a scenario begins, and has already exchanged durations and deadlines.
- A message takes 1 s, and an unanswered one is repeated every 5 s. The reader also reads a draining battery every 5 s. Delays that strike the same message add up.
- A deadline is 2 s before a dependency's last safe moment, to leave time for the confirmation. That is sent only once, as the machine goes off.
- A dependent has confirmed only if its deadline came from the same outage as the machine's own. One that goes off with a deadline left over from an earlier cut doesn't count, even for giving up early.
- The switch is a dependency like any other. Only a message's sender and receiver have to be on.
- The battery runs out just when the scenario's latest estimate says, whether or not the reader was on to see it. A stop that ends in that second is clean, and a start that ends in it has ended.
- A stop is unclean if the machine is starting, running or stopping when the battery runs out, or while something that it needs, even indirectly, isn't running. A dependency is lost as soon as it begins to stop.
- A stop that ends in the second when a dependency's begins is clean, and is listed first.
- A machine that begins to stop in the second when the last thing that it lacked finishes starting isn't without it, unless that one begins to stop in the same second.
- When a shutdown begins, the reader holds on until its own chain has to stop, so that the estimate stays fresh.
- A newer reading ends a silence, even in its thirtieth second. A repeat of the same reading, or an older one, doesn't. A machine whose newest reading is of mains power never gives up early, though it may still hold a deadline.
- A stop that fell due during a start doesn't happen if its cause has gone by the time the start ends. The machine decides then as a running one would, by `rides out` too.
- A stop can't be called off. If the power returns meanwhile, the machine finishes and then restarts.
- A machine that's switched on takes that as news that the power is back, and passes it on. Until it begins to start, it has nothing to lose, and counts as down.
- A start is listed under the outage in which it began, with the charge at its beginning. One that takes no time has no `begins to start` in the timeline.
- The 30 s that a message may take count from its own sending to its arrival, so they begin again when a running machine passes word on. Timely word keeps while a machine waits for another dependency or for charge, until a later message from the same sender replaces it. If that one was slow, the machine asks again.
- The first reading of the charge is taken in the second that the power returns. A reading from the second in which a machine was switched on counts for it.
- A machine needs readings of the charge while it's waiting, and may soon if it's stopping or still holds a deadline. The simulator leaves out the readings at all other times. The reader isn't told by messages, since those could be lost.
- A machine goes by its newest reading of the charge, and passes each newer one on, whatever it's doing. A lost one isn't repeated, though every message carries its sender's newest.
- A slow message that only passes on a reading doesn't cancel timely word that its sender is ready.
- A battery that was given more than full holds just full once the power is back.
- While it knows of no cut, a machine that's starting or running asks every 5 s of a dependency that hasn't said that it's ready, so that those above it can start.
- A machine's disk keeps its neighbors and their durations through a restart, but nothing about the power.
- A circle of dependencies is refused, and so is a fault between two machines that never talk. Without a battery line, a machine with no link to the reader is allowed, and never hears of a cut.
- The limits on times apply to each line, so delays that add up can pass 100h. Two changes to the power can't share a second.
- If an endless fault keeps machines from restarting, the run ends after at least an hour with no progress and no more charge to come, and lists them as still waiting. That alone doesn't change the exit code.
- Warnings are printed before the run begins, and one that can't be written is dropped.
