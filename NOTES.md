# Notes

## Rules that must always hold
The code and the tests cite these by number.

1. A machine stops only after its dependents confirm, or its own last safe moment arrives. A starting machine is never taken for down, and giving up early, for silence or by `rides out`, never stops a machine under a dependent that's still at work.
2. A machine's deadline leaves room for everything that must stop after it, by each reading that it has heard and that they may still act on.
3. A message from an earlier outage never shuts down a restarted machine, and no machine gives up early for an outage from before it started.
4. A machine that has heard of the outage never waits past its last safe moment, whatever else is lost. If it's starting then, it begins to stop in the second that its start ends.
5. A machine restarts only after all that it needs, even indirectly, have said that they're running, and never on word that took more than 30 s to reach it. A starting machine is never taken for running. Everything comes back once power, timely messages, charge and fresh readings do, whatever was lost before.
6. Every unclean stop is reported, and no clean one is called unclean. An earlier outage's harm never hides one.
7. A machine whose dependents have confirmed never rides out a cut for more than 30 s without hearing a newer reading, except to finish a start.
8. With a battery line, no machine begins to start without a reading, 30 s old at most, of enough charge or a full battery, whatever is lost or delayed.
9. `rides out` never stops a machine before that much time has passed since the cut in its newest reading began, and never while that reading is of mains power. Once that time has passed, a running machine begins to stop as soon as its dependents have confirmed. It doesn't ask them to stop.
10. A warning never changes the report or the exit code. It depends on the setup alone, not on cuts or faults, and a refused scenario gets none.

## Other rules
These are the ones that neither SPEC.md nor README.md gives.

Scenarios and messages:
- Every machine is running when a scenario begins, and has already exchanged durations and deadlines.
- A circle of dependencies is refused, and so are a fault between two machines that never talk and two changes to the power in one second.
- The machines tell old news from new, and how long a message took, by a clock that they share, as with NTP.
- A message takes 1 s. Delays that strike the same message add up, and can pass 100h, since the limits on times apply to each line.
- The switch is a dependency like any other. Only a message's sender and receiver have to be on.

Stopping:
- If the battery is too short for everyone, each machine keeps its own last safe moment, and what runs on it stops uncleanly. So the machines that need nothing are saved first, and the storage is among them only if it needs nothing.
- When a shutdown begins, the reader holds on until its own chain has to stop, so that the estimate stays fresh.
- A machine that stops sends its confirmation only once, as it goes off. It counts only if that machine's deadline came from the same outage as its dependency's. One with a deadline left over from an earlier cut doesn't count, even for giving up early.
- A newer reading ends a silence, even in its thirtieth second. A repeat of the same reading, or an older one, doesn't. A machine whose newest reading is of mains power never gives up early, though it may still hold a deadline.
- A stop that fell due during a start doesn't happen if its cause has gone by the time the start ends. The machine decides then as a running one would, by `rides out` too.

Starting:
- The battery's outlets switch on whatever is off as soon as there's mains power, even if the battery never ran out. A stop can't be called off, so if the power returns meanwhile, the machine finishes and is then switched on.
- A machine that's switched on takes that as news that the power is back, and passes it on. Its disk has kept its neighbors and their durations, but nothing about the power. Until it begins to start, it has nothing to lose, and counts as down.
- A machine ignores a reading from before it began to start even if that outage is still going on, and waits for the next.
- Timely word keeps until a later message from the same sender replaces it, and if that one was slow, the machine asks again. A slow message that only passes on a reading of the charge doesn't cancel timely word that its sender is ready.

The battery:
- It runs out just when the scenario's latest estimate says, whether or not the reader was on to see it. A stop that ends in that second is clean, and a start that ends in it has ended.
- The first reading of the charge is taken in the second that the power returns. A reading from the second in which a machine was switched on counts for it.
- A machine needs readings of the charge while it's waiting, and may soon if it's stopping or still holds a deadline. The simulator leaves out the readings at all other times. The reader isn't told by messages, since those could be lost.
- A machine goes by its newest reading of the charge, whatever it's doing. A lost one isn't repeated, though every message carries its sender's newest.

The report:
- Only a machine that's starting, running or stopping can be harmed. A dependency is lost as soon as it begins to stop, and is missing until it's running again.
- A stop that ends in the second when a dependency's begins is over first, and is listed first, so nothing stops under it. That holds for a stop that takes no time too. If that machine was still without something from an earlier outage, its line is `began to stop without`, and names what was missing before.
- A machine that begins to stop in the second when the last thing that it lacked finishes starting isn't without it, unless that one begins to stop in the same second.
- A start is listed under the outage in which it began, with the charge at its beginning. One that takes no time has no `begins to start` in the timeline.
- If an endless fault keeps machines from restarting, the run ends after at least an hour with no progress and no more charge to come, and lists them as still waiting. That alone doesn't change the exit code.
- Warnings are printed before the run begins, and one that can't be written is dropped.
