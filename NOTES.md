# Notes

## Open questions
- **Do the machines share a clock?** SPEC.md doesn't say. Here they do, as with NTP, and that's how they tell old news from new.
- **What switches a stopped machine on?** Here the battery's outlets switch on whatever is off as soon as there's mains power, even if the battery never ran out.
- **Should machines stop at once, or ride out a short cut?** Here they ride it out until the battery has only what the shutdown needs, plus a margin.
- **What if the battery is too short for everyone?** Here each machine keeps its own last safe moment, so the storage is saved and what runs on it stops uncleanly.

## Rules that must always hold
1. A machine stops only after its dependents confirm, or its own last safe moment arrives.
2. A machine's deadline leaves room for everything that must stop after it.
3. A message from an earlier outage never shuts down a restarted machine.
4. A machine that has heard of the outage never waits past its last safe moment, whatever else is lost.
5. A machine restarts only after all that it needs have said that they're running, and everything comes back once power and messages do.
6. Every unclean stop is reported, and no clean one is called unclean.
