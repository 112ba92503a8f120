// The rules that each machine follows. A Node knows only its own machine and what it has been told.
// It has no clock and no network: its caller gives it the time, and carries its messages.
//
// Times are seconds on a clock that all the machines share. "Dark" is when the battery runs out.
//
// This file has the types, and what's claimed of every Node. The rules are in its parts:
// - node_news.stet: what it believes of the power, and which reading it acts on. Begin there.
// - node_stopping.stet: its deadline, and when it stops.
// - node_starting.stet: when it may start.
// - node_talking.stet: `hear` and `send`.
// - node_phases.stet: `advance`, which starts and stops it by those rules, and `next_wake`.
// - node_chain.stet and node_group.stet: proofs about several machines together.
//
// In each second, its caller gives it any reading and any messages, calls `advance` until nothing
// changes, carries what `send` returns, and asks `next_wake` when to come back. A comment such as
// "Rule 3" cites NOTES.md.
part node_news, node_stopping, node_starting, node_talking, node_phases, node_chain, node_group

// The claims spell these figures out as 30, 5 and 2, on purpose. One that used a constant would
// follow any slip in it, and still be proved. So a change here has to be made in the claims too.

// How long a machine waits before it repeats itself, or reads a draining battery again.
pub const repeat_time = 5

// The time that a deadline allows for a confirmation to arrive.
pub const handover_time = 2

// How long a machine rides out a cut without hearing a newer reading.
const max_silence = 30

// The longest that a message can take and still let a machine start.
const max_travel_time = 30

// The oldest that a reading of the charge can be and still let a machine start.
pub const max_charge_age = 30

pub type Id = Size

// What a machine is told when it's installed. It learns who depends on it from their messages.
pub data Machine {
  id: Id,
  stop_time: Size,
  start_time: Size = 0,
  ride_out_time: Size? = none,  // how long a cut may last before it stops, whatever battery is left
  margin: Size,                 // how much earlier than strictly needed a shutdown begins
  needs: List<Id>,
  is_reader: Bool,  // whether it can read the battery
  waits_for_charge: Bool = false,
}

// The charge that it takes to start and stop again, with this much room for its dependencies.
pub fn Machine.charge_needed(self, room: Int) -> Int { @start_time + @stop_time + room + @margin }

// An outage is known by when it began. `dark` is an estimate, which may be revised.
pub data Outage { began: Int, dark: Int }

// The state of the power at one time. With no outage, the mains was on.
pub data News { at: Int, outage: Outage? }

// A reading of the battery on mains power: how long it would last from then. It isn't News,
// since a start waits for news to be agreed, and a new reading every 5 s would hold that up.
pub data Charge { at: Int, left: Int, is_full: Bool }

// When a dependent should begin to stop, and when it must be off. Both count back from dark, so
// that a worse estimate moves them at once, by whichever neighbor it comes.
pub data Window { opens: Int, closes: Int }

pub type Timing =
  | duration(Int)     // to a dependency: how long the sender and all that depends on it take
  | deadline(Window)  // to a dependent

pub type Phase =
  | waiting  // switched on and talking, but with no work started that would need stopping
  | starting(until: Int)
  | running
  | stopping(until: Int)
  | off

pub type StopReason =
  | confirmed
  | no_fresh_reading  // its dependents have confirmed, and it gave up before the shutdown was due
  | long_cut          // the same, but for no other reason than that its `ride_out_time` is up
  | last_safe_moment

// A machine that needs no time to start goes straight from waiting to `started`.
pub type Change = began_starting | started | began_stopping(StopReason) | stopped

// Each message says all that its sender has to say, so a later one makes up for any that was lost.
pub data Message {
  from: Id,
  to: Id,
  sent: Int,
  news: News,   // the newest reading that the sender has heard
  plan: News,   // the one that its deadline comes from, which a dependent has to heed too
  agreed: Int,  // the sender and everything beneath it have news from this time or later
  phase: Phase,
  is_ready: Bool,  // whether it's running, and all beneath it have said that they are
  timing: Timing,
  wants_answer: Bool,
  charge: Charge? = none,
  is_charge_only: Bool = false,  // whether it's sent only to pass on that charge
}

// A neighbor, which is a machine that this one needs or that needs this one.
data Link {
  is_dependency: Bool,
  latest: Message? = none,
  arrived: Int = 0,  // when `latest` did
  is_owed_message: Bool = false,
}

// node_news.stet says how `news`, `plan`, `agreed` and `unsettled` work together.
pub type Node {
  pub readonly machine: Machine,
  pub readonly phase: Phase,
  pub readonly up_since: Int,  // when it last began to start, or if waiting, was switched on
  pub readonly news: News,     // the newest reading that it has heard
  news_heard_at: Int,          // when it first heard that reading
  pub readonly plan: News,     // the reading that it acts on, which may be an older and worse one
  agreed: Int,                 // it and everything beneath it have news from this time or later
  pub readonly room: Int = 0,  // how long before dark it must be off, for the sake of what it needs
  dependents_time: Int = 0,    // how long its slowest chain of dependents takes to stop
  called_lead: Int = 0,        // how long before dark its dependencies want it to begin
  links: Map<Id, Link>,
  has_changed: Bool = true,  // whether it has something new to tell every neighbor
  repeat_at: Int,
  charge: Charge? = none,  // the newest that it has heard, whether or not it counts
  charge_since: Int,  // no earlier one counts, as it's from before an outage or being switched on
  has_new_charge: Bool = false,  // whether it has yet to pass that on
  unsettled: List<News> = [],  // readings worse than its news, which a dependency may still act on
  heard: ProofOnly<List<News>> = proof_only([]),  // each reading since it was last switched on
}
  // --- Its phase ---
  // Only these start or stop a machine, or change when it came up.
  claim every method except [advance, switch_on] { @up_since == old @up_since }
  claim every method except [advance, lose_power] {
    (@phase is :running) == (old @phase is :running)
      and (if old @phase is :starting(_) or @phase is :starting(_) { @phase == old @phase })
  }

  // --- Its news, and what is agreed ---

  // Rule 3: a machine never acts on word of an outage from before it last came up.
  claim @plan.outage is none or @plan.at >= @up_since
  claim @news.outage is none or @news.at >= @up_since

  // Neither its news nor what's agreed ever goes back.
  claim every method { @news.at >= old @news.at and @agreed >= old @agreed }

  // Rule 7: only a newer reading, or being switched on, ends a silence.
  claim every method except [switch_on] {
    if @news.at == old @news.at { @news_heard_at == old @news_heard_at }
  }

  // --- Its plan ---

  // Rule 3: it makes up no plan. A new one is a reading that it heard, or a neighbor's plan.
  claim every method {
    @plan == old @plan
      or @plan == @news
      or @heard.has(@plan)
      or any _, link in @links { link.latest?.plan == @plan }
  }

  // It never acts on a reading that it and everything beneath it have moved on from.
  claim @agreed <= @plan.at and @agreed <= @news.at

  // It never counts on more battery than the newest reading that it has gives it.
  claim if @news.outage is some(newest) {
    @plan.outage is some(planned) and planned.dark <= newest.dark
  }

  // Rule 2: nor than any reading that it has heard, and that a dependency may still act on.
  claim every reading in @heard { reading.at < @agreed or not is_relaxed(reading, @plan) }
  claim every method except [switch_on] {
    every reading in old @heard { @heard.has(reading) }
  }

  // Its news or an unsettled reading stands in for each of those, and the plan heeds them all.
  claim every reading in @heard {
    reading.at < @agreed
      or stands_in_for(@news, reading)
      or any kept in @unsettled { stands_in_for(kept, reading) }
  }
  claim every kept in @unsettled {
    @heard.has(kept)
      and kept.outage is not none
      and @up_since <= kept.at <= @news.at
      and not is_relaxed(kept, @plan)
  }
  claim @news.outage is none or @heard.has(@news)

  // Rule 2: good news waits. While it's on, it counts on more battery only once something newer
  // than its old plan is agreed, and nothing is agreed until each dependency has said so.
  claim every method except [switch_on] {
    if is_relaxed(old @plan, @plan) { @agreed > old @plan.at }
  }
  claim every method {
    @agreed == old @agreed or every id in @machine.needs {
      @links.get(id)?.latest is some(message) and message.agreed >= @agreed
    }
  }

  // --- Its neighbors ---

  // It has a link to each machine that it needs.
  claim every id in @machine.needs { @links.get(id) is some(link) and link.is_dependency }

  // Rule 1: every other neighbor counts as a dependent, and nobody speaks for another.
  claim every id, link in @links {
    link.is_dependency == @machine.needs.has(id)
      and (if link.latest is some(message) { message.from == id })
  }

  // It forgets no neighbor, no room that one asked for, and none of its own setup.
  claim every method {
    @room >= old @room
      and @machine == old @machine
      and every id, link in old @links { @links.get(id)?.is_dependency == link.is_dependency }
  }

  // Only a message changes what it holds from a neighbor, until it's next switched on.
  claim every method except [hear, switch_on] {
    every id: Id { @links.get(id)?.latest == (old @links).get(id)?.latest }
  }

  // Rule 5: nothing else changes when it says that message arrived.
  claim every method except [hear] {
    every id: Id { @links.get(id)?.arrived == (old @links).get(id)?.arrived }
  }

  // --- The time that it allows for stopping ---

  claim @room >= 0 and @dependents_time >= 0

  // Rule 2: only a message gives it room.
  claim every method except [hear, learn_timing] { @room == old @room }

  // It never shortens the time that it allows for a shutdown.
  claim every method {
    @dependents_time >= old @dependents_time and @called_lead >= old @called_lead
  }

  // --- The charge that it starts on ---

  // Rule 8: no charge counts from before it was switched on, or before a known outage.
  claim if @phase is :waiting { @charge_since >= @up_since }
  claim every reading in @heard { reading.outage is none or reading.at < @charge_since }
  claim every method except [switch_on] { @charge_since >= old @charge_since }

  // It makes up no charge, and a new one stays due until it's sent, or the power is lost.
  claim every method except [hear, read_charge, learn_charge, switch_on] { @charge == old @charge }
  claim every method except [send, lose_power, switch_on] {
    @has_new_charge or (not old @has_new_charge and @charge == old @charge)
  }

  // --- What it has yet to send ---

  // Whatever changes in what it has to say stays due until it's sent, or the power is lost.
  claim every method except [send, lose_power] {
    @has_changed
      or (not old @has_changed
        and (@news, @plan, @agreed, @phase) == old (@news, @plan, @agreed, @phase)
        and (@room, @dependents_time, @called_lead) == old (@room, @dependents_time, @called_lead))
  }

  // Only sending puts off a repeat, and an answer stays owed until it's sent or the power is lost.
  claim every method except [send] { @repeat_at == old @repeat_at }
  claim every method except [send, lose_power] {
    every id, link in old @links {
      if link.is_owed_message { @links.get(id)?.is_owed_message == true }
    }
  }

// Whether a new plan gives more time than an old one did, or drops its outage.
spec fn is_relaxed(before: News, after: News) -> Bool {
  outage = before.outage else return false
  later = after.outage else return true
  later.dark > outage.dark
}

// Whether heeding `kept` is enough to heed `reading`, since it's no older and no better.
spec fn stands_in_for(kept: News, reading: News) -> Bool {
  kept.at >= reading.at and not is_relaxed(reading, kept)
}
