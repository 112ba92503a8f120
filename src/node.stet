// The rules that each machine follows. A Node knows only its own machine and what it has been told.
// It has no clock and no network: its caller gives it the time, and carries its messages.
//
// Times are seconds on a clock that all the machines share. "Dark" is when the battery runs out.
part node_chain, node_group

// How long a machine waits before it repeats itself, or reads a draining battery again.
pub const repeat_time = 5

// The time that a deadline allows for a confirmation to arrive.
pub const handover_time = 2

// How long a machine rides out a cut without hearing a newer reading.
const max_silence = 30

// The longest that a message can take and still let a machine start.
const max_travel_time = 30

// The oldest that a reading of the charge can be and still let a machine start.
pub const max_charge_age = 30

pub type Id = Size

// What a machine is told when it's installed. It learns who depends on it from their messages.
pub data Machine {
  id: Id,
  stop_time: Size,
  start_time: Size = 0,
  ride_out_time: Size? = none,  // how long a cut may last before it stops, whatever battery is left
  margin: Size,                 // how much earlier than strictly needed a shutdown begins
  needs: List<Id>,
  is_reader: Bool,  // whether it can read the battery
  waits_for_charge: Bool = false,
}

// The charge that it takes to start and stop again, with this much room for its dependencies.
pub fn Machine.charge_needed(self, room: Int) -> Int { @start_time + @stop_time + room + @margin }

// An outage is known by when it began. `dark` is an estimate, which may be revised.
pub data Outage { began: Int, dark: Int }

// The state of the power at one time. With no outage, the mains was on.
pub data News { at: Int, outage: Outage? }

// A reading of the battery on mains power: how long it would last from then. It isn't News,
// since a start waits for news to be agreed, and a new reading every 5 s would hold that up.
pub data Charge { at: Int, left: Int, is_full: Bool }

// When a dependent should begin to stop, and when it must be off. Both count back from dark, so
// that a worse estimate moves them at once, by whichever neighbor it comes.
pub data Window { opens: Int, closes: Int }

pub type Timing =
  | duration(Int)     // to a dependency: how long the sender and all that depends on it take
  | deadline(Window)  // to a dependent

pub type Phase =
  | waiting  // switched on and talking, but with no work started that would need stopping
  | starting(until: Int)
  | running
  | stopping(until: Int)
  | off

pub type StopReason =
  | confirmed
  | no_fresh_reading  // its dependents have confirmed, and it gave up before the shutdown was due
  | long_cut          // the same, but for no other reason than that its `ride_out_time` is up
  | last_safe_moment

// A machine that needs no time to start goes straight from waiting to `started`.
pub type Change = began_starting | started | began_stopping(StopReason) | stopped

// Each message says all that its sender has to say, so a later one makes up for any that was lost.
pub data Message {
  from: Id,
  to: Id,
  sent: Int,
  news: News,
  plan: News,
  agreed: Int,
  phase: Phase,
  is_ready: Bool,  // whether it's running, and all beneath it have said that they are
  timing: Timing,
  wants_answer: Bool,
  charge: Charge? = none,
  is_relay: Bool = false,  // whether it's sent only to pass on that charge
}

// A neighbor, which is a machine that this one needs or that needs this one.
data Link {
  is_dependency: Bool,
  latest: Message? = none,
  arrived: Int = 0,  // when `latest` did
  is_owed_message: Bool = false,
}

pub type Node {
  pub readonly machine: Machine,
  pub readonly phase: Phase,
  pub readonly up_since: Int,  // when it last began to start, or if waiting, was switched on
  pub readonly news: News,     // the newest reading that it has heard
  news_heard_at: Int,          // when it first heard that reading
  pub readonly plan: News,     // the reading that it acts on, which may be an older and worse one
  agreed: Int,                 // it and everything beneath it have news from this time or later
  pub readonly room: Int = 0,  // how long before dark it must be off, for the sake of what it needs
  dependents_time: Int = 0,    // how long its slowest chain of dependents takes to stop
  called_lead: Int = 0,        // how long before dark its dependencies want it to begin
  links: Map<Id, Link>,
  has_changed: Bool = true,  // whether it has something new to tell every neighbor
  repeat_at: Int,
  charge: Charge? = none,  // the newest that it has heard, whether or not it counts
  charge_since: Int,  // no earlier one counts, as it's from before an outage or being switched on
  has_new_charge: Bool = false,  // whether it has yet to pass that on
  unsettled: List<News> = [],  // readings worse than its news, which a dependency may still act on
  heard: ProofOnly<List<News>> = proof_only([]),  // each reading since it was last switched on
}
  // Rule 3: a machine never acts on word of an outage from before it last came up.
  claim @plan.outage is none or @plan.at >= @up_since
  claim @news.outage is none or @news.at >= @up_since

  // It never acts on a reading that it and everything beneath it have moved on from.
  claim @agreed <= @plan.at and @agreed <= @news.at

  // It never counts on more battery than the newest reading that it has gives it.
  claim if @news.outage is some(newest) {
    @plan.outage is some(planned) and planned.dark <= newest.dark
  }

  // Rule 2: nor than any reading that it has heard, and that a dependency may still act on.
  claim every reading in @heard { reading.at < @agreed or not is_relaxed(reading, @plan) }
  claim every method except [switch_on] {
    every reading in old @heard { @heard.has(reading) }
  }

  // Its news or an unsettled reading stands in for each of those, and the plan heeds them all.
  claim every reading in @heard {
    reading.at < @agreed
      or stands_in_for(@news, reading)
      or any kept in @unsettled { stands_in_for(kept, reading) }
  }
  claim every kept in @unsettled {
    @heard.has(kept)
      and kept.outage is not none
      and @up_since <= kept.at <= @news.at
      and not is_relaxed(kept, @plan)
  }
  claim @news.outage is none or @heard.has(@news)

  // Rule 8: no charge counts from before it was switched on, or before a known outage.
  claim if @phase is :waiting { @charge_since >= @up_since }
  claim every reading in @heard { reading.outage is none or reading.at < @charge_since }
  claim every method except [switch_on] { @charge_since >= old @charge_since }

  // It makes up no charge, and a new one stays due until it's sent, or the power is lost.
  claim every method except [hear, read_charge, learn_charge, switch_on] { @charge == old @charge }
  claim every method except [send, lose_power, switch_on] {
    @has_new_charge or (not old @has_new_charge and @charge == old @charge)
  }

  claim @room >= 0 and @dependents_time >= 0
  claim every id in @machine.needs { @links.get(id) is some(link) and link.is_dependency }

  // Rule 1: every other neighbor counts as a dependent, and nobody speaks for another.
  claim every id, link in @links {
    link.is_dependency == @machine.needs.has(id)
      and (if link.latest is some(message) { message.from == id })
  }

  // It forgets no neighbor, no room that one asked for, and none of its own setup.
  claim every method {
    @room >= old @room
      and @machine == old @machine
      and every id, link in old @links { @links.get(id)?.is_dependency == link.is_dependency }
  }

  // It never shortens the time that it allows for a shutdown.
  claim every method {
    @dependents_time >= old @dependents_time and @called_lead >= old @called_lead
  }

  // Rule 2: only a message gives it room.
  claim every method except [hear, learn_timing] { @room == old @room }

  // Only a message changes what it holds from a neighbor, until it's next switched on.
  claim every method except [hear, switch_on] {
    every id: Id { @links.get(id)?.latest == (old @links).get(id)?.latest }
  }

  // Rule 5: nothing else changes when it says that message arrived.
  claim every method except [hear] {
    every id: Id { @links.get(id)?.arrived == (old @links).get(id)?.arrived }
  }

  // Whatever changes in what it has to say stays due until it's sent, or the power is lost.
  claim every method except [send, lose_power] {
    @has_changed
      or (not old @has_changed
        and (@news, @plan, @agreed, @phase) == old (@news, @plan, @agreed, @phase)
        and (@room, @dependents_time, @called_lead) == old (@room, @dependents_time, @called_lead))
  }

  // Neither its news nor what's agreed ever goes back.
  claim every method { @news.at >= old @news.at and @agreed >= old @agreed }

  // Rule 7: only a newer reading, or being switched on, ends a silence.
  claim every method except [switch_on] {
    if @news.at == old @news.at { @news_heard_at == old @news_heard_at }
  }

  // Rule 2: good news waits. While it's on, it counts on more battery only once something newer
  // than its old plan is agreed, and nothing is agreed until each dependency has said so.
  claim every method except [switch_on] {
    if is_relaxed(old @plan, @plan) { @agreed > old @plan.at }
  }
  claim every method {
    @agreed == old @agreed or every id in @machine.needs {
      @links.get(id)?.latest is some(message) and message.agreed >= @agreed
    }
  }

  // Rule 3: it makes up no plan. A new one is a reading that it heard, or a neighbor's plan.
  claim every method {
    @plan == old @plan
      or @plan == @news
      or @heard.has(@plan)
      or any _, link in @links { link.latest?.plan == @plan }
  }

  // Only sending puts off a repeat, and an answer stays owed until it's sent or the power is lost.
  claim every method except [send] { @repeat_at == old @repeat_at }
  claim every method except [send, lose_power] {
    every id, link in old @links {
      if link.is_owed_message { @links.get(id)?.is_owed_message == true }
    }
  }

  // Only these start or stop a machine, or change when it came up.
  claim every method except [advance, switch_on] { @up_since == old @up_since }
  claim every method except [advance, lose_power] {
    (@phase is :running) == (old @phase is :running)
      and (if old @phase is :starting(_) or @phase is :starting(_) { @phase == old @phase })
  }

// Whether a new plan gives more time than an old one did, or drops its outage.
spec fn is_relaxed(before: News, after: News) -> Bool {
  outage = before.outage else return false
  later = after.outage else return true
  later.dark > outage.dark
}

// Whether heeding `kept` is enough to heed `reading`, since it's no older and no better.
spec fn stands_in_for(kept: News, reading: News) -> Bool {
  kept.at >= reading.at and not is_relaxed(reading, kept)
}

// A machine can only be switched on while there's mains power, so that is its first news.
// One that `is_running` already has no start to go through.
pub fn Node.new(take machine: Machine, now: Int, is_running: Bool = false) -> Node {
  claim result.machine == machine and result.room == 0
  claim result.phase == (if is_running { Phase.running } else { Phase.waiting })
  claim result.has_changed and result.repeat_at == now

  links = Map.of(machine.needs, id => (id, Link { is_dependency: true }))
  news = News { at: now, outage: none }
  Node {
    machine,
    phase: if is_running { :running } else { :waiting },
    up_since: now,
    news,
    news_heard_at: now,
    plan: news,
    agreed: now,
    links,
    repeat_at: now,
    charge_since: now,
  }
}

// Switches a machine on again. Its disk has kept its neighbors and their figures, but it has
// forgotten all that they said about the power.
pub fn Node.switch_on(edit self, now: Int) {
  require @phase is :off, now >= @news.at
  claim @phase is :waiting and @up_since == now
  claim every _, link in @links { link.latest is none }
  claim @charge == (if old @charge is some(held) and held.at >= now { old @charge } else { none })

  @phase = :waiting
  @up_since = now
  @news = News { at: now, outage: none }
  @news_heard_at = now
  @plan = @news
  @charge_since = now

  // A reader that has just finished a stop would read this second's charge again.
  if @charge is some(held) and held.at < now { @charge = none }
  @unsettled = []
  @heard = proof_only([])
  for _, edit link in @links { link.latest = none }
  @learn(now, @news)
  @has_changed = true
}

// The battery has run out, which leaves no time for a last message.
pub fn Node.lose_power(edit self) {
  @phase = :off
  @has_changed = false
  @has_new_charge = false
  for _, edit link in @links { link.is_owed_message = false }
}

// When this machine must be off, if it knows of an outage.
pub fn Node.deadline(self) -> Int? {
  claim match @plan.outage {
    some(outage) => result is some(deadline) and deadline + @room == outage.dark
    none => result is none
  }

  (try @plan.outage).dark - @room
}

// The latest that it can begin to stop and still meet its deadline.
pub fn Node.last_safe_moment(self) -> Int? { (try @deadline()) - @machine.stop_time }

// How long it takes to stop this machine's dependents, and then the machine.
fn Node.duration(self) -> Int { @dependents_time + @machine.stop_time }

// How long before dark the slowest chain through this machine should begin to stop.
fn Node.own_lead(self) -> Int { @room + @duration() + @machine.margin }

pub fn Node.window_for_dependents(self) -> Window {
  Window {
    opens: max(@own_lead(), @called_lead),
    closes: @room + @machine.stop_time + handover_time,
  }
}

// Gives the reader the battery's state. It makes news of a change, and of a continuing outage.
pub fn Node.read_battery(edit self, now: Int, outage: Outage?) {
  require @machine.is_reader, now >= @up_since

  // Rule 3: the only news that it makes is what the battery says, with the time that it said so.
  claim @news == old @news or (@news == News { at: now, outage } and @heard.has(@news))

  // A reader that's on takes in each change at once, and its word of an outage is under 5 s old.
  claim if @phase is not :off and now > old @news.at {
    @news.outage == outage and (outage is none or @news.at > now - 5)
  }

  claim if @news.at > old @news.at { @news_heard_at == now }
  claim if old @phase is :off { identical(self, old self) }

  if @phase is :off { return }
  is_time_to_repeat = outage is not none and now >= @news.at + repeat_time
  if outage != @news.outage or is_time_to_repeat { @learn(now, News { at: now, outage }) }
}

spec fn newer_charge(held: Charge?, other: Charge?) -> Charge? {
  first = held else return other
  if other is some(second) and second.at > first.at { other } else { held }
}

// Gives the reader the battery's charge, while there's mains power.
pub fn Node.read_charge(edit self, charge: Charge) {
  require @machine.is_reader
  claim @charge == (if @phase is :off { old @charge } else { newer_charge(old @charge, charge) })
  claim identical(self, Node { ..old self, charge: @charge, has_new_charge: @has_new_charge })

  if @phase is not :off { @learn_charge(charge) }
}

// Whether this machine is waiting to start, or may be before it hears any more.
pub fn Node.needs_charge_readings(self) -> Bool {
  @machine.waits_for_charge and (@phase is :waiting | :stopping(_) or @plan.outage is not none)
}

// Whether this is word of an outage from before the machine last came up. That outage may be over,
// and if it isn't, the reader should soon say so again. README.md's limits say when that fails.
pub fn Node.is_stale(self, news: News) -> Bool { news.outage is not none and news.at < @up_since }

// Takes in a message, which may be late, repeated or out of order.
pub fn Node.hear(edit self, now: Int, message: Message) {
  // Rule 3: a message about an outage from before the machine came up changes nothing at all.
  spec is_old = message.news.outage is not none and message.news.at < old @up_since
  claim if is_old { identical(self, old self) }

  // Rule 2: any other is heeded.
  claim if not is_old and old @phase is not :off {
    @news == (if message.news.at > old @news.at { message.news } else { old @news })
      and @heard.has(message.news)
      and (if message.timing is :deadline(window) { @room >= window.closes })
  }

  // Rule 8: it keeps the newest charge, and an outage in the sender's plan counts as known.
  claim @charge == old @charge or @charge == message.charge
  claim if not is_old and old @phase is not :off {
    @charge == newer_charge(old @charge, message.charge)
      and (message.plan.outage is none or message.plan.at < @charge_since)
  }

  // Rule 7: a silence counts from when a reading arrives, however old it is by then.
  claim if @news.at > old @news.at { @news_heard_at == now }

  // It allows for each dependent's duration, and for each dependency's call to begin.
  claim if not is_old and old @phase is not :off {
    match message.timing {
      :duration(duration) => @dependents_time >= duration + 2
      :deadline(window) => @called_lead >= window.opens
    }
  }

  // Rule 2: it takes no more room than it's asked to.
  claim @room == old @room or (message.timing is :deadline(window) and @room == window.closes)

  // Rule 1: the sender becomes a neighbor, and the later of its messages is the one that counts.
  // The exception is slow word that it's ready, if that was sent only to pass on the charge.
  spec is_passed_over = message.is_relay and message.is_ready and now > message.sent + 30
  claim if not is_old and old @phase is not :off {
    @links.get(message.from)?.latest is some(kept)
      and kept == match (old @links).get(message.from)?.latest {
        some(held) if held.sent > message.sent or is_passed_over => held
        else => message
      }
  }

  // A question is owed an answer.
  claim if not is_old and old @phase is not :off and message.wants_answer {
    @links.get(message.from)?.is_owed_message == true
  }

  // What it holds from a neighbor is what that neighbor sent, with the time that it arrived.
  claim every id, link in @links {
    (link.latest == (old @links).get(id)?.latest and link.arrived == (old @links).get(id)?.arrived)
      or (id == message.from and link.latest == message and link.arrived == now)
  }

  if @phase is :off or @is_stale(message.news) { return }
  @learn_timing(message.timing)
  if message.charge is some(charge) { @learn_charge(charge) }
  if message.plan.outage is not none { @charge_since = max(@charge_since, message.plan.at + 1) }

  // It has had a link to each dependency from the start, so a new neighbor is a dependent.
  edit link = @links.get_or_insert(message.from, Link { is_dependency: false })
  if message.wants_answer { link.is_owed_message = true }
  keeps_latest =
    link.latest is some(latest) and (latest.sent > message.sent or is_slow_relay(message, now))
  if not keeps_latest {
    link.latest = message
    link.arrived = now
  }

  @learn(now, message.news)
}

// Readings mustn't hold up a start, as they would if such a message replaced timely word.
fn is_slow_relay(message: Message, now: Int) -> Bool {
  message.is_relay and message.is_ready and now - message.sent > max_travel_time
}

fn Node.learn_charge(edit self, charge: Charge) {
  if @charge is some(held) and held.at >= charge.at { return }
  @charge = charge
  @has_new_charge = true
}

// Takes in a reading, and revises the plan in the light of it and of what the neighbors have said.
fn Node.learn(edit self, now: Int, reading: News) {
  proved require not @is_stale(reading)

  (news, earlier) = if reading.at > @news.at { (reading, @news) } else { (@news, reading) }
  agreed = max(@agreed, @agreed_by_dependencies(news))
  var unsettled = @unsettled
  keep_if_worse(edit unsettled, earlier, news)
  unsettled.retain(kept => kept.at >= agreed)
  plan = @choose_plan(news, agreed, unsettled)
  if (news, plan, agreed) != (@news, @plan, @agreed) { @has_changed = true }
  if news.at > @news.at { @news_heard_at = now }
  if reading.outage is not none { @charge_since = max(@charge_since, reading.at + 1) }
  @news = news
  @plan = plan
  @agreed = agreed
  @unsettled = unsettled
  @heard = proof_only(@heard + [reading])
}

fn Node.agreed_by_dependencies(self, news: News) -> Int {
  claim result <= news.at
  claim every _, link in @links {
    if link.is_dependency { result <= (link.latest?.agreed else @agreed) }
  }

  var agreed = news.at
  for _, link in @links {
    if link.is_dependency { agreed = min(agreed, link.latest?.agreed else @agreed) }
  }

  agreed
}

// Whether `a` leaves less time than `b`, or the same time and is newer.
fn is_more_urgent(a: News, b: News) -> Bool {
  match (a.outage, b.outage) {
    (some(first), some(second)) if first.dark != second.dark => first.dark < second.dark
    (some(_), none) => true
    (none, some(_)) => false
    else => a.at > b.at
  }
}

// Keeps the newest reading of each estimate that's worse than the news. The worst alone isn't
// enough, since a dependency can move on from that one and get no further than the next.
fn keep_if_worse(edit unsettled: List<News>, reading: News, news: News) {
  if not is_more_urgent(reading, news) { return }
  if unsettled.any(kept => kept.outage == reading.outage and kept.at >= reading.at) { return }
  unsettled.retain(kept => kept.outage != reading.outage)
  unsettled.push(reading)
}

// Bad news counts at once, but good news only when everything beneath this machine has it too. A
// dependency that missed it will still stop at the old time, and this one has to be off by then.
fn Node.choose_plan(self, news: News, agreed: Int, unsettled: [News]) -> News {
  proved require every kept in unsettled { kept.at >= agreed and not @is_stale(kept) }
  claim result == news or not @is_stale(result)

  // Rule 3: a plan is a reading that it was given, and none from before the agreed time.
  claim result == news
    or result == @plan
    or unsettled.has(result)
    or any _, link in @links { link.latest?.plan == result }
  claim result == news or result.at >= agreed
  claim if news.outage is some(newest) {
    result.outage is some(planned) and planned.dark <= newest.dark
  }

  claim every kept in unsettled { not is_relaxed(kept, result) }

  var plan = news
  for kept in unsettled {
    if is_more_urgent(kept, plan) { plan = kept }
  }

  if @plan.at >= agreed and is_more_urgent(@plan, plan) { plan = @plan }
  for _, link in @links {
    if link.is_dependency and link.latest?.plan is some(theirs) {
      is_live = theirs.at >= agreed and not @is_stale(theirs)
      if is_live and is_more_urgent(theirs, plan) { plan = theirs }
    }
  }

  plan
}

// A neighbor's figures only grow, as it learns of more machines, so the largest is the right one.
fn Node.learn_timing(edit self, timing: Timing) {
  before = (@room, @dependents_time, @called_lead)
  match timing {
    :duration(duration) => @dependents_time = max(@dependents_time, duration + handover_time)
    :deadline(window) => {
      @room = max(@room, window.closes)
      @called_lead = max(@called_lead, window.opens)
    }
  }

  if (@room, @dependents_time, @called_lead) != before { @has_changed = true }
}

// Whether a dependency has said that it and everything beneath it are running, and have this news.
// Word that was long on its way doesn't count, since another shutdown may have begun meanwhile.
fn Link.is_ready(self, news: News) -> Bool {
  @latest is some(message)
    and message.is_ready
    and message.agreed >= news.at
    and @arrived - message.sent <= max_travel_time
}

// Whether a dependent can start on this machine. Running isn't enough, since one that missed an
// outage goes on running while what it needs is down.
fn Node.is_ready(self) -> Bool {
  @phase is :running
    and @links.all((_, link) => not link.is_dependency or link.latest?.is_ready == true)
}

// Whether a dependent has said that it's down for this outage. It can't start again behind this
// machine's back, since it would first need this machine to agree that the power has returned.
fn Link.has_confirmed(self, outage: Outage) -> Bool {
  @latest is some(message)
    and message.phase is :off | :waiting
    and message.plan.outage is some(theirs)
    and theirs.began == outage.began
}

// Whether it has a fresh reading of enough charge to start and stop again, should the power fail.
fn Node.has_charge(self, now: Int) -> Bool {
  charge = @charge else return false
  charge.at >= @charge_since
    and now - charge.at <= max_charge_age
    and (charge.is_full or charge.left >= @machine.charge_needed(@room))
}

fn Node.may_start(self, now: Int) -> Bool {
  @news.outage is none
    and @plan.outage is none
    and (not @machine.waits_for_charge or @has_charge(now))
    and @links.all((_, link) => not link.is_dependency or link.is_ready(@news))
}

// How long before dark this machine stops, once its dependents have. The reader holds on for as
// long as its own chain allows, since nobody can revise the estimate after it.
fn Node.lead(self) -> Int {
  if @machine.is_reader { @own_lead() } else { max(@own_lead(), @called_lead) }
}

// When this machine gives up riding out a cut, unless it hears a newer reading by then.
fn Node.gives_up_at(self) -> Int? {
  if @news.outage is none { none } else { @news_heard_at + max_silence }
}

// When the cut in its newest reading will have lasted too long. Its plan may be of an earlier one.
fn Node.ride_ends_at(self) -> Int? { (try @news.outage).began + (try @machine.ride_out_time) }

fn Node.reason_to_stop(self, now: Int) -> StopReason? {
  outage = try @plan.outage
  is_confirmed = @links.all((_, link) => link.is_dependency or link.has_confirmed(outage))
  if is_confirmed and now >= outage.dark - @lead() { return :confirmed }
  if is_confirmed and @gives_up_at() is some(moment) and now >= moment { return :no_fresh_reading }
  if is_confirmed and @ride_ends_at() is some(moment) and now >= moment { return :long_cut }
  if now >= (try @last_safe_moment()) { :last_safe_moment } else { none }
}

spec fn says_down_for(latest: Message?, began: Int) -> Bool {
  latest is some(message)
    and message.phase is :waiting | :off
    and message.plan.outage?.began == began
}

// Whether a dependency's latest message says that it's ready by this news, and took 30 s at most.
spec fn gives_leave(link: Link, news: News) -> Bool {
  link.latest is some(message)
    and message.is_ready
    and message.agreed >= news.at
    and link.arrived <= message.sent + 30
}

// Whether a machine holds a reading, 30 s old at most, of a full battery or enough for its needs.
spec fn is_charged(node: Node, now: Int) -> Bool {
  machine = node.machine
  node.charge is some(charge)
    and charge.at >= node.charge_since
    and now <= charge.at + 30
    and (charge.is_full
      or charge.left >= machine.start_time + machine.stop_time + node.room + machine.margin)
}

spec fn is_blind(node: Node, now: Int) -> Bool {
  node.news.outage is not none and now - node.news_heard_at >= 30
}

// Whether a machine has `rides out`, and the cut in its newest reading began that long ago.
spec fn is_time_up(node: Node, now: Int) -> Bool {
  node.machine.ride_out_time is some(limit)
    and node.news.outage is some(outage)
    and now - outage.began >= limit
}

// Moves to the next phase if it's time to. A machine can move several times in one second, as when
// a stop is due at the end of its start, so call this until it returns none.
pub fn Node.advance(edit self, now: Int) -> Change? {
  claim @plan == old @plan and @news == old @news and identical(@links, old @links)

  // Rules 1 and 3: it stops only for an outage that it has word of from since it started, and only
  // if each dependent has said that it's down for that outage, or no time is left to wait.
  claim if old @phase is :running and @phase is not :running {
    @plan.outage is some(outage)
      and @plan.at >= old @up_since
      and (now + @machine.stop_time + @room >= outage.dark or every _, link in @links {
        link.is_dependency or says_down_for(link.latest, outage.began)
      })
  }

  // Rule 1: the reason that it gives is the true one.
  claim if result is some(:began_stopping(reason)) and @plan.outage is some(outage) {
    match reason {
      :last_safe_moment => now + @machine.stop_time + @room >= outage.dark
      :confirmed | :no_fresh_reading | :long_cut => every id, link in @links {
        @machine.needs.has(id) or says_down_for(link.latest, outage.began)
      }
    }
  }

  // Rules 3, 7 and 9: it stops before a shutdown is due only if it's blind, or else its time is
  // up, and says which just then.
  claim if result is some(:began_stopping(reason)) and @plan.outage is some(outage) {
    (reason is :no_fresh_reading | :long_cut) == (now < outage.dark - @lead())
      and (if reason is :no_fresh_reading { is_blind(self, now) and @news.at >= @up_since })
      and (if reason is :long_cut {
        is_time_up(self, now) and not is_blind(self, now) and @news.at >= @up_since
      })
  }

  // Rules 7 and 9: once either is so and its dependents have confirmed, it does stop.
  claim if old @phase is :running and (is_blind(old self, now) or is_time_up(old self, now)) {
    @plan.outage is some(outage)
      and (@phase is :stopping(_) or any id, link in @links {
        not @machine.needs.has(id) and not says_down_for(link.latest, outage.began)
      })
  }

  // Rule 6: it reports each move that it makes, and a start or a stop takes its full time.
  claim match result {
    none => identical(self, old self)
    some(:began_starting) =>
      old @phase is :waiting and @phase is :starting(until) and until == now + @machine.start_time
    some(:started) => @phase is :running and match old @phase {
      :waiting => @machine.start_time == 0
      :starting(until) => now >= until
      :running | :stopping(_) | :off => false
    }
    some(:began_stopping(_)) =>
      old @phase is :running and @phase is :stopping(until) and until == now + @machine.stop_time
    some(:stopped) => old @phase is :stopping(until) and now >= until and @phase is :off
  }

  // Rule 4: it doesn't wait past its last safe moment.
  claim if old @phase is :running and @plan.outage is some(outage) {
    if now + @machine.stop_time + @room >= outage.dark {
      @phase is :stopping(until) and until == now + @machine.stop_time
    }
  }

  // Rule 5: it starts only if it knows of no outage, and all that it needs have said in time that
  // they're ready.
  claim if old @phase is :waiting and @phase is not :waiting {
    @up_since == now
      and @news.outage is none
      and every id in @machine.needs { @links.get(id) is some(link) and gives_leave(link, @news) }
  }

  // Rule 8: and only on a fresh reading of enough charge, taken since it was switched on and after
  // each outage reading that it has heard.
  claim if old @phase is :waiting and @phase is not :waiting and @machine.waits_for_charge {
    is_charged(old self, now)
      and @charge is some(charge)
      and charge.at >= old @up_since
      and every reading in @heard { reading.outage is none or reading.at < charge.at }
  }

  // A start ends just when its time is up. Outage readings count from its beginning.
  claim if old @phase is :starting(until) {
    @phase == (if now >= until { Phase.running } else { old @phase }) and @up_since == old @up_since
  }

  // Rule 5: given all that, it does start, once it holds no deadline.
  claim if old @phase is :waiting and @news.outage is none and @plan.outage is none {
    @phase is :starting(_) | :running
      or (@machine.waits_for_charge and not is_charged(old self, now))
      or any id, link in @links { @machine.needs.has(id) and not gives_leave(link, @news) }
  }

  change: Change = match @phase {
    :waiting if @may_start(now) => if @machine.start_time == 0 { :started } else { :began_starting }
    :starting(until) if now >= until => :started
    :running => :began_stopping(try @reason_to_stop(now))
    :stopping(until) if now >= until => :stopped
    :waiting | :starting(_) | :stopping(_) | :off => return none
  }

  if @phase is :waiting { @up_since = now }
  @phase = match change {
    :began_starting => :starting(now + @machine.start_time)
    :started => :running
    :began_stopping(_) => :stopping(now + @machine.stop_time)
    :stopped => :off
  }

  @has_changed = true
  change
}

// A machine repeats itself to a neighbor until that neighbor shows that it has the same news, and
// to a dependency until everything beneath has it too, or while a start may hang on its word.
fn Node.wants_answer(self, link: Link) -> Bool {
  if @phase is :off { return false }
  latest = link.latest else return true
  if not link.is_dependency { return latest.news.at < @news.at }
  if latest.agreed < @news.at { return true }
  if @news.outage is not none { return false }
  if @phase is :waiting { return not link.is_ready(@news) }

  // A dependency can become ready long after the news is agreed, and doesn't repeat that unasked.
  // This machine has to learn of it, for the sake of any that are waiting above.
  @phase is :starting(_) | :running and not latest.is_ready
}

// Whether a neighbor has yet to show that it has this news, and for a dependency, all beneath it.
spec fn is_behind(link: Link, news: News) -> Bool {
  latest = link.latest else return true
  (if link.is_dependency { latest.agreed } else { latest.news.at }) < news.at
}

// Whether a start may hang on this dependency's word: the machine's own, or one above it.
spec fn is_awaited(link: Link, phase: Phase, news: News) -> Bool {
  link.is_dependency and news.outage is none and match phase {
    :waiting => not gives_leave(link, news)
    :starting(_) | :running => link.latest?.is_ready != true
    :stopping(_) | :off => false
  }
}

// Returns the messages to send now. A machine's last act is to say that it's off, just once.
pub fn Node.send(edit self, now: Int) -> List<Message> {
  // Rule 2: each dependent gets a deadline that leaves just the room that this machine keeps, the
  // time for its own stop, and 2 s for the confirmation. Each dependency gets a duration.
  claim every message in result {
    match message.timing {
      :deadline(window) =>
        not @machine.needs.has(message.to) and window.closes == @room + @machine.stop_time + 2
      :duration(duration) =>
        @machine.needs.has(message.to) and duration == @dependents_time + @machine.stop_time
    }
  }

  // Rules 1 and 5: it never says that it's down, or running, when it isn't.
  claim every message in result { message.from == @machine.id and message.phase == @phase }

  // Rule 5: it says that it's ready just when it's running, and all it needs said they're ready.
  claim every message in result {
    message.is_ready
      == (@phase is :running
        and every id in @machine.needs { @links.get(id)?.latest?.is_ready == true })
  }

  // Rule 3: it passes on each reading with the time that it was taken, and sending changes none.
  claim every message in result {
    (message.sent, message.news, message.plan, message.agreed) == (now, @news, @plan, @agreed)
  }

  claim (@news, @plan, @agreed, @phase) == old (@news, @plan, @agreed, @phase)

  // Rule 8: the charge goes out unchanged, and a new one to each neighbor that hasn't shown it.
  claim every message in result { message.charge == @charge }
  claim every id, link in old @links {
    if old @has_new_charge and link.latest?.charge != @charge {
      result.any(message => message.to == id)
    }
  }

  // It writes only to neighbors. It tells each of them any change, answers each that has asked,
  // and asks again every 5 s of each that is behind, or whose word a start may hang on.
  claim every message in result { @links.has(message.to) }
  claim every id, link in old @links {
    if old @has_changed or link.is_owed_message { result.any(message => message.to == id) }
  }

  claim every id, link in old @links {
    if @phase is not :off
        and (is_behind(link, @news) or is_awaited(link, @phase, @news))
        and (now >= old @repeat_at or @repeat_at != old @repeat_at) {
      result.any(message => message.to == id and message.wants_answer)
    }
  }

  claim @repeat_at <= max(old @repeat_at, now + 5)

  is_time_to_repeat = now >= @repeat_at
  var messages = List<Message>()
  for id, link in @links {
    is_repeat = is_time_to_repeat and @wants_answer(link)
    if @has_changed or link.is_owed_message or is_repeat {
      messages.push(@message_to(id, link, now))
    } else if @has_new_charge and link.latest?.charge != @charge {
      messages.push(Message { ..@message_to(id, link, now), wants_answer: false, is_relay: true })
    }
  }

  for _, edit link in @links { link.is_owed_message = false }
  if not messages.is_empty() and (@has_changed or is_time_to_repeat) {
    @repeat_at = now + repeat_time
  }

  @has_changed = false
  @has_new_charge = false
  messages
}

fn Node.message_to(self, to: Id, link: Link, now: Int) -> Message {
  timing: Timing = if link.is_dependency {
    :duration(@duration())
  } else {
    :deadline(@window_for_dependents())
  }

  Message {
    from: @machine.id,
    to,
    sent: now,
    news: @news,
    plan: @plan,
    agreed: @agreed,
    phase: @phase,
    is_ready: @is_ready(),
    timing,
    wants_answer: @wants_answer(link),
    charge: @charge,
  }
}

// Whether a wake comes in time for this moment, if that's still ahead.
spec fn wakes_by(wake: Int?, now: Int, moment: Int) -> Bool {
  moment <= now or (wake is some(time) and time <= moment)
}

// The next second after `now` in which this machine may act, even if it hears nothing.
pub fn Node.next_wake(self, now: Int) -> Int? {
  claim if result is some(wake) { wake > now }

  // Rule 4: it doesn't sleep through its last safe moment, or the end of a start or a stop.
  claim if @phase is :running and @plan.outage is some(outage) {
    wakes_by(result, now, outage.dark - @room - @machine.stop_time)
  }

  claim if @phase is :starting(until) | :stopping(until) { wakes_by(result, now, until) }

  // Rule 7: nor through the moment when it gives up on a cut.
  claim if @phase is :running and @news.outage is not none {
    wakes_by(result, now, @news_heard_at + 30)
  }

  // Rule 9: nor through the moment when that cut has lasted too long.
  claim if @phase is :running and @news.outage is some(outage) {
    if @machine.ride_out_time is some(limit) { wakes_by(result, now, outage.began + limit) }
  }

  // Nor through a reading or a repeat that's due.
  claim if @phase is not :off and @machine.is_reader and @news.outage is not none {
    wakes_by(result, now, @news.at + 5)
  }

  claim every _, link in @links {
    if @phase is not :off and (is_behind(link, @news) or is_awaited(link, @phase, @news)) {
      wakes_by(result, now, max(@repeat_at, now + 1))
    }
  }

  // Rule 5: whatever was lost, a running machine that knows of no cut doesn't fall silent for good
  // while its dependents can't start on it.
  claim if @phase is :running and @news.outage is none and result is none { @is_ready() }

  if @phase is :off { return none }
  var wakes = List<Int>()
  if @has_changed { wakes.push(now + 1) }
  if @links.any((_, link) => @wants_answer(link)) { wakes.push(max(@repeat_at, now + 1)) }
  if @phase is :starting(until) | :stopping(until) { wakes.push(until) }
  if @machine.is_reader and @news.outage is not none { wakes.push(@news.at + repeat_time) }
  if @plan.outage is some(outage) { wakes.push(outage.dark - @lead()) }
  if @gives_up_at() is some(moment) { wakes.push(moment) }
  if @ride_ends_at() is some(moment) { wakes.push(moment) }
  if @last_safe_moment() is some(moment) { wakes.push(moment) }
  wakes.filter(wake => wake > now).min()
}
