// Plays the hardware around the nodes: the clock, the battery, its outlets and the network.
import ./network { Network }
import ./node { Charge, Id, Message, Node, Outage, StopReason }
import ./scenario { Scenario }

// The machines first talk this long before the scenario, which is before any fault.
const long_ago = -(1 << 40)

// How long to go on if endless faults keep the machines from settling.
const default_patience = 3600

// What a machine had taken from it before it was off.
pub type Loss =
  | power
  | dependency(Id)
  | still_missing(Id)  // it began to stop, and hadn't had all it needs since an earlier outage

// What it was doing then. An unaware machine was running, and hadn't heard of the outage.
pub type Activity = starting | unaware | running | stopping

pub type Happening =
  | cut(dark: Int)
  | revised(dark: Int)
  | restored
  | battery_empty
  | deadline_set(Id, deadline: Int)
  | deadline_lifted(Id)
  | ignored(Id, from: Id, Outage)  // the first stale message that a machine gets about an outage
  | began_stopping(Id, StopReason, deadline: Int)
  | stopped(Id)
  | switched_on(Id)
  | began_starting(Id)  // only if its start takes time
  | started(Id)
  | unclean(Id, Loss, Activity)
  | sent(Message, arrives: Int?)

pub data Event { at: Int, what: Happening }

pub data Run {
  events: List<Event>,
  still_waiting: List<Id>,  // the machines that had power at the end, but hadn't started
}

// The machines that had an unclean stop, in the order of their first.
pub fn Run.harmed(self) -> List<Id> {
  ids = @events.filter_map(event => if event.what is :unclean(id, _, _) { id } else { none })
  Set.of(ids).keys()
}

// A machine is stranded while it's at work without something that it needs.
type Stranding =
  | not_stranded
  | listed        // under this outage, which covers its further losses
  | carried_over  // from an earlier outage, and not yet listed under this one

type World {
  nodes: List<Node>,
  wakes: List<Int?>,  // when each node next needs a turn
  strandings: List<Stranding>,
  network: Network,
  outage: Outage? = none,  // the truth, which the nodes may not know
  power_changes_done: Size = 0,
  ignored: Set<(Id, Int)> = Set(),  // each machine, with when the outage that it ignored began
  events: List<Event> = [],
  records_messages: Bool,
  last_progress: Int = 0,
}

fn World.new(scenario: Scenario, records_messages: Bool) -> World {
  World {
    nodes: scenario.machines.map(machine => Node(machine, long_ago, is_running: true)),
    wakes: List.filled(scenario.machines.size, some(long_ago)),
    strandings: List.filled(scenario.machines.size, Stranding.not_stranded),
    network: Network(scenario.faults, scenario.seed),
    records_messages,
  }
}

fn World.record(edit self, now: Int, what: Happening) {
  if now < 0 { return }
  @events.push(Event { at: now, what })
  if what is not :sent(_, _) { @last_progress = now }
}

// One second. The battery lasts to the end of it, so a stop that ends just at dark is clean.
fn World.tick(edit self, scenario: Scenario, now: Int) {
  @change_power(scenario, now)
  @read_battery(scenario, now)

  @deliver_messages(now)
  events_before_turns = @events.size
  @finish_stops(scenario, now)
  for id in 0..@nodes.size {
    if @is_due(id, now) { @take_turn(id, now) }
  }

  if @events.size > events_before_turns { @find_stranded(scenario, now, events_before_turns) }
  if @outage?.dark == now { @black_out(now) }
}

fn World.change_power(edit self, scenario: Scenario, now: Int) {
  change = scenario.power.get(@power_changes_done) else return
  if change.at != now { return }
  @power_changes_done += 1
  @outage = change.outage
  @record(now, match change.outage {
    some(Outage { began, dark }) => if began == now { :cut(dark) } else { :revised(dark) }
    none => :restored
  })

  if change.outage?.began == now {
    for edit stranding in @strandings {
      if stranding is :listed { stranding = :carried_over }
    }
  }

  for id in 0..@nodes.size { @switch_on_if_off(id, now) }
}

fn World.read_battery(edit self, scenario: Scenario, now: Int) {
  is_charge_due = @next_charge_reading(scenario, now) == now
  for id, machine in scenario.machines {
    if not machine.is_reader { continue }
    @inform(id, now, (edit reader, outage) => reader.read_battery(now, outage))
    if is_charge_due and scenario.battery is some(battery) {
      left = battery.charge(scenario.power, now)
      @nodes[id].read_charge(Charge { at: now, left, is_full: left == battery.full })
    }
  }
}

// When the charge is next read, at `from` or later. That's every 5 s from the power's return, but
// the readings that no machine could use are left out, so that quiet months take no time.
fn World.next_charge_reading(self, scenario: Scenario, from: Int) -> Int? {
  if scenario.battery is none or @outage is not none { return none }
  if not @nodes.any(node => node.needs_charge_readings()) { return none }
  restored = scenario.power[@power_changes_done - 1].at
  restored + (from - restored).round_up(node.repeat_time)
}

// While there's mains power, the outlets switch on any machine that's off.
fn World.switch_on_if_off(edit self, id: Id, now: Int) {
  if @outage is not none or @nodes[id].phase is not :off { return }
  @nodes[id].switch_on(now)
  @wakes[id] = now
  @record(now, :switched_on(id))
}

// Tells a node something, records what that did to its deadline, and gives it a turn.
fn World.inform(edit self, id: Id, now: Int, tell: fn(edit Node, Outage?)) {
  before = @nodes[id].deadline()
  tell(edit @nodes[id], @outage)
  @wakes[id] = now
  match @nodes[id].deadline() {
    after if after == before => {}
    some(deadline) => @record(now, :deadline_set(id, deadline))
    none => @record(now, :deadline_lifted(id))
  }
}

fn World.deliver_messages(edit self, now: Int) {
  while @network.receive(now) is some(message) {
    id = message.to
    if @nodes[id].phase is :off { continue }
    if @nodes[id].is_stale(message.news) and message.news.outage is some(outage) {
      if @ignored.add((id, outage.began)) { @record(now, :ignored(id, message.from, outage)) }
    }

    @inform(id, now, (edit receiver, _) => receiver.hear(now, message))
  }
}

fn World.is_due(self, id: Id, now: Int) -> Bool { @wakes[id] is some(wake) and wake <= now }

// A stop that ends in the second when a dependency's begins is clean, so it has to come first.
fn World.finish_stops(edit self, scenario: Scenario, now: Int) {
  for id in reverse scenario.start_order {
    if not @is_due(id, now) { continue }
    match @nodes[id].phase {
      :stopping(_) => @advance(id, now)
      :starting(_) | :running if scenario.machines[id].stop_time == 0 => @advance(id, now)
      :starting(_) | :running | :waiting | :off => {}
    }
  }
}

fn World.advance(edit self, id: Id, now: Int) {
  while @nodes[id].advance(now) is some(change) {
    @record(now, match change {
      :began_starting => :began_starting(id)
      :started => :started(id)
      :began_stopping(reason) => {
        :began_stopping(id, reason, @nodes[id].deadline() else panic("a stop needs an outage"))
      }
      :stopped => :stopped(id)
    })
  }
}

fn World.take_turn(edit self, id: Id, now: Int) {
  @advance(id, now)
  for message in @nodes[id].send(now) {
    arrives = @network.send(message)
    if @records_messages { @record(now, :sent(message, arrives)) }
  }

  // It comes back in the same second, or a reader could miss an outage that began in the next.
  @switch_on_if_off(id, now)
  @wakes[id] = @nodes[id].next_wake(now)
}

// What a machine is doing, if it has work that needs a clean stop.
fn World.activity(self, id: Id) -> Activity? {
  match @nodes[id].phase {
    :starting(_) => :starting
    :running if @outage is some(outage) and @nodes[id].news.outage?.began != outage.began =>
      :unaware
    :running => :running
    :stopping(_) => :stopping
    :waiting | :off => none
  }
}

// What a machine did in one second.
data Moves { started: Bool = false, began_stopping: Bool = false }

fn World.moves_since(self, first_event: Size) -> List<Moves> {
  var moves = List.filled(@nodes.size, Moves {})
  for event in @events[first_event..] {
    if event.what is :started(id) { moves[id].started = true }
    if event.what is :began_stopping(id, _, _) { moves[id].began_stopping = true }
  }

  moves
}

// What a machine lacks as a second ends, directly or through others.
data Lack {
  missing: Id? = none,        // the first of its needs that isn't running
  still_missing: Id? = none,  // the first that wasn't running when the second began, either
  just_lost: Id? = none,      // the first in the scenario that began to stop in this second
}

fn World.lack(self, needs: [Id], lacks: [Lack], moves: [Moves]) -> Lack {
  var lack = Lack {}
  for need in needs {
    is_missing = @nodes[need].phase is not :running
    was_running = moves[need].began_stopping and not moves[need].started
    if is_missing { lack.missing = lack.missing else need }
    if is_missing and not was_running { lack.still_missing = lack.still_missing else need }
    if moves[need].began_stopping { lack.just_lost = least(lack.just_lost, need) }

    lack.missing = lack.missing else lacks[need].missing
    lack.still_missing = lack.still_missing else lacks[need].still_missing
    lack.just_lost = least(lack.just_lost, lacks[need].just_lost)
  }

  lack
}

// What to list a machine for in this second, if anything. It has no activity if it's down by now.
fn new_harm(
  stranding: Stranding,
  lack: Lack,
  moves: Moves,
  activity: Activity?,
) -> (Loss, Activity)? {
  match stranding {
    :not_stranded => (:dependency(try lack.missing), try activity)
    :listed => none
    :carried_over if lack.just_lost is some(lost) and activity is some(doing) =>
      (:dependency(lost), doing)
    :carried_over if moves.began_stopping => (:still_missing(try lack.still_missing), :stopping)
    :carried_over => none
  }
}

// Records each machine that this second's events have harmed. A dependency is lost as soon as it
// begins to stop.
fn World.find_stranded(edit self, scenario: Scenario, now: Int, first_event: Size) {
  moves = @moves_since(first_event)
  var lacks = List.filled(@nodes.size, Lack {})
  for id in scenario.start_order {
    lacks[id] = @lack(scenario.machines[id].needs, lacks, moves)
    activity = @activity(id)
    if new_harm(@strandings[id], lacks[id], moves[id], activity) is some((loss, doing)) {
      @record(now, :unclean(id, loss, doing))
      @strandings[id] = :listed
    }

    if activity is none or lacks[id].missing is none { @strandings[id] = :not_stranded }
  }
}

fn World.black_out(edit self, now: Int) {
  @record(now, :battery_empty)
  for id in 0..@nodes.size {
    if @activity(id) is some(activity) { @record(now, :unclean(id, :power, activity)) }
    @nodes[id].lose_power()
    @wakes[id] = none
    @strandings[id] = :not_stranded
  }
}

// The next second in which anything can happen.
fn World.next_moment(self, scenario: Scenario, now: Int) -> Int? {
  var next: Int? = none
  for wake in @wakes { next = least(next, wake) }
  if @outage is some(outage) and outage.dark > now { next = least(next, outage.dark) }
  next = least(next, scenario.power.get(@power_changes_done)?.at)
  next = least(next, @next_charge_reading(scenario, now + 1))
  least(next, @network.next_arrival())
}

fn least<T: Ordered + Copy>(a: T?, b: T?) -> T? {
  if a is some(first) and b is some(second) { min(first, second) } else { a else b }
}

// The last moment that a scenario speaks of, or at which its battery may still be filling.
fn last_moment(scenario: Scenario) -> Int {
  recharge_time = scenario.battery?.recharge_time else 0
  power = scenario.power.map(change => change.outage?.dark else (change.at + recharge_time))
  faults = scenario.faults.map(fault => Int(fault.until else fault.at))
  (power + faults).max() else 0
}

// The longest that machines which are getting somewhere can go without showing it.
fn longest_lull(scenario: Scenario, patience: Int) -> Int {
  slowest =
    scenario.machines.map(machine => max(machine.start_time, machine.stop_time)).max() else 0
  delays = scenario.faults.sum(fault => if fault.effect is :delay(delay) { Int(delay) } else { 0 })

  // Word may have to cross every machine. If all faults end, allowing for that costs nothing, since
  // the run is over once the machines fall silent.
  is_endless = scenario.faults.any(fault => fault.until is none)
  slowest + 2 * delays + (if is_endless { patience } else { patience * scenario.machines.size })
}

fn World.finish(take self) -> Run {
  waiting = @nodes.filter(node => node.phase is :waiting)
  Run { still_waiting: waiting.map(node => node.machine.id), events: @events }
}

pub fn run(
  scenario: Scenario,
  records_messages: Bool = false,
  patience: Int = default_patience,
) -> Run {
  script_end = last_moment(scenario)
  lull = longest_lull(scenario, patience)
  var world = World(scenario, records_messages), now = long_ago
  while now <= max(script_end, world.last_progress) + lull {
    world.tick(scenario, now)
    now = world.next_moment(scenario, now) else break
  }

  world.finish()
}
