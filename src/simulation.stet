// Plays the hardware around the nodes: the clock, the battery, its outlets and the network.
// It records what happens, and leaves it to src/harm.stet to say which stops are unclean.
import ./harm { Activity, Harm, Judge, Loss }
import ./network { Network }
import ./node { Charge, Id, Message, Node, Outage, StopReason }
import ./optional { least }
import ./scenario { Scenario }

// The machines first talk this long before the scenario, which is before any fault.
const long_ago = -(1 << 40)

// How long to go on if endless faults keep the machines from settling.
const default_patience = 3600

pub type Happening =
  | cut(dark: Int)
  | revised(dark: Int)
  | restored
  | battery_empty
  | deadline_set(Id, deadline: Int)
  | deadline_lifted(Id)
  | ignored(Id, from: Id, Outage)  // the first stale message that a machine gets about an outage
  | began_stopping(Id, StopReason, deadline: Int)
  | stopped(Id)
  | switched_on(Id)
  | began_starting(Id)  // only if its start takes time
  | started(Id)
  | unclean(Id, Loss, Activity)
  | sent(Message, arrives: Int?)

pub data Event { at: Int, what: Happening }

pub data Run {
  events: List<Event>,
  still_waiting: List<Id>,  // the machines that had power at the end, but hadn't started
}

// The machines that had an unclean stop, in the order of their first.
pub fn Run.harmed(self) -> List<Id> {
  ids = @events.filter_map(event => if event.what is :unclean(id, _, _) { id } else { none })
  Set.of(ids).keys()
}

type World {
  nodes: List<Node>,
  wakes: List<Int?>,  // when each node next needs a turn
  judge: Judge,
  network: Network,
  outage: Outage? = none,  // the truth, which the nodes may not know
  power_changes_done: Size = 0,
  ignored: Set<(Id, Int)> = Set(),  // each machine, with when the outage that it ignored began
  events: List<Event> = [],
  records_messages: Bool,
  last_progress: Int = 0,
}

fn World.new(scenario: Scenario, records_messages: Bool) -> World {
  World {
    nodes: scenario.machines.map(machine => Node(machine, long_ago, is_running: true)),
    wakes: List.filled(scenario.machines.size, some(long_ago)),
    judge: Judge(scenario.machines.size),
    network: Network(scenario.faults, scenario.seed),
    records_messages,
  }
}

fn World.record(edit self, now: Int, what: Happening) {
  if now < 0 { return }
  @events.push(Event { at: now, what })
  if what is not :sent(_, _) { @last_progress = now }
}

fn World.record_harm(edit self, now: Int, harm: Harm) {
  @record(now, :unclean(harm.id, harm.loss, harm.activity))
}

// One second. The battery lasts to the end of it, so a stop that ends just at dark is clean.
fn World.tick(edit self, scenario: Scenario, now: Int) {
  @change_power(scenario, now)
  @read_battery(scenario, now)

  @deliver_messages(now)
  @finish_stops(scenario, now)
  for id in 0..@nodes.size {
    if @is_due(id, now) { @take_turn(id, now) }
  }

  for harm in @judge.end_second(scenario, @nodes, @outage, now) { @record_harm(now, harm) }
  if @outage?.dark == now { @black_out(now) }
}

fn World.change_power(edit self, scenario: Scenario, now: Int) {
  change = scenario.power.get(@power_changes_done) else return
  if change.at != now { return }
  @power_changes_done += 1
  @outage = change.outage
  @record(now, match change.outage {
    some(Outage { began, dark }) => if began == now { :cut(dark) } else { :revised(dark) }
    none => :restored
  })

  for id in 0..@nodes.size { @switch_on_if_off(id, now) }
}

fn World.read_battery(edit self, scenario: Scenario, now: Int) {
  is_charge_due = @next_charge_reading(scenario, now) == now
  @inform(scenario.reader, now, (edit reader, outage) => reader.read_battery(now, outage))
  if is_charge_due and scenario.battery is some(battery) {
    left = battery.charge(scenario.power, now)
    @nodes[scenario.reader].read_charge(Charge { at: now, left, is_full: left == battery.full })
  }
}

// When the charge is next read, at `from` or later. That's every 5 s from the power's return, but
// the readings that no machine could use are left out, so that quiet months take no time.
fn World.next_charge_reading(self, scenario: Scenario, from: Int) -> Int? {
  if scenario.battery is none or @outage is not none { return none }
  if not @nodes.any(node => node.needs_charge_readings()) { return none }
  restored = scenario.power[@power_changes_done - 1].at
  restored + (from - restored).round_up(node.repeat_time)
}

// While there's mains power, the outlets switch on any machine that's off.
fn World.switch_on_if_off(edit self, id: Id, now: Int) {
  if @outage is not none or @nodes[id].phase is not :off { return }
  @nodes[id].switch_on(now)
  @wakes[id] = now
  @record(now, :switched_on(id))
}

// Tells a node something, records what that did to its deadline, and gives it a turn.
fn World.inform(edit self, id: Id, now: Int, tell: fn(edit Node, Outage?)) {
  before = @nodes[id].deadline()
  tell(edit @nodes[id], @outage)
  @wakes[id] = now
  match @nodes[id].deadline() {
    after if after == before => {}
    some(deadline) => @record(now, :deadline_set(id, deadline))
    none => @record(now, :deadline_lifted(id))
  }
}

fn World.deliver_messages(edit self, now: Int) {
  while @network.receive(now) is some(message) {
    id = message.to
    if @nodes[id].phase is :off { continue }
    if @nodes[id].is_stale(message.news) and message.news.outage is some(outage) {
      if @ignored.add((id, outage.began)) { @record(now, :ignored(id, message.from, outage)) }
    }

    @inform(id, now, (edit receiver, _) => receiver.hear(now, message))
  }
}

fn World.is_due(self, id: Id, now: Int) -> Bool { @wakes[id] is some(wake) and wake <= now }

// A stop that ends in the second when a dependency's begins is clean, so it has to come first.
fn World.finish_stops(edit self, scenario: Scenario, now: Int) {
  for id in reverse scenario.start_order {
    if not @is_due(id, now) { continue }
    match @nodes[id].phase {
      :stopping(_) => @advance(id, now)
      :starting(_) | :running if scenario.machines[id].stop_time == 0 => @advance(id, now)
      :starting(_) | :running | :waiting | :off => {}
    }
  }
}

fn World.advance(edit self, id: Id, now: Int) {
  while @nodes[id].advance(now) is some(change) {
    @judge.note(id, change)
    @record(now, match change {
      :began_starting => :began_starting(id)
      :started => :started(id)
      :began_stopping(reason) => {
        :began_stopping(id, reason, @nodes[id].deadline() else panic("a stop needs an outage"))
      }
      :stopped => :stopped(id)
    })
  }
}

fn World.take_turn(edit self, id: Id, now: Int) {
  @advance(id, now)
  for message in @nodes[id].send(now) {
    arrives = @network.send(message)
    if @records_messages { @record(now, :sent(message, arrives)) }
  }

  // It comes back in the same second, or a reader could miss an outage that began in the next.
  @switch_on_if_off(id, now)
  @wakes[id] = @nodes[id].next_wake(now)
}

fn World.black_out(edit self, now: Int) {
  @record(now, :battery_empty)
  for harm in @judge.black_out(@nodes, @outage) { @record_harm(now, harm) }
  for id in 0..@nodes.size {
    @nodes[id].lose_power()
    @wakes[id] = none
  }
}

// The next second in which anything can happen.
fn World.next_moment(self, scenario: Scenario, now: Int) -> Int? {
  var next: Int? = none
  for wake in @wakes { next = least(next, wake) }
  if @outage is some(outage) and outage.dark > now { next = least(next, outage.dark) }
  next = least(next, scenario.power.get(@power_changes_done)?.at)
  next = least(next, @next_charge_reading(scenario, now + 1))
  least(next, @network.next_arrival())
}

// The last moment that a scenario speaks of, or at which its battery may still be filling.
fn last_moment(scenario: Scenario) -> Int {
  recharge_time = scenario.battery?.recharge_time else 0
  power = scenario.power.map(change => change.outage?.dark else (change.at + recharge_time))
  faults = scenario.faults.map(fault => Int(fault.until else fault.at))
  (power + faults).max() else 0
}

// The longest that machines which are getting somewhere can go without showing it.
fn longest_lull(scenario: Scenario, patience: Int) -> Int {
  slowest =
    scenario.machines.map(machine => max(machine.start_time, machine.stop_time)).max() else 0
  delays = scenario.faults.sum(fault => if fault.effect is :delay(delay) { Int(delay) } else { 0 })

  // Word may have to cross every machine. If all faults end, allowing for that costs nothing, since
  // the run is over once the machines fall silent.
  is_endless = scenario.faults.any(fault => fault.until is none)
  slowest + 2 * delays + (if is_endless { patience } else { patience * scenario.machines.size })
}

fn World.finish(take self) -> Run {
  waiting = @nodes.filter(node => node.phase is :waiting)
  Run { still_waiting: waiting.map(node => node.machine.id), events: @events }
}

pub fn run(
  scenario: Scenario,
  records_messages: Bool = false,
  patience: Int = default_patience,
) -> Run {
  script_end = last_moment(scenario)
  lull = longest_lull(scenario, patience)
  var world = World(scenario, records_messages), now = long_ago
  while now <= max(script_end, world.last_progress) + lull {
    world.tick(scenario, now)
    now = world.next_moment(scenario, now) else break
  }

  world.finish()
}
