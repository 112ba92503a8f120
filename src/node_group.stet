// Proves what machines do together, on a network that may lose, delay, reorder or repeat any
// message. A Group's methods are the things that can happen, and its claims hold after any series
// of them. The command calls none of this.
part of node

pub type Group {
  nodes: List<Node>,       // by id
  power: List<News>,       // the truth for each second so far, the last of which is now
  sent: List<Message>,     // every message so far
  charges: List<Charge>,   // every reading of the charge so far
  cleared: List<Int>,      // by id: the time of the news on which each machine last started
  enough_room: List<Int>,  // by id: any figures that `is_enough` accepts
}
  claim @power.size > 0 and every at, truth in @power { truth.at == at }

  // Every reading that's held or on its way is what the battery gave at the time that it names.
  claim every message in @sent {
    is_true(message.news, @power) and is_true(message.plan, @power)
  }
  claim every id, node in @nodes {
    node.machine.id == id
      and node.up_since < @power.size
      and is_true(node.news, @power)
      and is_true(node.plan, @power)
      and holds_only(node, @sent)
  }
  claim every node in @nodes {
    every reading in node.heard { is_true(reading, @power) }
  }

  // So is every charge, and it was read on mains power.
  claim every charge in @charges {
    0 <= charge.at < @power.size and @power[charge.at].outage is none
  }
  claim every message in @sent { was_read(message.charge, @charges) }
  claim every node in @nodes { was_read(node.charge, @charges) }

  // An outage has no break in it.
  claim every at, truth in @power {
    if truth.outage is some(outage) {
      0 <= outage.began <= at
        and every during in outage.began..at { @power[during].outage is not none }
    }
  }

  // No plan is newer than the news that goes with it, and no message is ahead of its sender.
  claim every node in @nodes { node.plan.at <= node.news.at and holds_nothing_newer(node) }
  claim every message in @sent {
    message.from < @nodes.size
      and message.plan.at <= message.news.at <= @nodes[message.from].news.at
      and message.agreed <= @nodes[message.from].agreed
  }

  // A machine that's at work started on news of mains power. All that it needs have agreed on that
  // news, and it hasn't said that it's down since it had any that's newer.
  claim @cleared.size == @nodes.size
  claim every id, node in @nodes {
    if is_at_work(node.phase) {
      0 <= @cleared[id] < @power.size
        and @power[@cleared[id]].outage is none
        and every need in node.machine.needs {
          need < @nodes.size and @nodes[need].agreed >= @cleared[id]
        }
    }
  }
  claim every message in @sent {
    if is_at_work(@nodes[message.from].phase) and not is_at_work(message.phase) {
      message.news.at <= @cleared[message.from]
    }
  }

  // What a machine has agreed on, all that it needs have too.
  claim every node in @nodes {
    every need in node.machine.needs { need < @nodes.size and @nodes[need].agreed >= node.agreed }
  }

  // Rule 2: short of a restart, a machine relaxes its deadline only when each of its dependencies
  // has given up the reading behind it for a newer one.
  claim every method except [switch_on] {
    @nodes.size == old @nodes.size and every id, before in old @nodes {
      if is_relaxed(before.plan, @nodes[id].plan) {
        every need in before.machine.needs { @nodes[need].plan.at > before.plan.at }
      }
    }
  }

  // Deadlines go only to dependents and durations only to dependencies, and no machine asks for or
  // keeps more room than is enough.
  claim is_enough(@enough_room, @nodes.map(node => node.machine))
  claim every id, node in @nodes {
    node.room <= @enough_room[id] and every other, link in node.links {
      other < @nodes.size and (link.is_dependency or @nodes[other].machine.needs.has(id))
    }
  }
  claim every message in @sent {
    message.to < @nodes.size and match message.timing {
      :deadline(window) => @nodes[message.to].machine.needs.has(message.from)
        and window.closes <= @enough_room[message.to]
      :duration(_) => @nodes[message.from].machine.needs.has(message.to)
    }
  }

// Whether each machine's room has time for each of its dependencies to get a confirmation, stop,
// and leave its own room. The least such figures are each machine's slowest chain of dependencies.
spec fn is_enough(room: [Int], machines: [Machine]) -> Bool {
  room.size == machines.size and every id, machine in machines {
    room[id] >= 0 and every need in machine.needs {
      need < machines.size and room[id] >= 2 + machines[need].stop_time + room[need]
    }
  }
}

spec fn is_at_work(phase: Phase) -> Bool { phase is :starting(_) | :running | :stopping(_) }

spec fn holds_nothing_newer(node: Node) -> Bool {
  every _, link in node.links {
    if link.latest is some(message) { message.news.at <= node.news.at }
  }
}

spec fn is_true(reading: News, power: [News]) -> Bool {
  0 <= reading.at < power.size and power[reading.at] == reading
}

spec fn was_read(held: Charge?, charges: [Charge]) -> Bool {
  if held is some(charge) { charges.has(charge) } else { true }
}

// Whether all that a machine holds from its neighbors is among these messages.
spec fn holds_only(node: Node, sent: [Message]) -> Bool {
  every _, link in node.links {
    if link.latest is some(message) { sent.has(message) }
  }
}

pub fn Group.new(
  machines: [Machine],
  take enough_room: List<Int>,
  is_running: Bool = false,
) -> Group {
  proved require every id, machine in machines { machine.id == id }
  proved require is_enough(enough_room, machines)

  Group {
    nodes: machines.map(machine => Node(machine, 0, is_running)),
    power: [News { at: 0, outage: none }],
    sent: [],
    charges: [],
    cleared: List.filled(machines.size, 0),
    enough_room,
  }
}

fn Group.now(self) -> Int { @power.size - 1 }

// A second passes, in which the battery gives this estimate, or none if the mains is on.
pub fn Group.tick(edit self, dark: Int?) {
  at = @power.size
  began = @power[at - 1].outage?.began else at
  @power.push(News { at, outage: dark.map(estimate => Outage { began, dark: estimate }) })
}

pub fn Group.read_battery(edit self, id: Id) {
  now = @now()
  if @nodes[id].machine.is_reader { @nodes[id].read_battery(now, @power[now].outage) }
}

// The battery may show any charge.
pub fn Group.read_charge(edit self, id: Id, left: Int, is_full: Bool) {
  charge = Charge { at: @now(), left, is_full }
  if @nodes[id].machine.is_reader and @power[charge.at].outage is none {
    @charges.push(charge)
    @nodes[id].read_charge(charge)
  }
}

pub fn Group.switch_on(edit self, id: Id) {
  now = @now()
  if @power[now].outage is none and @nodes[id].phase is :off { @nodes[id].switch_on(now) }
}

pub fn Group.lose_power(edit self, id: Id) { @nodes[id].lose_power() }

pub fn Group.send(edit self, id: Id) {
  now = @now()
  @sent.append(@nodes[id].send(now))
}

// Any message that was ever sent may arrive, even one that has arrived before.
pub fn Group.deliver(edit self, index: Size) {
  message = @sent[index]
  now = @now()
  @nodes[message.to].hear(now, message)

  // Its new plan is its old one, a reading that it heard, or a neighbor's plan, and all are true.
  prove holds_only(@nodes[message.to], @sent)
  prove is_true(@nodes[message.to].news, @power)
  prove is_true(@nodes[message.to].plan, @power)
}

pub fn Group.advance(edit self, id: Id) -> Change? {
  // Rule 3: it stops only for an outage that really was under way at some time since it last
  // started, and by an estimate that the battery gave then.
  claim if result is some(:began_stopping(_)) {
    @nodes[id].plan.outage is some(outage)
      and old @nodes[id].up_since <= @nodes[id].plan.at < @power.size
      and @power[@nodes[id].plan.at].outage == outage
  }

  // Rules 3 and 9: `rides out` stops it only if the power really failed that long ago, and stayed
  // off until its newest reading, which is from since it last started.
  claim if result is some(:began_stopping(:long_cut)) {
    @nodes[id].machine.ride_out_time is some(limit)
      and @nodes[id].news.outage is some(outage)
      and 0 <= outage.began <= @now() - limit
      and max(outage.began, old @nodes[id].up_since) <= @nodes[id].news.at <= @now()
      and every at in outage.began..@nodes[id].news.at + 1 { @power[at].outage is not none }
  }

  // Rule 8: it begins to start only if the battery really showed enough, in the last 30 s and
  // since the machine was switched on.
  claim if old @nodes[id].phase is :waiting
      and result is not none
      and @nodes[id].machine.waits_for_charge {
    @nodes[id].charge is some(charge)
      and @charges.has(charge)
      and max(@now() - 30, old @nodes[id].up_since) <= charge.at <= @now()
      and is_charged(old @nodes[id], @now())
  }

  // Rule 2: it never takes a dependent by surprise with a reading that the dependent has heard.
  // That one is counting on no more battery than this one is.
  claim if result is some(:began_stopping(_)) {
    every other in @nodes {
      if other.machine.needs.has(id) and other.heard.has(@nodes[id].plan) {
        not is_relaxed(@nodes[id].plan, other.plan)
      }
    }
  }

  // Rule 1: a confirmation is still true when it's used, even by a machine that gives up early.
  // No dependent that it has ever heard from is starting, running or stopping.
  claim if result is some(:began_stopping(:confirmed | :no_fresh_reading | :long_cut)) {
    every other, _ in @nodes[id].links {
      @nodes[id].machine.needs.has(other) or not is_at_work(@nodes[other].phase)
    }
  }

  // Rules 1 and 2: it gives up on its dependents only when it has to. By its plan, the battery has
  // no more left than this stop and the slowest chain beneath it take.
  claim if result is some(:began_stopping(:last_safe_moment)) {
    @nodes[id].plan.outage is some(outage)
      and outage.dark - @now() <= @nodes[id].machine.stop_time + @enough_room[id]
  }

  now = @now()
  was_waiting = @nodes[id].phase is :waiting
  change = @nodes[id].advance(now)
  if was_waiting and change is not none { @cleared[id] = @nodes[id].news.at }
  change
}
