// Proves what machines do together, on a network that may lose, delay, reorder or repeat any
// message. A Group's methods are the things that can happen, and its claims hold after any series
// of them. The command calls none of this.
part of node

pub type Group {
  nodes: List<Node>,    // by id
  power: List<News>,    // the truth for each second so far, the last of which is now
  sent: List<Message>,  // every message so far
}
  claim @power.size > 0 and every at, truth in @power { truth.at == at }

  // Every reading that's held or on its way is what the battery gave at the time that it names.
  claim every message in @sent {
    is_true(message.news, @power) and is_true(message.plan, @power)
  }
  claim every id, node in @nodes {
    node.machine.id == id
      and node.up_since < @power.size
      and is_true(node.news, @power)
      and is_true(node.plan, @power)
      and holds_only(node, @sent)
  }

spec fn is_true(reading: News, power: [News]) -> Bool {
  0 <= reading.at < power.size and power[reading.at] == reading
}

// Whether all that a machine holds from its neighbors is among these messages.
spec fn holds_only(node: Node, sent: [Message]) -> Bool {
  every _, link in node.links {
    if link.latest is some(message) { sent.has(message) }
  }
}

pub fn Group.new(machines: [Machine]) -> Group {
  proved require every id, machine in machines { machine.id == id }

  Group {
    nodes: machines.map(machine => Node(machine, 0)),
    power: [News { at: 0, outage: none }],
    sent: [],
  }
}

fn Group.now(self) -> Int { @power.size - 1 }

// A second passes, in which the battery gives this estimate, or none if the mains is on.
pub fn Group.tick(edit self, dark: Int?) {
  at = @power.size
  began = @power[at - 1].outage?.began else at
  @power.push(News { at, outage: dark.map(estimate => Outage { began, dark: estimate }) })
}

pub fn Group.read_battery(edit self, id: Id) {
  now = @now()
  if @nodes[id].machine.is_reader { @nodes[id].read_battery(now, @power[now].outage) }
}

pub fn Group.switch_on(edit self, id: Id) {
  now = @now()
  if @power[now].outage is none and @nodes[id].phase is :off { @nodes[id].switch_on(now) }
}

pub fn Group.lose_power(edit self, id: Id) { @nodes[id].lose_power() }

pub fn Group.send(edit self, id: Id) {
  now = @now()
  @sent.append(@nodes[id].send(now))
}

// Any message that was ever sent may arrive, even one that has arrived before.
pub fn Group.deliver(edit self, index: Size) {
  message = @sent[index]
  @nodes[message.to].hear(message)
}

pub fn Group.advance(edit self, id: Id) -> Change? {
  // Rule 3: it stops only for an outage that really was under way at some time since it last
  // started, and by an estimate that the battery gave then.
  claim if result is some(:began_stopping(_)) {
    @nodes[id].plan.outage is some(outage)
      and old @nodes[id].up_since <= @nodes[id].plan.at < @power.size
      and @power[@nodes[id].plan.at].outage == outage
  }

  now = @now()
  @nodes[id].advance(now)
}
