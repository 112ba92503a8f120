// Proves rule 2 along a chain in which each machine needs the next, from what they send to the
// deadlines that they keep. The command calls none of this.
part of node

// Whether `dependency` knows of `dependent` and has something to say, and that one will listen.
spec fn can_tell(dependency: Node, dependent: Node) -> Bool {
  dependency.has_changed
    and dependency.links.has(dependent.machine.id)
    and not dependency.machine.needs.has(dependent.machine.id)
    and dependent.phase is not :off
    and (dependency.news.outage is none or dependency.news.at >= dependent.up_since)
}

// Has a machine send, and one dependent hear its message. Returns whether a deadline got there.
fn pass_deadline(edit dependency: Node, edit dependent: Node, now: Int) -> Bool {
  claim if can_tell(old dependency, old dependent) { result }
  claim if result {
    dependent.room == max(old dependent.room, dependency.room + dependency.machine.stop_time + 2)
  }

  claim dependency.room == old dependency.room and dependency.machine == old dependency.machine

  messages = dependency.send(now)
  message = messages.first_where(sent => sent.to == dependent.machine.id) else return false
  is_heeded = dependent.phase is not :off and not dependent.is_stale(message.news)
  dependent.hear(now, message)
  is_heeded and message.timing is :deadline(_)
}

// Passes deadlines from the last machine to the first, and returns whether they all got there. If
// so, whatever else each had heard, the rest can all stop after the first one's deadline.
pub fn pass_deadlines_up(edit chain: [Node], now: Int) -> Bool {
  require chain.size > 0
  claim if result and chain[0].plan.outage is some(outage) {
    chain[0].deadline() is some(deadline)
      and deadline + chain[1..].sum(node => node.machine.stop_time) <= outage.dark
  }

  for i in reverse 1..chain.size {
    if not pass_deadline(edit chain[i], edit chain[i - 1], now) { return false }
  }

  proof deadline_leaves_room(chain)
  true
}

// Rule 2, along a chain in which each machine needs the next and has heard that one's deadline:
// after the first one's deadline, all the others can stop, one after another, before dark.
pub proof fn deadline_leaves_room(chain: [Node]) {
  require chain.size > 0
  require every i in 1..chain.size {
    chain[i - 1].room >= chain[i].room + chain[i].machine.stop_time
  }

  claim if chain[0].plan.outage is some(outage) {
    chain[0].deadline() is some(deadline)
      and deadline + chain[1..].sum(node => node.machine.stop_time) <= outage.dark
  }

  room_covers_chain(chain)
}

proof fn room_covers_chain(chain: [Node]) {
  require chain.size > 0
  require every i in 1..chain.size {
    chain[i - 1].room >= chain[i].room + chain[i].machine.stop_time
  }

  claim chain[0].room >= chain[1..].sum(node => node.machine.stop_time)

  if chain.size > 1 { room_covers_chain(chain[1..]) }
}
