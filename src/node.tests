const switch_id = 0
const nas_id = 1
const web_id = 2

// The switch reads the battery, the NAS needs the switch, and the web server needs the NAS.
fn chain() -> List<Node> {
  var nodes: List<Node> = [
    Node(Machine { id: switch_id, stop_time: 10, margin: 30, needs: [], is_reader: true }, 0),
    Node(
      Machine { id: nas_id, stop_time: 60, margin: 30, needs: [switch_id], is_reader: false },
      0,
    ),
    Node(Machine { id: web_id, stop_time: 90, margin: 30, needs: [nas_id], is_reader: false }, 0),
  ]

  talk(edit nodes, 0, 20)
  nodes
}

// Runs the nodes for some seconds, and returns what they did. The battery keeps to its last
// estimate, and all that `muted` sends is lost.
fn talk(edit nodes: List<Node>, from: Int, until: Int, muted: Id? = none) -> ignorable List<(
  Int,
  Id,
  Change,
)> {
  var changes = List<(Int, Id, Change)>()
  for now in from..until {
    var messages = List<Message>()
    for edit node in nodes {
      if node.machine.is_reader { node.read_battery(now, node.news.outage) }
      while node.advance(now) is some(change) { changes.push((now, node.machine.id, change)) }
      messages.append(node.send(now))
    }

    for message in messages {
      if message.from != muted { nodes[message.to].hear(now, message) }
    }
  }

  changes
}

// Has the switch read the battery, and spreads the news.
fn spread(edit nodes: List<Node>, now: Int, outage: Outage?) {
  nodes[switch_id].read_battery(now, outage)
  talk(edit nodes, now, now + 4)
}

fn deadlines(nodes: [Node]) -> List<Int> { nodes.filter_map(node => node.deadline()) }

test "durations pass to dependencies, and deadlines to dependents" {
  nodes = chain()
  expect nodes.map(node => node.duration()) == [164, 152, 90]
  expect nodes.map(node => node.room) == [0, 12, 74]
  expect nodes[web_id].called_lead == 194
}

test "machines that are already running learn the same figures" {
  var nodes = chain().map(node => Node(node.machine, 0, is_running: true))
  expect talk(edit nodes, 0, 20) == []
  expect nodes.map(node => (node.duration(), node.room)) == [(164, 0), (152, 12), (90, 74)]
  expect nodes.all(node => node.is_ready())
}

test "deadlines follow the estimate, and are lifted when power returns" {
  var nodes = chain()
  expect deadlines(nodes) == []
  spread(edit nodes, 100, Outage { began: 100, dark: 1000 })
  expect deadlines(nodes) == [1000, 988, 926]
  expect nodes[web_id].last_safe_moment() == 836
  spread(edit nodes, 110, Outage { began: 100, dark: 500 })
  expect deadlines(nodes) == [500, 488, 426]
  spread(edit nodes, 120, none)
  expect deadlines(nodes) == []
}

test "lost news is repeated until it's answered" {
  var nodes = chain()
  expect nodes[switch_id].send(99) == []
  nodes[switch_id].read_battery(100, Outage { began: 100, dark: 1000 })
  expect nodes[switch_id].send(100).size == 1
  expect nodes[switch_id].send(104) == []
  talk(edit nodes, 105, 110)
  expect deadlines(nodes) == [1000, 988, 926]
  for edit node in nodes { expect node.send(200) == [] }
}

test "late news doesn't replace newer news" {
  var nodes = chain()
  nodes[switch_id].read_battery(100, Outage { began: 100, dark: 1000 })
  late = nodes[switch_id].send(100)[0]
  spread(edit nodes, 110, none)
  nodes[nas_id].hear(114, late)
  expect nodes[nas_id].deadline() is none
}

test "a shutdown begins when the battery has just what the chain needs, and goes in order" {
  var nodes = chain()
  expect nodes.all(node => node.phase == :running)
  spread(edit nodes, 100, Outage { began: 100, dark: 1000 })
  expect talk(edit nodes, 104, 1000) == [
    (806, web_id, :began_stopping(:confirmed)),
    (896, web_id, :stopped),
    (897, nas_id, :began_stopping(:confirmed)),
    (957, nas_id, :stopped),
    (958, switch_id, :began_stopping(:confirmed)),
    (968, switch_id, :stopped),
  ]
}

test "without a confirmation, a machine waits for its last safe moment" {
  var nodes = chain()
  spread(edit nodes, 100, Outage { began: 100, dark: 1000 })
  expect talk(edit nodes, 104, 1000, muted: web_id)[2..] == [
    (928, nas_id, :began_stopping(:last_safe_moment)),
    (988, nas_id, :stopped),
    (989, switch_id, :began_stopping(:confirmed)),
    (999, switch_id, :stopped),
  ]
}

test "a better estimate puts off the rest of a shutdown" {
  var nodes = chain()
  spread(edit nodes, 100, Outage { began: 100, dark: 1000 })
  talk(edit nodes, 104, 850)
  spread(edit nodes, 850, Outage { began: 100, dark: 2000 })
  expect talk(edit nodes, 854, 1807)
    == [(896, web_id, :stopped), (1806, nas_id, :began_stopping(:confirmed))]
}

test "only a newer reading ends a silence, and giving up moves no deadline" {
  var nodes = chain()
  older = cut_power(edit nodes)
  talk(edit nodes, 104, 107)
  newest = nodes[nas_id].message_to(web_id, nodes[nas_id].links[web_id], 107)
  expect (older.news.at, newest.news.at, nodes[web_id].news.at) == (100, 105, 105)

  nodes[web_id].hear(130, Message { ..each(older, newest), sent: 129 })
  expect nodes[web_id].advance(135) is none
  expect nodes[web_id].advance(136) == :began_stopping(:no_fresh_reading)
  expect nodes[web_id].deadline() == 326
}

test "a machine doesn't start until what it needs says that it's running" {
  var nodes = chain()
  nodes[web_id] = Node(nodes[web_id].machine, 50)
  expect talk(edit nodes, 50, 100, muted: nas_id) == []

  // Its news goes down to the switch, and the agreement comes back up.
  expect talk(edit nodes, 100, 110) == [(104, web_id, :started)]
}

test "a slow message replaces an earlier timely one, but not a later one" {
  var nodes = chain()
  nodes[web_id].lose_power()
  nodes[web_id].switch_on(50)
  talk(edit nodes, 50, 53)
  ready = nodes[nas_id].message_to(web_id, nodes[nas_id].links[web_id], 100)

  (slow_sent, may_start) = each((99, true), (101, false))
  nodes[web_id].hear(101, ready)
  nodes[web_id].hear(140, Message { ..ready, sent: slow_sent })
  expect nodes[web_id].may_start(140) == may_start
}

// Cuts the power at 100, and returns a message that the NAS sends the web server during the outage.
fn cut_power(edit nodes: List<Node>) -> Message {
  spread(edit nodes, 100, Outage { began: 100, dark: 400 })
  nodes[nas_id].message_to(web_id, nodes[nas_id].links[web_id], 104)
}

fn restart_all(edit nodes: List<Node>, now: Int) -> ignorable List<(Int, Id, Change)> {
  for edit node in nodes { node.switch_on(now) }
  talk(edit nodes, now, now + 10)
}

test "a message from an earlier outage doesn't stop a restarted machine" {
  var nodes = chain()
  late = cut_power(edit nodes)
  talk(edit nodes, 104, 400)
  expect restart_all(edit nodes, 500)
    == [(500, switch_id, :started), (501, nas_id, :started), (502, web_id, :started)]

  nodes[web_id].hear(510, late)
  expect talk(edit nodes, 510, 1000) == []
}

test "a message from an outage that came and went before a machine's start doesn't stop it" {
  var nodes = chain()
  nodes[web_id].lose_power()
  nodes[web_id].switch_on(50)
  talk(edit nodes, 50, 53)
  expect nodes[web_id].phase == :waiting
  ready = nodes[nas_id].message_to(web_id, nodes[nas_id].links[web_id], 53)
  var others = copy nodes
  late = cut_power(edit others)

  nodes[web_id].hear(54, ready)
  expect nodes[web_id].advance(500) == :started
  nodes[web_id].hear(501, late)
  expect nodes[web_id].advance(501) is none
}

test "a confirmation from an earlier outage doesn't count in this one" {
  var nodes = chain()
  _ = cut_power(edit nodes)
  talk(edit nodes, 104, 400)
  late = nodes[nas_id].links[web_id].latest else panic("no confirmation")
  expect late.phase == :off
  restart_all(edit nodes, 500)

  spread(edit nodes, 600, Outage { began: 600, dark: 1000 })
  nodes[nas_id].hear(604, late)
  expect nodes[nas_id].advance(927) is none
  expect nodes[nas_id].advance(928) == :began_stopping(:last_safe_moment)
}

test "a machine that's still waiting to start confirms at once" {
  var nodes = chain()
  nodes[web_id].lose_power()
  nodes[web_id].switch_on(99)
  nodes[switch_id].read_battery(100, Outage { began: 100, dark: 400 })
  expect talk(edit nodes, 100, 207) == [(206, nas_id, :began_stopping(:confirmed))]
}

test "one round of messages takes deadlines up a whole chain" {
  var nodes = chain().map(node => Node(node.machine, 0))
  for id in [web_id, nas_id] {
    for message in (copy nodes[id]).send(0) { nodes[message.to].hear(0, message) }
  }

  nodes.reverse()
  expect pass_deadlines_up(edit nodes, 1)
  expect nodes.map(node => node.room) == [74, 12, 0]
}

// Runs a group for some seconds with no message lost, and returns what its machines did.
fn pass_time(edit group: Group, seconds: Int, dark: Int?) -> ignorable List<(Id, Change)> {
  var changes = List<(Id, Change)>()
  for _ in 0..seconds {
    group.tick(dark)
    first_new = group.sent.size
    for id in 0..group.nodes.size {
      group.switch_on(id)
      group.read_battery(id)
      while group.advance(id) is some(change) { changes.push((id, change)) }
      group.send(id)
    }

    for index in first_new..group.sent.size { group.deliver(index) }
  }

  changes
}

test "the group that the proofs are about does stop and restart, and can hear old messages again" {
  var group = Group(chain().map(node => node.machine), [0, 12, 74])
  starts: List<(Id, Change)> = [(switch_id, :started), (nas_id, :started), (web_id, :started)]
  expect pass_time(edit group, 20, none) == starts
  expect pass_time(edit group, 280, 300) == [
    (web_id, :began_stopping(:confirmed)),
    (web_id, :stopped),
    (nas_id, :began_stopping(:confirmed)),
    (nas_id, :stopped),
    (switch_id, :began_stopping(:confirmed)),
    (switch_id, :stopped),
  ]

  expect pass_time(edit group, 20, none) == starts
  for index in 0..group.sent.size { group.deliver(index) }
  expect pass_time(edit group, 300, none) == []
}

// A web server that was switched on at 50, and lacks only 194 s of charge. It comes with a message
// from the NAS, which is ready by news from 100.
fn waiting_for_charge() -> (Node, Message) {
  nodes = chain()
  news = News { at: 100, outage: none }
  message = nodes[nas_id].message_to(web_id, nodes[nas_id].links[web_id], 110)
  ready = Message { ..message, news, plan: news, agreed: 100 }
  var web = Node(Machine { ..nodes[web_id].machine, waits_for_charge: true }, 50)
  web.hear(111, ready)
  (web, ready)
}

test "a machine needs a reading of enough charge or a full battery, 30 s old at most" {
  (charge, may_start) = each(
    (Charge { at: 81, left: 194, is_full: false }, true),
    (Charge { at: 81, left: 193, is_full: false }, false),
    (Charge { at: 81, left: 1, is_full: true }, true),
    (Charge { at: 80, left: 194, is_full: true }, false),
  )
  (waiting, ready) = waiting_for_charge()
  var web = waiting
  expect not web.may_start(111)
  web.hear(111, Message { ..ready, charge })
  expect web.may_start(111) == may_start
}

test "a machine has no use for a charge from before it was switched on, or before a known outage" {
  (waiting, ready) = waiting_for_charge()
  var web = waiting
  charged = Message { ..ready, charge: Charge { at: 95, left: 600, is_full: true } }
  web.hear(111, charged)
  expect web.may_start(111)

  cut = News { at: 96, outage: Outage { began: 96, dark: 696 } }
  match each(0..3) {
    0 => web.hear(111, Message { ..ready, sent: 97, news: cut, plan: cut, agreed: 96 })
    1 => web.hear(111, Message { ..ready, sent: 101, plan: cut, agreed: 96 })
    else => {
      web.lose_power()
      web.switch_on(100)
    }
  }

  web.hear(111, charged)
  expect not web.may_start(111)
  web.hear(111, Message { ..ready, charge: Charge { at: 100, left: 596, is_full: false } })
  expect web.may_start(111)
}

test "the group that the proofs are about can wait for charge, and take time to start" {
  machines = chain().map(node => Machine { ..node.machine, start_time: 5, waits_for_charge: true })
  var group = Group(machines, [0, 12, 74])
  expect pass_time(edit group, 20, none) == []
  group.read_charge(switch_id, 107, false)
  expect pass_time(edit group, 20, none) == [
    (switch_id, :began_starting),
    (switch_id, :started),
    (nas_id, :began_starting),
    (nas_id, :started),
  ]
}
