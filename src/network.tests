import ./node

fn message(from: Id, to: Id, sent: Int) -> Message {
  news = node.News { at: 0, outage: none }
  Message {
    from,
    to,
    sent,
    news,
    plan: news,
    agreed: 0,
    phase: :running,
    is_ready: true,
    timing: :duration(1),
    wants_answer: false,
  }
}

test "a fault strikes only its own link, direction and time" {
  var network = Network([Fault { effect: :lose, from: 1, to: 2, at: 10, until: 20 }], 0)
  expect network.send(message(1, 2, each(10, 19))) is none
  for (from, to, sent) in [(1, 2, 9), (1, 2, 20), (2, 1, 15), (1, 3, 15), (3, 2, 15)] {
    expect network.send(message(from, to, sent)) == sent + 1
  }
}

test "delays add up, and let later messages overtake" {
  var network =
    Network([Fault { effect: :delay(5), from: 1 }, Fault { effect: :delay(3), to: 2 }], 0)
  for sent in [message(1, 2, 0), message(4, 3, 1), message(3, 4, 1)] { network.send(sent) }
  expect network.receive(1) is none
  expect network.receive(2) == message(4, 3, 1)
  expect network.receive(2) == message(3, 4, 1)
  expect network.receive(8) is none and network.next_arrival() == 9
  expect network.receive(9) == message(1, 2, 0)
}

fn fates(share: Percent, seed: Int) -> List<Int?> {
  var network = Network([Fault { effect: :lose, share }], seed)
  var arrivals = List<Int?>()
  for now in 0..1000 { arrivals.push(network.send(message(0, 1, now))) }
  arrivals
}

test "a share of the messages is lost, and the seed says which" {
  expect not fates(0, 1).has(none)
  expect 250 < fates(30, 1).count(arrival => arrival is none) < 350
  expect fates(30, 1) == fates(30, 1) and fates(30, 1) != fates(30, 2)
}
