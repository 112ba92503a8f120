// Makes up scenarios. Their times are short and close together, so that events collide.
import random { Rng }
import ./scenario
import ./simulation

// The seeds for one generated input of a test, which tries `count` scenarios where it would have
// tried one. No two batches share a seed.
pub fn seeds(batch: u16, count: Size) -> List<Int> {
  List.filled_by(count, index => Int(batch) * count + index)
}

// Up to six machines, each linked to an earlier one. They're declared in any order.
pub fn machines(edit dice: Rng) -> Text {
  count = 1 + dice.below(6)
  var lines = List<Text>()
  for id in 0..count {
    var needs = ""
    for other in 0..id {
      if dice.below(3) == 0 { needs.add(" m{other}") }
    }

    if id > 0 { needs = " needs m{dice.below(id)}{needs}" }
    stop_time = dice.choice([0, 1, 2, 5, 20]) else panic("there are choices")
    lines.push("machine m{id} stops in {stop_time}s{needs}\n")
  }

  // A second root, such as storage beside the switch, is reached only through a dependent.
  if count > 1 and dice.below(2) == 0 {
    lines[count - 1] = lines[count - 1].replace("\n", " store\n")
    lines.push("machine store stops in {dice.below(20)}s\n")
  }

  dice.shuffle(edit lines)
  "{lines.join("")}reader m{dice.below(count)}\nmargin {dice.below(3) * dice.below(10)}s\n"
}

fn pause(edit dice: Rng) -> Int {
  1 + dice.below(if dice.below(2) == 0 { 4 } else { 80 })
}

// Up to four outages, which may be close together or too much for the battery. All of them end.
pub fn outages(edit dice: Rng) -> Text {
  var text = "", now = dice.below(3)
  for _ in 0..1 + dice.below(4) {
    var dark = now + dice.below(100)
    text.add("cut at {now}s battery {dark - now}s\n")
    now += pause(edit dice)
    while now <= dark and dice.below(2) == 0 {
      dark = now + dice.below(100)
      text.add("estimate at {now}s battery {dark - now}s\n")
      now += pause(edit dice)
    }

    text.add("restore at {now}s\n")
    now += pause(edit dice)
  }

  text
}

// What a fault can name among these machines: a sender, a receiver, one way of one link, or none.
fn target(edit dice: Rng, machines: Str) -> Text {
  setup = scenario.parse(machines)
  id = dice.below(setup.machines.size)
  name = setup.names[id]
  var targets: List<Text> = ["", "from {name}", "to {name}"]
  if dice.choice(setup.machines[id].needs) is some(need) {
    targets.push("from {name} to {setup.names[need]}")
    targets.push("from {setup.names[need]} to {name}")
  }

  dice.choice(targets) else panic("there are choices")
}

// A loss or a delay among these machines, for the messages that are sent in the given time.
pub fn fault(edit dice: Rng, machines: Str, at: Int, until: Int) -> Text {
  effect = if dice.below(2) == 0 { "lose" } else { "delay {dice.below(200)}s" }
  share = dice.choice([20, 60, 100]) else panic("there are choices")
  "{effect} {share}% {target(edit dice, machines)} at {at}s until {until}s\n"
}

// Up to four faults among these machines, which begin no sooner than `from`. All of them end.
pub fn faults(edit dice: Rng, machines: Str, from: Int) -> Text {
  var text = "seed {dice.below(1000)}\n"
  for _ in 0..dice.below(5) {
    at = from + dice.below(2) * dice.below(200)
    until = at + 1 + dice.below(300)
    text.add(fault(edit dice, machines, at, until))
  }

  text
}

pub fn any_scenario(seed: Int) -> Text {
  var dice = random.new(seed)
  setup = machines(edit dice)
  setup + outages(edit dice) + faults(edit dice, setup, 0)
}

// Like `any_scenario`, but the power may stay off, a fault may never end, and a machine may have no
// link to the rest.
pub fn open_ended(seed: Int) -> Text {
  var dice = random.new(seed)
  setup = machines(edit dice)
  power = outages(edit dice)
  var text = setup + faults(edit dice, setup, 0)
  lines = power.lines()
  for line in lines[..lines.size - dice.below(2)] { text.add("{line}\n") }
  if dice.below(2) == 0 {
    text.add("lose {target(edit dice, setup)} at {dice.below(100)}s\n")
  }

  if dice.below(5) == 0 { text.add("machine tv stops in 1s\n") }
  text
}

// A second after `now` in which one of these machines would start or stop, or the one before that.
// It's often the last, such as the end of a shutdown.
fn busy_moment(edit dice: Rng, text: Str, now: Int) -> Int {
  events = simulation.run(scenario.parse(text)).events.filter(event => {
    event.at > now + 1 and event.what is :began_stopping(_, _, _) | :stopped(_) | :started(_)
  })

  chosen = if dice.below(2) == 0 { events.last() } else { dice.choice(events) }
  event = chosen else return now + pause(edit dice)
  if dice.below(4) == 0 { event.at - 1 } else { event.at }
}

// Up to three outages, in which the power changes just as some machine starts or stops. One machine
// hears nothing of each. All of them end, and so do the faults.
pub fn aimed_scenario(seed: Int) -> Text {
  var dice = random.new(seed)
  drawn = machines(edit dice)

  // The reader is often one that needs nothing, since it then sees the whole shutdown.
  setup: Text = if dice.below(2) == 0 { drawn } else { drawn.cut_text("reader").0 + "reader m0\n" }
  names = scenario.parse(setup).names
  var text = if dice.below(3) == 0 { setup } else { with_start_times(seed, setup) }, cut = 0
  for _ in 0..1 + dice.below(3) {
    deaf = dice.choice(names) else panic("there's a machine")
    text.add("cut at {cut}s battery {dice.below(100)}s\n")
    loss = "lose to {deaf} at {cut}s"
    restore = busy_moment(edit dice, text + loss, cut)
    text.add("{loss} until {restore}s\nrestore at {restore}s\n")
    cut = busy_moment(edit dice, text, restore)
  }

  text
}

// Gives most of a scenario's machines a start time.
pub fn with_start_times(seed: Int, text: Str) -> Text {
  var dice = random.new(-1 - seed), changed = ""
  for line in text.lines() {
    start_time = dice.choice([0, 1, 3, 15, 50]) else panic("there are choices")
    (before, needs) = line.cut_text(" needs")
    changed.add(before)
    if line.starts_with("machine") { changed.add(" starts in {start_time}s") }
    changed.add(if needs is some(names) { " needs{names}\n" } else { "\n" })
  }

  changed
}

// Gives a scenario start times and a battery that recharges, which may be too small for some
// machines. Some of its cuts get the charge held then, and any machine with no link is left out.
pub fn stormy(seed: Int, text: Str) -> Text {
  var dice = random.new(-1 - seed), changed = ""
  lines = text.lines()
  for index, line in lines {
    if line.starts_with("machine tv") { continue }

    // An estimate is refused if the battery has run out by then.
    is_revised = lines.get(index + 1) is some(next) and next.starts_with("estimate")
    keeps_battery = is_revised or not line.starts_with("cut") or dice.below(2) == 0
    changed.add("{if keeps_battery { line } else { line.cut_text(" battery").0 }}\n")
  }

  recharge_time = 1 + dice.below(if dice.below(3) == 0 { 20 } else { 600 })
  with_start_times(seed, "{changed}battery {1 + dice.below(200)}s recharges in {recharge_time}s")
}

// Gives `rides out` to most of a scenario's machines. Any start times have to be there already.
pub fn with_ride_outs(seed: Int, text: Str) -> Text {
  var dice = random.new(seed + (1 << 40)), changed = ""
  for line in text.lines() {
    (before, needs) = line.cut_text(" needs")
    changed.add(before)
    if line.words().list() is ["machine", name, ..] and not text.contains("reader {name}\n") {
      if dice.below(4) > 0 { changed.add(" rides out {pause(edit dice) - 1}s") }
    }

    changed.add(if needs is some(names) { " needs{names}\n" } else { "\n" })
  }

  changed
}

test "faults strike every machine, and single links in both directions" {
  var senders = Set<Text>(), receivers = Set<Text>(), is_sent_down = Set<Bool>()
  for seed in 0..300 {
    setup = scenario.parse(any_scenario(seed))
    for drawn in setup.faults {
      match (drawn.from, drawn.to) {
        (some(from), some(to)) => is_sent_down.add(setup.machines[from].needs.has(to))
        (some(from), none) => senders.add(setup.names[from])
        (none, some(to)) => receivers.add(setup.names[to])
        (none, none) => {}
      }
    }
  }

  expect senders.size == 7 and receivers.size == 7 and is_sent_down.size == 2
}
