// Makes up scenarios. Their times are short and close together, so that events collide.
//
// A Basement holds a scenario's parts, which a test may change in any order. It becomes text only
// at the end, so each one goes through the real parser.
import random { Rng }
import ./scenario { Scenario }
import ./simulation

// Whatever is none is left out of the text.
pub data MachineLine {
  name: Text,
  stop_time: Int,
  start_time: Int? = none,
  ride_out_time: Int? = none,
  needs: List<Text> = [],  // which may name one machine twice
}

pub data BatteryLine { full: Int, recharge_time: Int }

pub type PowerLine =
  | cut(at: Int, battery: Int?)
  | estimate(at: Int, battery: Int)
  | restore(at: Int)

pub data Basement {
  machines: List<MachineLine>,
  reader: Text,
  margin: Int? = none,
  battery: BatteryLine? = none,
  power: List<PowerLine> = [],
  faults: Text = "",  // whole lines, with any `seed`, which are only ever added to
}

fn clause(words: Str, time: Int?) -> Text {
  if time is some(seconds) { " {words} {seconds}s" } else { "" }
}

fn MachineLine.text(self) -> Text {
  times = clause("starts in", @start_time) + clause("rides out", @ride_out_time)
  needs: Text = if @needs.is_empty() { "" } else { " needs {@needs.join(" ")}" }
  "machine {@name} stops in {@stop_time}s{times}{needs}\n"
}

fn PowerLine.text(self) -> Text {
  match self {
    :cut(at, battery) => "cut at {at}s{clause("battery", battery)}\n"
    :estimate(at, battery) => "estimate at {at}s battery {battery}s\n"
    :restore(at) => "restore at {at}s\n"
  }
}

// The scenario. It ends with a newline, so that a test can add lines of its own.
pub fn Basement.text(self) -> Text {
  var text = @machines.map(machine => machine.text()).join("") + "reader {@reader}\n"
  if @margin is some(margin) { text.add("margin {margin}s\n") }
  if @battery is some(battery) {
    text.add("battery {battery.full}s recharges in {battery.recharge_time}s\n")
  }

  text + @power.map(change => change.text()).join("") + @faults
}

pub fn Basement.parse(self) -> Scenario { scenario.parse(@text()) }

pub fn Basement.any_machine(self, edit dice: Rng) -> MachineLine {
  dice.choice(@machines) else panic("there's a machine")
}

pub fn MachineLine.any_need(self, edit dice: Rng) -> Text? { dice.choice(Set.of(@needs).keys()) }

// The seeds for one generated input of a test, which tries `count` scenarios where it would have
// tried one. No two batches share a seed.
pub fn seeds(batch: u16, count: Size) -> List<Int> {
  List.filled_by(count, index => Int(batch) * count + index)
}

// Up to six machines, each linked to an earlier one, with no outage yet. They're declared in any
// order. A test in src/restarts.tests depends on what certain seeds give here.
pub fn machines(edit dice: Rng) -> Basement {
  count = 1 + dice.below(6)
  var lines = List<MachineLine>()
  for id in 0..count {
    var needs = List<Text>()
    for other in 0..id {
      if dice.below(3) == 0 { needs.push("m{other}") }
    }

    if id > 0 { needs.insert(0, "m{dice.below(id)}") }
    stop_time = dice.choice([0, 1, 2, 5, 20]) else panic("there are choices")
    lines.push(MachineLine { name: "m{id}", stop_time, needs })
  }

  // A second root, such as storage beside the switch, is reached only through a dependent.
  if count > 1 and dice.below(2) == 0 {
    lines[count - 1].needs.push("store")
    lines.push(MachineLine { name: "store", stop_time: dice.below(20) })
  }

  dice.shuffle(edit lines)
  reader = "m{dice.below(count)}"
  Basement { machines: lines, reader, margin: dice.below(3) * dice.below(10) }
}

fn pause(edit dice: Rng) -> Int {
  1 + dice.below(if dice.below(2) == 0 { 4 } else { 80 })
}

// Up to four outages, which may be close together or too much for the battery. All of them end.
fn outages(edit dice: Rng) -> List<PowerLine> {
  var power = List<PowerLine>(), now = dice.below(3)
  for _ in 0..1 + dice.below(4) {
    var dark = now + dice.below(100)
    power.push(:cut(now, dark - now))
    now += pause(edit dice)
    while now <= dark and dice.below(2) == 0 {
      dark = now + dice.below(100)
      power.push(:estimate(now, dark - now))
      now += pause(edit dice)
    }

    power.push(:restore(now))
    now += pause(edit dice)
  }

  power
}

// What a fault can name among these machines: a sender, a receiver, one way of one link, or none.
fn Basement.any_target(self, edit dice: Rng) -> Text {
  machine = @any_machine(edit dice)
  var targets: List<Text> = ["", "from {machine.name}", "to {machine.name}"]
  if machine.any_need(edit dice) is some(need) {
    targets.push("from {machine.name} to {need}")
    targets.push("from {need} to {machine.name}")
  }

  dice.choice(targets) else panic("there are choices")
}

// Adds a loss or a delay, for the messages that are sent in the given time.
pub fn Basement.add_fault(edit self, edit dice: Rng, at: Int, until: Int) {
  effect = if dice.below(2) == 0 { "lose" } else { "delay {dice.below(200)}s" }
  share = dice.choice([20, 60, 100]) else panic("there are choices")
  target = @any_target(edit dice)
  @faults.add("{effect} {share}% {target} at {at}s until {until}s\n")
}

// Adds a `seed` line and up to four faults, which begin no sooner than `from`. All of them end.
pub fn Basement.add_faults(edit self, edit dice: Rng, from: Int) {
  @faults.add("seed {dice.below(1000)}\n")
  for _ in 0..dice.below(5) {
    at = from + dice.below(2) * dice.below(200)
    until = at + 1 + dice.below(300)
    @add_fault(edit dice, at, until)
  }
}

fn any_from(edit dice: Rng) -> Basement {
  var basement = machines(edit dice)
  basement.power = outages(edit dice)
  basement.add_faults(edit dice, 0)
  basement
}

// Machines, outages and faults, all of which end.
pub fn any_scenario(seed: Int) -> Basement {
  var dice = random.new(seed)
  any_from(edit dice)
}

// Like `any_scenario`, but the power may stay off, a fault may never end, and a machine may have no
// link to the rest.
pub fn open_ended(seed: Int) -> Basement {
  var dice = random.new(seed)
  var basement = any_from(edit dice)
  if dice.below(2) == 1 { _ = basement.power.pop() }
  if dice.below(2) == 0 {
    target = basement.any_target(edit dice)
    basement.faults.add("lose {target} at {dice.below(100)}s\n")
  }

  if dice.below(5) == 0 {
    basement.machines.push(MachineLine { name: "tv", stop_time: 1 })
  }

  basement
}

// A second after `now` in which one of these machines would start or stop, or the one before that.
// It's often the last, such as the end of a shutdown.
fn busy_moment(edit dice: Rng, text: Str, now: Int) -> Int {
  events = simulation.run(scenario.parse(text)).events.filter(event => {
    event.at > now + 1 and event.what is :began_stopping(_, _, _) | :stopped(_) | :started(_)
  })

  chosen = if dice.below(2) == 0 { events.last() } else { dice.choice(events) }
  event = chosen else return now + pause(edit dice)
  if dice.below(4) == 0 { event.at - 1 } else { event.at }
}

// Up to three outages, in which the power changes just as some machine starts or stops. One machine
// hears nothing of each. All of them end, and so do the faults.
pub fn aimed_scenario(seed: Int) -> Basement {
  var dice = random.new(seed)
  var basement = machines(edit dice), cut = 0

  // The reader is often one that needs nothing, since it then sees the whole shutdown.
  if dice.below(2) == 1 {
    basement = Basement { ..basement, reader: "m0", margin: none }
  }

  if dice.below(3) > 0 { basement = basement.with_start_times(seed) }
  for _ in 0..1 + dice.below(3) {
    loss = "lose to {basement.any_machine(edit dice).name} at {cut}s"
    basement.power.push(:cut(cut, dice.below(100)))
    restore = busy_moment(edit dice, basement.text() + loss, cut)
    basement.faults.add("{loss} until {restore}s\n")
    basement.power.push(:restore(restore))
    cut = busy_moment(edit dice, basement.text(), restore)
  }

  basement
}

type Addition = start_times | ride_outs | battery

// Each addition has its own dice. With those that made the basement, which are the seed's stream 0,
// it would draw the same numbers again, and its choices would be tied to the basement's shape.
fn dice_for(addition: Addition, seed: Int) -> Rng { random.stream(seed, 1 + Int(addition)) }

// Gives most of the machines a start time.
pub fn Basement.with_start_times(take self, seed: Int) -> Basement {
  var dice = dice_for(:start_times, seed)
  for edit machine in @machines { machine.start_time = dice.choice([0, 1, 3, 15, 50]) }
  self
}

// Gives most of the machines `rides out`, though never the reader.
pub fn Basement.with_ride_outs(take self, seed: Int) -> Basement {
  var dice = dice_for(:ride_outs, seed)
  for edit machine in @machines {
    if machine.name != @reader and dice.below(4) > 0 {
      machine.ride_out_time = pause(edit dice) - 1
    }
  }

  self
}

// Whether a machine is the reader or has a neighbor. In these basements, the reader can reach it.
fn Basement.is_linked(self, machine: MachineLine) -> Bool {
  machine.name == @reader
    or not machine.needs.is_empty()
    or @machines.any(other => other.needs.has(machine.name))
}

// Adds start times and a battery that recharges, which may be too small for some machines. Some of
// the cuts get the charge held then. A machine with no link would be refused, so it's left out.
pub fn Basement.stormy(take self, seed: Int) -> Basement {
  var dice = dice_for(:battery, seed)
  @machines = @machines.filter(machine => @is_linked(machine))
  for index in 0..@power.size {
    // An estimate is refused if the battery has run out by then.
    is_revised = @power.get(index + 1) is some(:estimate(_, _))
    if @power[index] is :cut(at, _) and not is_revised and dice.below(2) == 1 {
      @power[index] = :cut(at, none)
    }
  }

  recharge_time = 1 + dice.below(if dice.below(3) == 0 { 20 } else { 600 })
  @battery = BatteryLine { full: 1 + dice.below(200), recharge_time }
  @with_start_times(seed)
}

test "faults strike every machine, and single links in both directions" {
  var senders = Set<Text>(), receivers = Set<Text>(), is_sent_down = Set<Bool>()
  for seed in 0..300 {
    setup = any_scenario(seed).parse()
    for drawn in setup.faults {
      match (drawn.from, drawn.to) {
        (some(from), some(to)) => is_sent_down.add(setup.machines[from].needs.has(to))
        (some(from), none) => senders.add(setup.names[from])
        (none, some(to)) => receivers.add(setup.names[to])
        (none, none) => {}
      }
    }
  }

  expect senders.size == 7 and receivers.size == 7 and is_sent_down.size == 2
}

test "`rides out` can be added to a basement before or after start times and a battery" (
  seed: u32,
) {
  basement = any_scenario(seed)
  expect basement.stormy(seed).with_ride_outs(seed) == basement.with_ride_outs(seed).stormy(seed)
}
