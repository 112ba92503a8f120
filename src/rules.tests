// Checks whole runs against the rules in NOTES.md. The model here works from the scenario and the
// recorded events alone, and calls none of the nodes' code.
import random
import ./basements
import ./harm { Activity, Loss }
import ./node { Message, News, Outage }
import ./scenario { Scenario }
import ./simulation { Event }

type State = waiting | starting | running | stopping | off

// What an observer in the basement knows of one machine.
data Seen {
  state: State = :running,
  since: Int = -1,  // when it entered that state, or if it's running, began to start
  deadline: Int? = none,
  is_stranded: Bool = false,
  known_cut: Int? = none,    // when the outage in its latest message began
  planned_cut: Int? = none,  // when the one that its deadline comes from began
  newest: News? = none,      // the newest reading that has reached it, of those since it started
  newest_came: Int = 0,
  latest: Map<Int, Message> = Map(),  // by sender, since it started
}

pub data Harm { at: Int, id: Int, loss: Loss, activity: Activity }

// What the observer makes of a whole run.
pub data Findings { harms: List<Harm>, still_waiting: List<Int>, is_all_running: Bool }

// The time that a machine's slowest chain of dependencies takes, with 2 s for each confirmation.
pub fn time_after(setup: Scenario, id: Int) -> Int {
  needs = setup.machines[id].needs
  needs.map(need => 2 + setup.machines[need].stop_time + time_after(setup, need)).max() else 0
}

// Whether the battery gave this estimate at any time from `from` to `to`.
fn was_estimate(setup: Scenario, dark: Int, from: Int, to: Int) -> Bool {
  for index, change in setup.power {
    is_over = setup.power.get(index + 1) is some(next) and next.at <= from
    if change.outage?.dark == dark and change.at <= to and not is_over { return true }
  }

  false
}

fn is_at_work(machine: Seen) -> Bool { machine.state is :starting | :running | :stopping }

// The first thing that a machine needs, directly or through others, and that isn't running.
fn first_lacking(setup: Scenario, seen: [Seen], id: Int) -> Int? {
  for need in setup.machines[id].needs {
    if seen[need].state != :running { return need }
    if first_lacking(setup, seen, need) is some(lacking) { return lacking }
  }

  none
}

// All that a machine needs, directly or through others, in the order that `first_lacking` tries.
pub fn beneath(setup: Scenario, id: Int) -> List<Int> {
  setup.machines[id].needs.flat_map(need => [Int(need)] + beneath(setup, need))
}

pub fn begins_to_stop(second: [Event], id: Int) -> Bool {
  second.any(event => event.what is :began_stopping(other, _, _) and other == id)
}

// Why a machine that has lacked something since an earlier outage is listed again in this second.
fn further_loss(setup: Scenario, seen: [Seen], second: [Event], id: Int) -> Loss? {
  needs = beneath(setup, id)
  if is_at_work(seen[id])
      and needs.filter(need => begins_to_stop(second, need)).min() is some(need) {
    return :dependency(need)
  }

  // A stop that takes no time is over before any other that begins in its second.
  if not begins_to_stop(second, id) { return none }
  :still_missing(try needs.first_where(need => {
    was_running =
      begins_to_stop(second, need) and not second.any(event => event.what == :started(need))
    seen[need].state != :running and not was_running
  }))
}

fn outage_at(setup: Scenario, now: Int) -> Outage? {
  setup.power.last_where(change => change.at <= now)?.outage
}

pub fn is_dark_at(setup: Scenario, now: Int) -> Bool { outage_at(setup, now)?.dark == now }

// Whether word that `from` is down, sent since `since`, had arrived by `now`.
fn was_told_down(events: [Event], from: Int, to: Int, since: Int, now: Int) -> Bool {
  events.any(event => {
    :sent(message, some(arrives)) = event.what else return false
    (message.from, message.to) == (from, to)
      and message.phase is :off | :waiting
      and since <= event.at
      and arrives <= now
  })
}

// The same for word that it's running, which must have taken no more than 30 s.
fn was_told_running(events: [Event], from: Int, to: Int, since: Int, now: Int) -> Bool {
  events.any(event => {
    :sent(message, some(arrives)) = event.what else return false
    (message.from, message.to) == (from, to)
      and message.phase is :running
      and since <= event.at
      and arrives <= min(now, event.at + 30)
  })
}

// Notes what a message brings to a machine that's starting or running.
fn receive(edit machine: Seen, message: Message, now: Int) {
  if machine.state is not :starting | :running or message.news.at < machine.since { return }
  if message.news.at > (machine.newest?.at else -1) {
    machine.newest = message.news
    machine.newest_came = now
  }

  if message.sent >= (machine.latest.get(message.from)?.sent else 0) {
    machine.latest[message.from] = message
  }
}

// Whether a machine's newest reading is of an outage, and came 30 s ago or more.
fn is_blind(setup: Scenario, machine: Seen, id: Int, now: Int) -> Bool {
  not setup.machines[id].is_reader
    and machine.newest?.outage is not none
    and now - machine.newest_came >= 30
}

// Whether the cut in a machine's newest reading began as long ago as the machine rides out.
fn is_time_up(setup: Scenario, machine: Seen, id: Int, now: Int) -> Bool {
  setup.machines[id].ride_out_time is some(limit)
    and machine.newest?.outage is some(outage)
    and now - outage.began >= limit
}

fn have_dependents_confirmed(setup: Scenario, machine: Seen, id: Int) -> Bool {
  setup.machines.filter(other => other.needs.has(id)).all(other => {
    message = machine.latest.get(other.id) else return false
    message.phase is :off | :waiting and message.plan.outage?.began == machine.planned_cut
  })
}

// The true charge, in a scenario that has a battery line.
pub fn charge_at(setup: Scenario, now: Int) -> Int {
  battery = setup.battery else panic("there's no battery line")
  var charge = Int(battery.full), dark = 0
  for change in setup.power.filter(change => change.at <= now) {
    dark = change.outage?.dark else dark
    if change.outage is none {
      gained = battery.full * (now - change.at) / battery.recharge_time
      charge = min(max(dark - change.at, 0) + gained, battery.full)
    } else {
      charge = max(dark - now, 0)
    }
  }

  charge
}

// Whether the reader is to read the charge in this second, if any machine needs that.
fn is_reading_time(setup: Scenario, now: Int) -> Bool {
  setup.power.last_where(change => change.at <= now) is some(change)
    and change.outage is none
    and (now - change.at) % 5 == 0
}

// Whether a reading in this second would show a machine enough charge, or a full battery.
pub fn shows_enough(setup: Scenario, id: Int, at: Int) -> Bool {
  machine = setup.machines[id]
  needed = machine.start_time + machine.stop_time + time_after(setup, id) + machine.margin
  is_reading_time(setup, at)
    and (charge_at(setup, at) >= needed or charge_at(setup, at) == setup.battery?.full)
}

// Whether a machine that was switched on at `since` has had a reading that lets it start now.
fn was_told_charge(setup: Scenario, events: [Event], id: Int, since: Int, now: Int) -> Bool {
  var readings = List<Int>(), earliest = max(since, now - 30)
  if setup.machines[id].is_reader {
    for at in earliest..=now {
      if outage_at(setup, at) is none { readings.push(at) } else { readings.clear() }
    }
  }

  for event in events {
    :sent(message, some(arrives)) = event.what else continue
    if message.to != id or arrives > now { continue }
    if message.charge is some(charge) { readings.push(charge.at) }
    for news in [message.news, message.plan] {
      if news.outage is not none { earliest = max(earliest, news.at) }
    }
  }

  readings.any(at => at >= earliest and shows_enough(setup, id, at))
}

// Checks the beginning of a start, by rules 5 and 8.
fn check_start(setup: Scenario, events: [Event], seen: [Seen], id: Int, now: Int) {
  expect seen[id].state == :waiting
  for need in setup.machines[id].needs {
    expect was_told_running(events, need, id, seen[id].since, now)
  }

  if setup.battery is not none {
    expect was_told_charge(setup, events, id, seen[id].since, now)
  }

  // Only a new cut can excuse a start while anything beneath the machine is down.
  if not setup.power.any(change => seen[id].since < change.at <= now) {
    expect first_lacking(setup, seen, id) is none
  }
}

// Checks one event, and notes what it changes.
fn observe(setup: Scenario, events: [Event], edit seen: List<Seen>, event: Event) {
  now = event.at
  match event.what {
    :began_stopping(id, reason, deadline) => {
      expect seen[id].state == :running and seen[id].deadline == deadline

      // Rule 1.
      if reason == :last_safe_moment {
        expect now + setup.machines[id].stop_time >= deadline
      } else {
        for other in setup.machines.filter(other => other.needs.has(id)) {
          expect not is_at_work(seen[other.id])
          expect was_told_down(events, other.id, id, seen[id].since, now)
        }
      }

      // Rule 7: it gives up only when it's blind.
      if reason == :no_fresh_reading { expect is_blind(setup, seen[id], id, now) }

      // Rule 9. If it's blind too, that's the reason.
      if reason == :long_cut {
        expect is_time_up(setup, seen[id], id, now) and not is_blind(setup, seen[id], id, now)
      }

      // Rules 2 and 3: the deadline comes from an estimate that was current after its last start.
      expect was_estimate(setup, deadline + time_after(setup, id), seen[id].since, now)
      seen[id] = Seen { ..seen[id], state: :stopping, since: now }
    }
    :stopped(id) => {
      expect seen[id].state == :stopping and now == seen[id].since + setup.machines[id].stop_time

      // Rule 6: even within a second, a clean stop ends before anything beneath it begins to stop.
      expect seen[id].is_stranded or first_lacking(setup, seen, id) is none
      seen[id] = Seen { state: :off, since: now }
    }
    :switched_on(id) => {
      expect seen[id].state == :off
      expect outage_at(setup, now) is none
      seen[id] = Seen { state: :waiting, since: now }
    }
    :began_starting(id) => {
      check_start(setup, events, seen, id, now)
      expect setup.machines[id].start_time > 0
      seen[id] = Seen { state: :starting, since: now }
    }
    :started(id) if setup.machines[id].start_time == 0 => {
      check_start(setup, events, seen, id, now)
      seen[id] = Seen { since: now }
    }
    :started(id) => {
      expect seen[id].state == :starting and now == seen[id].since + setup.machines[id].start_time
      seen[id].state = :running
    }
    :deadline_set(id, deadline) => seen[id].deadline = deadline
    :deadline_lifted(id) => seen[id].deadline = none
    :sent(message, _) => {
      if message.charge is some(charge) {
        expect is_reading_time(setup, charge.at) and charge.left == charge_at(setup, charge.at)
      }

      // Rules 1 and 5.
      expect (message.phase is :starting(_)) == (seen[message.from].state == :starting)
      if message.is_ready { expect seen[message.from].state == :running }

      seen[message.from].known_cut = message.news.outage?.began
      seen[message.from].planned_cut = message.plan.outage?.began
    }
    else => {}
  }
}

// What a machine that's at work is doing.
fn activity(setup: Scenario, machine: Seen, id: Int, now: Int) -> Activity {
  if machine.state == :starting { return :starting }
  if machine.state == :stopping { return :stopping }
  outage = outage_at(setup, now) else return :running
  if setup.machines[id].is_reader or machine.known_cut == outage.began {
    :running
  } else {
    :unaware
  }
}

// The harm that's done as this second ends. `unlisted` has the machines that have lacked something
// since before the latest cut, and haven't been listed under it.
fn end_second(
  setup: Scenario,
  edit seen: List<Seen>,
  edit unlisted: Set<Int>,
  second: [Event],
  now: Int,
) -> List<Harm> {
  var losses = List<(Int, Loss)>()
  for id in setup.start_order {
    if seen[id].state == :starting { expect now < seen[id].since + setup.machines[id].start_time }

    // Rule 4.
    if seen[id].state == :running and seen[id].deadline is some(deadline) {
      expect now + setup.machines[id].stop_time < deadline
    }

    // Rule 7.
    if seen[id].state == :running and is_blind(setup, seen[id], id, now) {
      expect not have_dependents_confirmed(setup, seen[id], id)
    }

    // Rule 9.
    if seen[id].state == :running and is_time_up(setup, seen[id], id, now) {
      expect not have_dependents_confirmed(setup, seen[id], id)
    }

    lacking = if is_at_work(seen[id]) { first_lacking(setup, seen, id) } else { none }
    if lacking is some(need) and not seen[id].is_stranded { losses.push((id, :dependency(need))) }
    if unlisted.has(id) {
      further = further_loss(setup, seen, second, id)
      if further is some(loss) { losses.push((id, loss)) }
      if further is not none or lacking is none { _ = unlisted.swap_remove(id) }
    }

    seen[id].is_stranded = lacking is not none
  }

  is_dark = is_dark_at(setup, now)
  for id, machine in seen {
    if is_dark and is_at_work(machine) { losses.push((id, :power)) }
  }

  harms = losses.map(((id, loss)) => {
    doing: Activity = if loss is :still_missing(_) {
      :stopping
    } else {
      activity(setup, seen[id], id, now)
    }

    Harm { at: now, id, loss, activity: doing }
  })

  if is_dark {
    seen = List.filled(seen.size, Seen { state: :off, since: now })
  }

  harms
}

// Watches a run second by second, and checks each rule that doesn't need its troubles to end.
pub fn watch(setup: Scenario, events: [Event]) -> Findings {
  var seen = List.filled(setup.machines.size, Seen {}), harms = List<Harm>(), next = 0
  last_dark = setup.power.last()?.outage?.dark else 0
  var arrivals = Map<Int, List<Message>>(), unlisted = Set<Int>()
  for now in 0..=max(events.last()?.at else 0, last_dark) {
    for message in arrivals.swap_remove(now) else [] {
      receive(edit seen[message.to], message, now)
    }

    if outage_at(setup, now)?.began == now {
      for id, machine in seen {
        if machine.is_stranded { unlisted.add(id) }
      }
    }

    first = next
    var reported = List<Harm>()
    while events.get(next) is some(event) and event.at == now {
      observe(setup, events, edit seen, event)
      if event.what is :sent(message, some(arrives)) {
        arrivals.get_or_insert(arrives, []).push(message)
      }

      if event.what is :unclean(id, loss, doing) {
        reported.push(Harm { at: now, id, loss, activity: doing })
      }

      next += 1
    }

    // Rule 6.
    found = end_second(setup, edit seen, edit unlisted, events[first..next], now)
    expect reported == found
    harms.append(found)
  }

  expect next == events.size
  Findings {
    harms,
    still_waiting: setup.machines
      .map(machine => Int(machine.id))
      .filter(id => seen[id].state == :waiting),
    is_all_running: seen.all(machine => machine.state == :running and machine.deadline is none),
  }
}

// Checks a scenario whose outages and faults all end, so by rule 5 everything has to come back.
pub fn check_rules(text: Str) {
  setup = scenario.parse(text)
  expect watch(setup, simulation.run(setup, records_messages: true).events).is_all_running
}

test "every run keeps the rules" (batch: u16) {
  for index in 0..10 { check_rules(basements.any_scenario(Int(batch) * 10 + index)) }
}

test "runs whose starts take time keep the rules" (batch: u16) {
  for seed in Int(batch) * 10..Int(batch) * 10 + 10 {
    check_rules(basements.with_start_times(seed, basements.any_scenario(seed)))
  }
}

test "runs whose battery has to recharge keep the rules" (batch: u16) {
  for seed in Int(batch) * 5..Int(batch) * 5 + 5 {
    check_rules(basements.stormy(seed, basements.any_scenario(seed)))
  }
}

test "runs whose troubles never end keep the rules" (batch: u16) {
  for index in 0..3 {
    setup = scenario.parse(basements.open_ended(Int(batch) * 3 + index))
    run = simulation.run(setup, records_messages: true)
    expect run.still_waiting == watch(setup, run.events).still_waiting
  }
}

// The first faults last for the whole outage, so some machines never stop.
test "a restart after a shutdown that some machines missed keeps the rules" (batch: u16) {
  for index in 0..10 {
    var dice = random.new(Int(batch) * 10 + index)
    machines = basements.machines(edit dice)
    restore = 80 + dice.below(21)
    var text = "{machines}cut at 0s battery 100s\nrestore at {restore}s\n"
    for _ in 0..1 + dice.below(3) {
      text.add(basements.fault(edit dice, machines, 0, restore + dice.below(10)))
    }

    check_rules(text + basements.faults(edit dice, machines, restore + 10))
  }
}

// One machine misses the outage and runs on, and something that it needs is held up as it restarts.
// Word of that start may then be lost.
test "a restart that slow word holds up beneath a running machine keeps the rules" (batch: u16) {
  for index in 0..10 {
    var dice = random.new(Int(batch) * 10 + index)
    machines = basements.machines(edit dice)
    setup = scenario.parse(machines)
    unaware = dice.choice(setup.machines) else panic("there's a machine")
    slow = dice.choice(unaware.needs) else unaware.id
    restore = 90 + dice.below(11)
    timely = restore + 40 + dice.below(100)
    text = """
      {machines}cut at 0s battery 100s
      restore at {restore}s
      lose to {setup.names[unaware.id]} until {restore}s
      delay 30s to {setup.names[slow]} at {restore}s until {timely}s
      lose {dice.below(101)}% from {setup.names[slow]} at {timely}s until {timely + 20}s
      """
    check_rules(text)
    check_rules(basements.with_start_times(Int(batch) * 10 + index, text))
  }
}

// The harm of old word. The battery runs out in both outages, and the messages of the restart
// between them are held up until the second is well under way, or over.
fn check_late_restart(seed: Int) {
  var dice = random.new(seed)
  machines = basements.machines(edit dice)
  receiver = dice.choice(scenario.parse(machines).names) else panic("there's a machine")
  outages = "cut at 0s battery 210s\nrestore at 300s\ncut at 320s battery 250s\nrestore at 600s"
  delay = 50 + dice.below(300)
  timely = 320 + dice.below(400)
  text = "{machines}{outages}\ndelay {delay}s to {receiver} at 300s until {timely}s"
  setup = scenario.parse(text)
  var warned = Map<Int, Int>()  // when each machine first heard of the second cut
  for event in simulation.run(setup).events.filter(event => 320 <= event.at < 600) {
    if event.what is :deadline_set(id, _) { _ = warned.get_or_insert(id, event.at) }

    // Only timely word can excuse a start, from dependencies that the news hadn't reached.
    if event.what is :started(id) and event.at > 350 {
      expect event.at > timely
      expect not setup.machines[id].needs.any(
        need => warned.get(need) is some(at) and at < event.at
      )
    }
  }

  check_rules(text)
}

test "late word of the last restart starts no machine well into an outage" (batch: u16) {
  for index in 0..10 { check_late_restart(Int(batch) * 10 + index) }
}

test "late word starts no machine in an outage whose news has only the slow link to come by" {
  check_late_restart(each(4350..4360))
}

// The harm that the rules are there to prevent. No chain here takes over 200 s, margin included,
// the news reaches everyone in 10 s, and the estimate never gets worse.
test "once all have heard in time, no loss or delay makes a stop unclean" (batch: u16) {
  for index in 0..10 {
    var dice = random.new(Int(batch) * 10 + index)
    var outage = "cut at 0s battery {210 + dice.below(50)}s\n", now = 0
    if dice.below(2) == 0 {
      now = 1 + dice.below(200)
      outage.add("estimate at {now}s battery {260 - now + dice.below(100)}s\n")
    }

    outage.add("restore at {now + 1 + dice.below(300)}s\n")
    machines = basements.machines(edit dice)
    text = machines + outage + basements.faults(edit dice, machines, 10)
    expect simulation.run(scenario.parse(text)).harmed() == []
  }
}

// The harm of riding on blind. The estimate rises just as some machine is stopping, and may fall
// at any time after that. Each estimate leaves 300 s, which is enough to notice and to stop.
test "with no faults, no stop is unclean while each estimate leaves time for a shutdown" (
  batch: u16,
) {
  for index in 0..10 {
    var dice = random.new(Int(batch) * 10 + index)
    first_cut = "{basements.machines(edit dice)}cut at 0s battery 300s\n"
    stops = simulation.run(scenario.parse(first_cut)).events
      .filter(event => { event.what is :began_stopping(_, _, _) })

    stop = dice.choice(stops) else panic("every machine stops")
    rise = stop.at - 3 + dice.below(4)
    fall = rise + 1 + dice.below(1000)
    text = "{first_cut}estimate at {rise}s battery 1h\nestimate at {fall}s battery 300s"
    expect simulation.run(scenario.parse(text)).harmed() == []
    check_rules("{text}\nrestore at 1h")
  }
}

// Deadlines alone keep these stops clean, so only their times show whether durations were heeded.
test "with no faults, a shutdown begins just in time for every machine to keep its margin" (
  seed: u32,
) {
  var dice = random.new(seed)
  machines = basements.machines(edit dice)
  setup = scenario.parse("{machines}cut at 0s battery 300s")
  margin = setup.machines[0].margin
  chains = setup.machines.map(machine => machine.stop_time + time_after(setup, machine.id))
  var leads = List<Int>()
  for event in simulation.run(setup).events {
    :began_stopping(id, _, _) = event.what else continue
    lead = 300 - event.at - margin
    expect lead >= chains[id]
    leads.push(lead)
  }

  expect leads.size == chains.size and leads.max() == chains.max()
}
