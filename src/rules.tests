// Checks whole runs against the rules in NOTES.md. The model here works from the scenario and the
// recorded events alone, and calls none of the nodes' code.
import random
import ./basements
import ./scenario { Scenario }
import ./simulation { Event, Loss }

type State = waiting | running | stopping | off

// What an observer in the basement knows of one machine.
data Seen {
  state: State = :running,
  since: Int = -1,  // when it entered that state
  deadline: Int? = none,
  is_stranded: Bool = false,
}

// The time that a machine's slowest chain of dependencies takes, with 2 s for each confirmation.
pub fn time_after(setup: Scenario, id: Int) -> Int {
  needs = setup.machines[id].needs
  needs.map(need => 2 + setup.machines[need].stop_time + time_after(setup, need)).max() else 0
}

// Whether the battery gave this estimate at any time from `from` to `to`.
fn was_estimate(setup: Scenario, dark: Int, from: Int, to: Int) -> Bool {
  for index, change in setup.power {
    is_over = setup.power.get(index + 1) is some(next) and next.at <= from
    if change.outage?.dark == dark and change.at <= to and not is_over { return true }
  }

  false
}

fn is_at_work(machine: Seen) -> Bool { machine.state is :running | :stopping }

fn lacks_something(setup: Scenario, seen: [Seen], id: Int) -> Bool {
  setup.machines[id].needs.any(
    need => seen[need].state != :running or lacks_something(setup, seen, need)
  )
}

// Whether a message of this kind, sent since `since`, had arrived by `now`.
fn was_told(events: [Event], from: Int, to: Int, since: Int, now: Int, is_down: Bool) -> Bool {
  events.any(event => {
    :sent(message, some(arrives)) = event.what else return false
    says_so = if is_down { message.phase is :off | :waiting } else { message.phase is :running }
    message.from == from and message.to == to and since <= event.at and arrives <= now and says_so
  })
}

// Checks one event, and notes what it changes.
fn observe(setup: Scenario, events: [Event], edit seen: List<Seen>, event: Event) {
  now = event.at
  match event.what {
    :began_stopping(id, reason, deadline) => {
      expect seen[id].state == :running and seen[id].deadline == deadline

      // Rule 1.
      if reason == :last_safe_moment {
        expect now + setup.machines[id].stop_time >= deadline
      } else {
        for other in setup.machines.filter(other => other.needs.has(id)) {
          expect not is_at_work(seen[other.id])
          expect was_told(events, other.id, id, seen[id].since, now, is_down: true)
        }
      }

      // Rules 2 and 3: the deadline comes from an estimate that was current after its last start.
      expect was_estimate(setup, deadline + time_after(setup, id), seen[id].since, now)
      seen[id] = Seen { ..seen[id], state: :stopping, since: now }
    }
    :stopped(id) => {
      expect seen[id].state == :stopping and now == seen[id].since + setup.machines[id].stop_time
      seen[id] = Seen { state: :off, since: now }
    }
    :switched_on(id) => {
      expect seen[id].state == :off
      expect setup.power.last_where(change => change.at <= now)?.outage is none
      seen[id] = Seen { state: :waiting, since: now }
    }
    :started(id) => {
      // Rule 5.
      expect seen[id].state == :waiting
      for need in setup.machines[id].needs {
        expect was_told(events, need, id, seen[id].since, now, is_down: false)
      }

      seen[id] = Seen { since: now }
    }
    :deadline_set(id, deadline) => seen[id].deadline = deadline
    :deadline_lifted(id) => seen[id].deadline = none
    else => {}
  }
}

// The machines that are harmed as this second ends, each with whether it's by losing power.
fn end_second(setup: Scenario, edit seen: List<Seen>, now: Int) -> List<(Int, Bool)> {
  var harmed = List<(Int, Bool)>()
  for id, machine in setup.machines {
    // Rule 4.
    if seen[id].state == :running and seen[id].deadline is some(deadline) {
      expect now + machine.stop_time < deadline
    }

    is_stranded = is_at_work(seen[id]) and lacks_something(setup, seen, id)
    if is_stranded and not seen[id].is_stranded { harmed.push((id, false)) }
    seen[id].is_stranded = is_stranded
  }

  if setup.power.last_where(change => change.at <= now)?.outage?.dark == now {
    for id in 0..seen.size {
      if is_at_work(seen[id]) { harmed.push((id, true)) }
      seen[id] = Seen { state: :off, since: now }
    }
  }

  harmed.sorted()
}

pub fn check_rules(text: Str) {
  setup = scenario.parse(text)
  events = simulation.run(setup, records_messages: true).events
  var seen = List.filled(setup.machines.size, Seen {}), next = 0
  for now in 0..=(events.last()?.at else 0) {
    var reported = List<(Int, Bool)>()
    while events.get(next) is some(event) and event.at == now {
      observe(setup, events, edit seen, event)
      if event.what is :unclean(id, loss, _) { reported.push((id, loss == Loss.power)) }
      next += 1
    }

    // Rule 6.
    expect reported.sorted() == end_second(setup, edit seen, now)
  }

  // Rule 5: the outages and the faults have all ended.
  expect next == events.size
  expect seen.all(machine => machine.state == :running and machine.deadline is none)
}

test "every run keeps the rules" (batch: u16) {
  for index in 0..10 { check_rules(basements.any_scenario(Int(batch) * 10 + index)) }
}

// The harm that the rules are there to prevent. No chain here takes over 200 s, margin included,
// the news reaches everyone in 10 s, and the estimate never gets worse.
test "once all have heard in time, no loss or delay makes a stop unclean" (batch: u16) {
  for index in 0..10 {
    var dice = random.new(Int(batch) * 10 + index)
    var outage = "cut at 0s battery {210 + dice.below(50)}s\n", now = 0
    if dice.below(2) == 0 {
      now = 1 + dice.below(200)
      outage.add("estimate at {now}s battery {260 - now + dice.below(100)}s\n")
    }

    outage.add("restore at {now + 1 + dice.below(300)}s\n")
    machines = basements.machines(edit dice)
    text = machines + outage + basements.faults(edit dice, machines, 10)
    expect simulation.run(scenario.parse(text)).harmed() == []
  }
}
