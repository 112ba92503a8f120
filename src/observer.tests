// Watches a whole run, and checks it against the rules in NOTES.md. It works from the scenario and
// the recorded events alone, and calls none of the code of the nodes or of src/harm.stet.
import ./harm { Activity, Loss }
import ./node { Message, News, Phase }
import ./scenario { Scenario }
import ./simulation { Event }
import ./truth

type State = waiting | starting | running | stopping | off

// What an observer in the basement knows of one machine.
data Seen {
  state: State = :running,
  since: Int = -1,  // when it entered that state, or if it's running, began to start
  deadline: Int? = none,
  is_stranded: Bool = false,
  known_cut: Int? = none,    // when the outage in its latest message began
  planned_cut: Int? = none,  // when the one that its deadline comes from began
  newest: News? = none,      // the newest reading that has reached it, of those since it started
  newest_came: Int = 0,
  latest: Map<Int, Message> = Map(),  // by sender, since it started
}

pub data Harm { at: Int, id: Int, loss: Loss, activity: Activity }

// What the observer makes of a whole run.
pub data Findings { harms: List<Harm>, still_waiting: List<Int>, is_all_running: Bool }

fn is_at_work(machine: Seen) -> Bool { machine.state is :starting | :running | :stopping }

// The first thing that a machine needs, directly or through others, and that isn't running.
fn first_lacking(setup: Scenario, seen: [Seen], id: Int) -> Int? {
  for need in setup.machines[id].needs {
    if seen[need].state != :running { return need }
    if first_lacking(setup, seen, need) is some(lacking) { return lacking }
  }

  none
}

// Why a machine that has lacked something since an earlier outage is listed again in this second.
fn further_loss(setup: Scenario, seen: [Seen], second: [Event], id: Int) -> Loss? {
  needs = truth.beneath(setup, id)
  if is_at_work(seen[id])
      and needs.filter(need => truth.begins_to_stop(second, need)).min() is some(need) {
    return :dependency(need)
  }

  // A stop that takes no time is over before any other that begins in its second.
  if not truth.begins_to_stop(second, id) { return none }
  :still_missing(try needs.first_where(need => {
    was_running =
      truth.begins_to_stop(second, need) and not second.any(event => event.what == :started(need))
    seen[need].state != :running and not was_running
  }))
}

// The messages on one way of a link that were sent since `since` and had arrived by `now`. Each is
// given as the phase that it told of, and how long it took.
fn told(events: [Event], from: Int, to: Int, since: Int, now: Int) -> List<(Phase, Int)> {
  events.filter_map(event => {
    :sent(message, some(arrives)) = event.what else return none
    if (message.from, message.to) != (from, to) or event.at < since or arrives > now { return none }
    (message.phase, arrives - event.at)
  })
}

// Notes what a message brings to a machine that's starting or running.
fn receive(edit machine: Seen, message: Message, now: Int) {
  if machine.state is not :starting | :running or message.news.at < machine.since { return }
  if message.news.at > (machine.newest?.at else -1) {
    machine.newest = message.news
    machine.newest_came = now
  }

  if message.sent >= (machine.latest.get(message.from)?.sent else 0) {
    machine.latest[message.from] = message
  }
}

// Whether a machine's newest reading is of an outage, and came 30 s ago or more.
fn is_blind(setup: Scenario, machine: Seen, id: Int, now: Int) -> Bool {
  not setup.machines[id].is_reader
    and machine.newest?.outage is not none
    and now - machine.newest_came >= 30
}

// Whether the cut in a machine's newest reading began as long ago as the machine rides out.
fn is_time_up(setup: Scenario, machine: Seen, id: Int, now: Int) -> Bool {
  setup.machines[id].ride_out_time is some(limit)
    and machine.newest?.outage is some(outage)
    and now - outage.began >= limit
}

fn have_dependents_confirmed(setup: Scenario, machine: Seen, id: Int) -> Bool {
  setup.machines.filter(other => other.needs.has(id)).all(other => {
    message = machine.latest.get(other.id) else return false
    message.phase is :off | :waiting and message.plan.outage?.began == machine.planned_cut
  })
}

// Whether a machine that was switched on at `since` has had a reading that lets it start now.
fn was_told_charge(setup: Scenario, events: [Event], id: Int, since: Int, now: Int) -> Bool {
  var readings = List<Int>(), earliest = max(since, now - 30)
  if setup.machines[id].is_reader {
    for at in earliest..=now {
      if truth.outage_at(setup, at) is none { readings.push(at) } else { readings.clear() }
    }
  }

  for event in events {
    :sent(message, some(arrives)) = event.what else continue
    if message.to != id or arrives > now { continue }
    if message.charge is some(charge) { readings.push(charge.at) }
    for news in [message.news, message.plan] {
      if news.outage is not none { earliest = max(earliest, news.at) }
    }
  }

  readings.any(at => at >= earliest and truth.shows_enough(setup, id, at))
}

// Checks the beginning of a start, by rules 5 and 8.
fn check_start(setup: Scenario, events: [Event], seen: [Seen], id: Int, now: Int) {
  expect seen[id].state == :waiting
  for need in setup.machines[id].needs {
    word = told(events, need, id, seen[id].since, now)
    expect word.any(((phase, took)) => phase is :running and took <= 30)
  }

  if setup.battery is not none {
    expect was_told_charge(setup, events, id, seen[id].since, now)
  }

  // Only a new cut can excuse a start while anything beneath the machine is down.
  if not setup.power.any(change => seen[id].since < change.at <= now) {
    expect first_lacking(setup, seen, id) is none
  }
}

// Checks one event, and notes what it changes.
fn observe(setup: Scenario, events: [Event], edit seen: List<Seen>, event: Event) {
  now = event.at
  match event.what {
    :began_stopping(id, reason, deadline) => {
      expect seen[id].state == :running and seen[id].deadline == deadline

      // Rule 1.
      if reason == :last_safe_moment {
        expect now + setup.machines[id].stop_time >= deadline
      } else {
        for other in setup.machines.filter(other => other.needs.has(id)) {
          expect not is_at_work(seen[other.id])
          word = told(events, other.id, id, seen[id].since, now)
          expect word.any(((phase, _)) => phase is :off | :waiting)
        }
      }

      // Rule 7: it gives up only when it's blind.
      if reason == :no_fresh_reading { expect is_blind(setup, seen[id], id, now) }

      // Rule 9. If it's blind too, that's the reason.
      if reason == :long_cut {
        expect is_time_up(setup, seen[id], id, now) and not is_blind(setup, seen[id], id, now)
      }

      // Rules 2 and 3: the deadline comes from an estimate that was current after its last start.
      expect truth.was_estimate(setup, deadline + truth.time_after(setup, id), seen[id].since, now)
      seen[id] = Seen { ..seen[id], state: :stopping, since: now }
    }
    :stopped(id) => {
      expect seen[id].state == :stopping and now == seen[id].since + setup.machines[id].stop_time

      // Rule 6: even within a second, a clean stop ends before anything beneath it begins to stop.
      expect seen[id].is_stranded or first_lacking(setup, seen, id) is none
      seen[id] = Seen { state: :off, since: now }
    }
    :switched_on(id) => {
      expect seen[id].state == :off
      expect truth.outage_at(setup, now) is none
      seen[id] = Seen { state: :waiting, since: now }
    }
    :began_starting(id) => {
      check_start(setup, events, seen, id, now)
      expect setup.machines[id].start_time > 0
      seen[id] = Seen { state: :starting, since: now }
    }
    :started(id) if setup.machines[id].start_time == 0 => {
      check_start(setup, events, seen, id, now)
      seen[id] = Seen { since: now }
    }
    :started(id) => {
      expect seen[id].state == :starting and now == seen[id].since + setup.machines[id].start_time
      seen[id].state = :running
    }
    :deadline_set(id, deadline) => seen[id].deadline = deadline
    :deadline_lifted(id) => seen[id].deadline = none
    :sent(message, _) => {
      if message.charge is some(charge) {
        expect truth.is_reading_time(setup, charge.at)
          and charge.left == truth.charge_at(setup, charge.at)
      }

      // Rules 1 and 5.
      expect (message.phase is :starting(_)) == (seen[message.from].state == :starting)
      if message.is_ready { expect seen[message.from].state == :running }

      seen[message.from].known_cut = message.news.outage?.began
      seen[message.from].planned_cut = message.plan.outage?.began
    }
    else => {}
  }
}

// What a machine that's at work is doing.
fn activity(setup: Scenario, machine: Seen, id: Int, now: Int) -> Activity {
  if machine.state == :starting { return :starting }
  if machine.state == :stopping { return :stopping }
  outage = truth.outage_at(setup, now) else return :running
  if setup.machines[id].is_reader or machine.known_cut == outage.began {
    :running
  } else {
    :unaware
  }
}

// The harm that's done as this second ends. `unlisted` has the machines that have lacked something
// since before the latest cut, and haven't been listed under it.
fn end_second(
  setup: Scenario,
  edit seen: List<Seen>,
  edit unlisted: Set<Int>,
  second: [Event],
  now: Int,
) -> List<Harm> {
  var losses = List<(Int, Loss)>()
  for id in setup.start_order {
    if seen[id].state == :starting { expect now < seen[id].since + setup.machines[id].start_time }

    // Rule 4.
    if seen[id].state == :running and seen[id].deadline is some(deadline) {
      expect now + setup.machines[id].stop_time < deadline
    }

    // Rule 7.
    if seen[id].state == :running and is_blind(setup, seen[id], id, now) {
      expect not have_dependents_confirmed(setup, seen[id], id)
    }

    // Rule 9.
    if seen[id].state == :running and is_time_up(setup, seen[id], id, now) {
      expect not have_dependents_confirmed(setup, seen[id], id)
    }

    lacking = if is_at_work(seen[id]) { first_lacking(setup, seen, id) } else { none }
    if lacking is some(need) and not seen[id].is_stranded { losses.push((id, :dependency(need))) }
    if unlisted.has(id) {
      further = further_loss(setup, seen, second, id)
      if further is some(loss) { losses.push((id, loss)) }
      if further is not none or lacking is none { _ = unlisted.swap_remove(id) }
    }

    seen[id].is_stranded = lacking is not none
  }

  is_dark = truth.is_dark_at(setup, now)
  for id, machine in seen {
    if is_dark and is_at_work(machine) { losses.push((id, :power)) }
  }

  harms = losses.map(((id, loss)) => {
    doing: Activity = if loss is :still_missing(_) {
      :stopping
    } else {
      activity(setup, seen[id], id, now)
    }

    Harm { at: now, id, loss, activity: doing }
  })

  if is_dark {
    seen = List.filled(seen.size, Seen { state: :off, since: now })
  }

  harms
}

// Watches a run second by second, and checks each rule that doesn't need its troubles to end.
pub fn watch(setup: Scenario, events: [Event]) -> Findings {
  var seen = List.filled(setup.machines.size, Seen {}), harms = List<Harm>(), next = 0
  last_dark = setup.power.last()?.outage?.dark else 0
  var arrivals = Map<Int, List<Message>>(), unlisted = Set<Int>()
  for now in 0..=max(events.last()?.at else 0, last_dark) {
    for message in arrivals.swap_remove(now) else [] {
      receive(edit seen[message.to], message, now)
    }

    if truth.outage_at(setup, now)?.began == now {
      for id, machine in seen {
        if machine.is_stranded { unlisted.add(id) }
      }
    }

    first = next
    var reported = List<Harm>()
    while events.get(next) is some(event) and event.at == now {
      observe(setup, events, edit seen, event)
      if event.what is :sent(message, some(arrives)) {
        arrivals.get_or_insert(arrives, []).push(message)
      }

      if event.what is :unclean(id, loss, doing) {
        reported.push(Harm { at: now, id, loss, activity: doing })
      }

      next += 1
    }

    // Rule 6.
    found = end_second(setup, edit seen, edit unlisted, events[first..next], now)
    expect reported == found
    harms.append(found)
  }

  expect next == events.size
  Findings {
    harms,
    still_waiting: setup.machines
      .map(machine => Int(machine.id))
      .filter(id => seen[id].state == :waiting),
    is_all_running: seen.all(machine => machine.state == :running and machine.deadline is none),
  }
}

// Checks a scenario whose outages and faults all end, so by rule 5 everything has to come back.
pub fn check_rules(setup: Scenario) {
  expect watch(setup, simulation.run(setup, records_messages: true).events).is_all_running
}
