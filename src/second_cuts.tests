// Checks that one outage isn't taken for another, and that no stop is unclean when the power fails
// again during a shutdown or a restart.
import random
import ./basements { Basement }
import ./node { Outage }
import ./observer
import ./outcomes { run_basement }
import ./scenario { Scenario }
import ./simulation { Event }
import ./truth

test "messages that arrive after the restart are ignored" {
  delay = "delay 2000s from nas to web at 100s until 200s"
  outcome = run_basement("cut at 0s battery 1000s\nrestore at 2000s\n{delay}")
  expect outcome.stops().size == 4
  expect outcome.run.events.last()?.what
    == :ignored(outcome.id("web"), outcome.id("nas"), Outage { began: 0, dark: 1000 })
}

test "machines that start just after a second cut still stop for it" {
  outcome = run_basement("cut at 0s battery 300s\nrestore at 400s\ncut at 401s battery 599s")
  expect outcome.starts().has((402, "web"))
  expect outcome.stops().has((806, "web", :confirmed))
}

// Generated basements.

// News crosses any of these basements in this time, even if a machine has to wait for a second
// reading. No fault strikes so soon after a cut.
const hearing_time = 20

// Two to four outages in quick succession. Each battery has just enough for the news to spread and
// the slowest chain to stop, and no estimate falls.
fn close_outages(seed: Int) -> Basement {
  var dice = random.new(seed)
  var basement = basements.machines(edit dice), cut = 0
  setup = basement.parse()
  chains = setup.machines.map(machine => machine.stop_time + truth.time_after(setup, machine.id))
  slowest = chains.max() else panic("there's a machine")
  basement.faults.add("seed {dice.below(1000)}\n")
  for _ in 0..2 + dice.below(3) {
    battery = hearing_time + slowest + dice.below(2) * dice.below(10)
    restore = cut + 1 + dice.below(battery + 10)
    basement.power.push(:cut(cut, battery))
    estimate = cut + 1 + dice.below(battery)
    if estimate < restore and dice.below(3) == 0 {
      basement.power.push(:estimate(estimate, cut + battery - estimate + dice.below(40)))
    }

    basement.power.push(:restore(restore))
    next_cut = restore + 1 + dice.below(if dice.below(2) == 0 { 4 } else { 20 })
    for _ in 0..dice.below(3) {
      at = cut + hearing_time + dice.below(2) * dice.below(battery)
      if at < next_cut { basement.add_fault(edit dice, at, next_cut) }
    }

    cut = next_cut
  }

  basement
}

// Whether a machine finishes a stop while news of this cut is spreading.
fn goes_off(events: [Event], id: Int, cut: Int) -> Bool {
  events.any(event => event.what == :stopped(id) and cut <= event.at <= cut + hearing_time)
}

// The machines that the reader can reach through machines that stay on while the news spreads.
fn within_reach(setup: Scenario, events: [Event], cut: Int) -> Set<Int> {
  var reached = Set<Int>()
  for reader in setup.machines.filter(machine => machine.is_reader) { reached.add(reader.id) }
  for _ in setup.machines {
    for relay in setup.machines {
      if not reached.has(relay.id) or goes_off(events, relay.id, cut) { continue }
      for other in setup.machines {
        if relay.needs.has(other.id) or other.needs.has(relay.id) { reached.add(other.id) }
      }
    }
  }

  reached
}

// Whether a machine's own messages show that it heard of this cut in time.
fn has_heard(events: [Event], id: Int, cut: Int) -> Bool {
  events.any(event => {
    :sent(message, _) = event.what else return false
    message.from == id and message.news.at >= cut and event.at <= cut + hearing_time
  })
}

// The machines that missed this cut because the reader or a relay went off, which README.md has
// among its limits. Every other machine has to have heard, or gone off itself.
pub fn left_out(setup: Scenario, events: [Event], cut: Int) -> List<Int> {
  reached = within_reach(setup, events, cut)
  var missed = List<Int>()
  for id, machine in setup.machines {
    if machine.is_reader or has_heard(events, id, cut) or goes_off(events, id, cut) { continue }
    expect not reached.has(id)
    missed.push(id)
  }

  missed
}

fn check_no_harm_in_reach(setup: Scenario) {
  events = simulation.run(setup, records_messages: true).events
  var excused = Set<Int>()
  for event in events {
    if event.what is :cut(_) { excused.extend(left_out(setup, events, event.at)) }
    is_harm = event.what is :unclean(id, _, _) and not excused.has(id)
    expect not is_harm
  }
}

test "a second cut harms no machine that the news can still reach" (batch: u16) {
  for seed in basements.seeds(batch, 10) { check_no_harm_in_reach(close_outages(seed).parse()) }
}

test "with `rides out`, a second cut harms no machine that the news can still reach" (batch: u16) {
  for seed in basements.seeds(batch, 10) {
    check_no_harm_in_reach(close_outages(seed).with_ride_outs(seed).parse())
  }
}

test "runs with close outages keep the rules" (batch: u16) {
  for seed in basements.seeds(batch, 10) { observer.check_rules(close_outages(seed).parse()) }
}

test "many close cuts come during a shutdown or a restart, and few leave a machine out" {
  var during_shutdown = 0, during_restart = 0, with_excuse = 0
  for seed in 0..200 {
    setup = close_outages(seed).parse()
    events = simulation.run(setup, records_messages: true).events
    var stopping = Set<Int>(), waiting = Set<Int>()
    for event in events {
      match event.what {
        :began_stopping(id, _, _) => stopping.add(id)
        :stopped(id) => _ = stopping.swap_remove(id)
        :switched_on(id) => waiting.add(id)
        :started(id) => _ = waiting.swap_remove(id)
        :cut(_) => {
          if not stopping.is_empty() { during_shutdown += 1 }
          if not waiting.is_empty() { during_restart += 1 }
          if not left_out(setup, events, event.at).is_empty() { with_excuse += 1 }
        }
        else => {}
      }
    }
  }

  expect during_shutdown >= 50 and during_restart >= 50 and with_excuse <= 5
}
