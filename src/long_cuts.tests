// Checks `rides out` on generated basements: that it keeps the rules, and changes nothing else.
import random
import ./basements
import ./rules
import ./scenario
import ./simulation { Event }

fn events_of(text: Str) -> List<Event> {
  simulation.run(scenario.parse(text), records_messages: true).events
}

test "runs with `rides out` keep the rules" (batch: u16) {
  for seed in Int(batch) * 10..Int(batch) * 10 + 10 {
    rules.check_rules(basements.with_ride_outs(seed, basements.any_scenario(seed)))
  }
}

test "runs with `rides out`, start times and a battery that recharges keep the rules" (batch: u16) {
  for seed in Int(batch) * 5..Int(batch) * 5 + 5 {
    stormy = basements.stormy(seed, basements.any_scenario(seed))
    rules.check_rules(basements.with_ride_outs(seed, stormy))
  }
}

test "`rides out` changes nothing until it stops a machine that would have run on" (batch: u16) {
  for seed in Int(batch) * 5..Int(batch) * 5 + 5 {
    text = basements.with_start_times(seed, basements.any_scenario(seed))
    plain = events_of(text)
    events = events_of(basements.with_ride_outs(seed, text))
    first = events.first_where(event => event.what is :began_stopping(_, :long_cut, _))
    if first is some(Event { at, what: :began_stopping(id, _, _) }) {
      expect events.filter(event => event.at < at) == plain.filter(event => event.at < at)
      for event in plain.filter(event => event.at == at) {
        if event.what is :began_stopping(other, _, _) { expect other != id }
      }
    } else {
      expect events == plain
    }
  }
}

// The harm that an early stop could do, to a dependent or to a machine that hears through it.
test "with no faults, an early stop harms no machine and moves no deadline" (batch: u16) {
  for seed in Int(batch) * 10..Int(batch) * 10 + 10 {
    var dice = random.new(seed)
    machines = basements.with_ride_outs(seed, basements.machines(edit dice))
    setup = scenario.parse("{machines}cut at 0s battery 300s\nrestore at {1 + dice.below(400)}s")
    run = simulation.run(setup)
    expect run.harmed() == [] and run.still_waiting == []
    for event in run.events {
      :deadline_set(id, deadline) = event.what else continue
      expect deadline == 300 - rules.time_after(setup, id)
    }
  }
}

test "many generated machines stop early, some of them after their dependents" {
  var leaves = 0, needed = 0
  for seed in 0..200 {
    setup = scenario.parse(basements.with_ride_outs(seed, basements.any_scenario(seed)))
    for event in simulation.run(setup).events {
      :began_stopping(id, :long_cut, _) = event.what else continue
      if setup.machines.any(other => other.needs.has(id)) { needed += 1 } else { leaves += 1 }
    }
  }

  expect leaves >= 50 and needed >= 10
}
