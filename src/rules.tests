// Has the observer check the rules in NOTES.md, on each kind of generated scenario.
import random
import ./basements
import ./observer
import ./scenario
import ./simulation

test "every run keeps the rules" (batch: u16) {
  for seed in basements.seeds(batch, 10) { observer.check_rules(basements.any_scenario(seed)) }
}

test "runs whose starts take time keep the rules" (batch: u16) {
  for seed in basements.seeds(batch, 10) {
    observer.check_rules(basements.with_start_times(seed, basements.any_scenario(seed)))
  }
}

test "runs whose battery has to recharge keep the rules" (batch: u16) {
  for seed in basements.seeds(batch, 5) {
    observer.check_rules(basements.stormy(seed, basements.any_scenario(seed)))
  }
}

test "runs whose troubles never end keep the rules" (batch: u16) {
  for seed in basements.seeds(batch, 3) {
    setup = scenario.parse(basements.open_ended(seed))
    run = simulation.run(setup, records_messages: true)
    expect run.still_waiting == observer.watch(setup, run.events).still_waiting
  }
}

// The first faults last for the whole outage, so some machines never stop.
test "a restart after a shutdown that some machines missed keeps the rules" (batch: u16) {
  for seed in basements.seeds(batch, 10) {
    var dice = random.new(seed)
    machines = basements.machines(edit dice)
    restore = 80 + dice.below(21)
    var text = "{machines}cut at 0s battery 100s\nrestore at {restore}s\n"
    for _ in 0..1 + dice.below(3) {
      text.add(basements.fault(edit dice, machines, 0, restore + dice.below(10)))
    }

    observer.check_rules(text + basements.faults(edit dice, machines, restore + 10))
  }
}

// One machine misses the outage and runs on, and something that it needs is held up as it restarts.
// Word of that start may then be lost.
test "a restart that slow word holds up beneath a running machine keeps the rules" (batch: u16) {
  for seed in basements.seeds(batch, 10) {
    var dice = random.new(seed)
    machines = basements.machines(edit dice)
    setup = scenario.parse(machines)
    unaware = dice.choice(setup.machines) else panic("there's a machine")
    slow = dice.choice(unaware.needs) else unaware.id
    restore = 90 + dice.below(11)
    timely = restore + 40 + dice.below(100)
    text = """
      {machines}cut at 0s battery 100s
      restore at {restore}s
      lose to {setup.names[unaware.id]} until {restore}s
      delay 30s to {setup.names[slow]} at {restore}s until {timely}s
      lose {dice.below(101)}% from {setup.names[slow]} at {timely}s until {timely + 20}s
      """
    observer.check_rules(text)
    observer.check_rules(basements.with_start_times(seed, text))
  }
}
