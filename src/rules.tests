// Has the observer check the rules in NOTES.md, on each kind of generated scenario.
import random
import ./basements
import ./observer
import ./simulation

test "every run keeps the rules" (batch: u16) {
  for seed in basements.seeds(batch, 10) {
    observer.check_rules(basements.any_scenario(seed).parse())
  }
}

test "runs whose starts take time keep the rules" (batch: u16) {
  for seed in basements.seeds(batch, 10) {
    observer.check_rules(basements.any_scenario(seed).with_start_times(seed).parse())
  }
}

test "runs whose battery has to recharge keep the rules" (batch: u16) {
  for seed in basements.seeds(batch, 5) {
    observer.check_rules(basements.any_scenario(seed).stormy(seed).parse())
  }
}

test "runs whose troubles never end keep the rules" (batch: u16) {
  for seed in basements.seeds(batch, 3) {
    setup = basements.open_ended(seed).parse()
    run = simulation.run(setup, records_messages: true)
    expect run.still_waiting == observer.watch(setup, run.events).still_waiting
  }
}

// The first faults last for the whole outage, so some machines never stop.
test "a restart after a shutdown that some machines missed keeps the rules" (batch: u16) {
  for seed in basements.seeds(batch, 10) {
    var dice = random.new(seed)
    var basement = basements.machines(edit dice)
    restore = 80 + dice.below(21)
    basement.power = [:cut(0, 100), :restore(restore)]
    for _ in 0..1 + dice.below(3) { basement.add_fault(edit dice, 0, restore + dice.below(10)) }

    basement.add_faults(edit dice, restore + 10)
    observer.check_rules(basement.parse())
  }
}

// One machine misses the outage and runs on, and something that it needs is held up as it restarts.
// Word of that start may then be lost.
test "a restart that slow word holds up beneath a running machine keeps the rules" (batch: u16) {
  for seed in basements.seeds(batch, 10) {
    var dice = random.new(seed)
    var basement = basements.machines(edit dice)
    unaware = basement.any_machine(edit dice)
    slow = unaware.any_need(edit dice) else unaware.name
    restore = 90 + dice.below(11)
    timely = restore + 40 + dice.below(100)
    basement.power = [:cut(0, 100), :restore(restore)]
    basement.faults = """
      lose to {unaware.name} until {restore}s
      delay 30s to {slow} at {restore}s until {timely}s
      lose {dice.below(101)}% from {slow} at {timely}s until {timely + 20}s

      """
    observer.check_rules(basement.parse())
    observer.check_rules(basement.with_start_times(seed).parse())
  }
}
