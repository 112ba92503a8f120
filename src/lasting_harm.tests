// Checks that each outage lists its own unclean stops, whatever an earlier one has listed.
import random
import ./basements
import ./rules
import ./scenario
import ./simulation

// Two to four outages, each of which begins before the slower machines have started again. One
// machine hears nothing until some time in them, so it runs on without what it needs.
fn lasting_harm(seed: Int) -> Text {
  var dice = random.new(seed)
  machines = basements.machines(edit dice)
  var text = basements.with_start_times(seed, machines), now = 0
  for _ in 0..2 + dice.below(3) {
    battery = dice.below(40)
    restore = now + max(battery - dice.below(4), 1)
    text.add("cut at {now}s battery {battery}s\nrestore at {restore}s\n")
    now = restore + 1 + dice.below(30)
  }

  deaf = dice.choice(scenario.parse(machines).names) else panic("there's a machine")
  "{text}lose to {deaf} until {1 + dice.below(now)}s\n"
}

// The harm of a silent report. This goes by what an unclean stop is, and not by when it's listed.
fn check_nothing_hidden(text: Str) {
  setup = scenario.parse(text)
  var running = Set.of(setup.machines.map(machine => Int(machine.id)))
  var at_work = copy running, listed = Set<Int>()
  for second in simulation.run(setup).events.chunks_by(event => event.at) {
    was_running = copy running
    for event in second {
      match event.what {
        :cut(_) => listed = Set()
        :unclean(id, loss, _) if loss != :power => listed.add(id)
        :began_starting(id) => at_work.add(id)
        :started(id) => {
          at_work.add(id)
          running.add(id)
        }
        :began_stopping(id, _, _) => _ = running.swap_remove(id)
        :stopped(id) => _ = at_work.swap_remove(id)
        else => {}
      }
    }

    for id in 0..setup.machines.size {
      for need in rules.beneath(setup, id) {
        if rules.begins_to_stop(second, need) and at_work.has(id) { expect listed.has(id) }
        if rules.begins_to_stop(second, id)
            and not was_running.has(need)
            and not running.has(need) {
          expect listed.has(id)
        }
      }
    }

    if second.any(event => event.what == :battery_empty) {
      running = Set()
      at_work = Set()
    }
  }
}

test "an outage lists each machine that stops without something, or has it stop beneath" (
  batch: u16,
) {
  for seed in Int(batch) * 10..Int(batch) * 10 + 10 {
    check_nothing_hidden(lasting_harm(seed))
    check_nothing_hidden(basements.aimed_scenario(seed))
  }
}

test "runs with lasting harm keep the rules, and list it just when they should" (batch: u16) {
  for seed in Int(batch) * 10..Int(batch) * 10 + 10 { rules.check_rules(lasting_harm(seed)) }
}
