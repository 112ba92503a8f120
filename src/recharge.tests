// Checks restarts on a battery that recharges, with no faults: that they come on time, and that the
// next cut doesn't ruin them.
import random { Rng }
import ./basements
import ./rules
import ./scenario { Scenario }
import ./second_cuts
import ./simulation { Event }

// How many links each machine is from the reader.
fn distances(setup: Scenario) -> List<Int> {
  var found = setup.machines.map(machine => if machine.is_reader { 0 } else { setup.machines.size })
  for _ in setup.machines {
    for machine in setup.machines {
      for need in machine.needs {
        found[need] = min(found[need], found[machine.id] + 1)
        found[machine.id] = min(found[machine.id], found[need] + 1)
      }
    }
  }

  found
}

// One outage, which may end at any point in the shutdown or after it.
fn first_outage(edit dice: Rng, machines: Str, full: Int) -> Text {
  battery = "battery {full}s recharges in {1 + dice.below(2) * dice.below(2000)}s"
  outage = "cut at 0s\nrestore at {1 + dice.below(full + 50)}s"
  basements.with_start_times(dice.below(1_000_000), "{machines}{battery}\n{outage}")
}

fn time_of(events: [Event], what: simulation.Happening) -> Int? {
  events.first_where(event => event.what == what)?.at
}

test "a machine begins as soon as it has word from its dependencies and a reading" (batch: u16) {
  for index in 0..10 {
    var dice = random.new(Int(batch) * 10 + index)
    machines = basements.machines(edit dice)
    full = 20 + dice.below(300)
    setup = scenario.parse(first_outage(edit dice, machines, full))
    events = simulation.run(setup).events
    restored = setup.power[1].at
    last_on = events.last_where(event => event.what is :switched_on(_))?.at else restored
    for id, machine in setup.machines {
      switched_on = time_of(events, :switched_on(id)) else continue
      var reading = switched_on
      while not rules.shows_enough(setup, id, reading) { reading += 1 }

      // A machine that has just finished a stop has had its turn for that second.
      has_just_stopped = events.has(Event { at: switched_on, what: :stopped(id) })
      var due =
        max(reading + distances(setup)[id], switched_on + if has_just_stopped { 1 } else { 0 })
      for need in machine.needs {
        if time_of(events, :started(need)) is some(running) { due = max(due, running + 1) }
      }

      // Unless all are switched on together, the news of that takes some seconds to be agreed.
      began = (time_of(events, :started(id)) else panic("it never started")) - machine.start_time
      if restored > full or due > last_on + 15 {
        expect began == due
      } else {
        expect due <= began <= last_on + 15
      }
    }
  }
}

// The harm that waiting is there to prevent. No machine here needs more than a full battery. The
// exception is in README.md's limits: the reader or a relay goes off just as the cut begins.
test "a cut at any point in a restart harms no machine that the news can reach" (batch: u16) {
  for index in 0..10 {
    var dice = random.new(Int(batch) * 10 + index)
    machines = basements.machines(edit dice).cut_text("margin").0 + "margin 30s\n"
    text = first_outage(edit dice, machines, 300)
    setup = scenario.parse(text)
    restored = setup.power[1].at
    moments = simulation.run(setup).events.filter(event => event.at >= restored)
    moment = dice.choice(moments) else panic("the power returns")
    cut = max(moment.at - 5 + dice.below(10), restored + 1)
    stormy = scenario.parse("{text}cut at {cut}s")
    run = simulation.run(stormy, records_messages: true)
    for id in run.harmed() { expect second_cuts.left_out(stormy, run.events, cut).has(id) }
  }
}
