// Checks restarts on a battery that recharges: that they wait for enough charge, come on time, and
// aren't ruined by the next cut.
import random { Rng }
import server/scenarios
import ./basements { Basement }
import ./main { expect_clean_run, result_of }
import ./outcomes { Outcome, outcome_of }
import ./scenario { Scenario }
import ./second_cuts
import ./setups { pair, stormy_basement }
import ./simulation { Event }
import ./truth

// The charge.

test "with a battery line, each heading and each restart gives the charge" with scenarios {
  input = """
    machine nas stops in 1m
    reader nas
    battery 10m recharges in 10m
    cut at 0s battery 95s
    restore at 10s
    cut at 2m
    restore at 3m
    """
  lines = result_of("", input).stdout.lines().map(line => "{line}")
  expect lines[0] == "Outage 1: cut at 0:00:00, charge 0:01:35, power back at 0:00:10"
  expect lines[4] == "    nas  0:01:06  charge 0:02:21"
  expect lines[7] == "Outage 2: cut at 0:02:00, charge 0:03:15, power back at 0:03:00"
}

test "the battery recharges from what the last estimate left" with scenarios {
  input = """
    machine nas stops in 1m
    machine web stops in 15s needs nas
    reader nas
    battery 20m recharges in 1h10m
    cut at 0s battery 25m
    estimate at 1m battery 4m
    restore at 4m35s
    cut at 20m
    restore at 20m30s
    cut at 2h
    restore at 2h1m
    """
  expected = """
    Outage 1: cut at 0:00:00, charge 0:25:00, power back at 0:04:35
      Shutdown order:
        web  0:03:13 to 0:03:28  deadline 0:03:58  nothing depends on it
        nas  0:03:29 to 0:04:29  deadline 0:05:00  dependents confirmed
      Restart order:
        nas  0:08:25  charge 0:01:30
        web  0:09:26  charge 0:01:48
      Unclean stops: none

    Outage 2: cut at 0:20:00, charge 0:04:49, power back at 0:20:30
      Shutdown order: none
      Restart order: none
      Unclean stops: none

    Outage 3: cut at 2:00:00, charge 0:20:00, power back at 2:01:00
      Shutdown order: none
      Restart order: none
      Unclean stops: none

    No unclean stops.

    """
  expect_clean_run(input, expected)
}

// Waiting for it.

test "machines wait for charge, so a second cut on a flat battery harms none" with scenarios {
  input = stormy_basement + """
    cut at 0s
    restore at 30m
    cut at 31m
    restore at 32m
    """
  expected = """
    Outage 1: cut at 0:00:00, charge 0:10:00, battery empty at 0:10:00, power back at 0:30:00
      Shutdown order:
        web     0:08:01 to 0:08:16  deadline 0:08:46  nothing depends on it
        nas     0:08:17 to 0:09:17  deadline 0:09:48  dependents confirmed
        pi      0:08:58 to 0:09:18  deadline 0:09:48  nothing depends on it
        switch  0:09:19 to 0:09:29  deadline 0:10:00  dependents confirmed
      Restart order: none
      Unclean stops: none

    Outage 2: cut at 0:31:00, charge 0:00:06, battery empty at 0:31:06, power back at 0:32:00
      Shutdown order: none
      Restart order:
        switch  0:38:41             charge 0:00:40
        pi      0:42:20             charge 0:01:02
        nas     1:09:02 to 1:11:02  charge 0:03:42
        web     1:11:03             charge 0:03:54
      Unclean stops: none

    No unclean stops.

    """
  expect_clean_run(input, expected)
}

test "a machine that has just enough charge finishes its start, and stops in time" with scenarios {
  input = stormy_basement + """
    cut at 0s
    restore at 30m
    cut at 1h7m10s
    """
  expected = """
    Outage 1: cut at 0:00:00, charge 0:10:00, battery empty at 0:10:00, power back at 0:30:00
      Shutdown order:
        web     0:08:01 to 0:08:16  deadline 0:08:46  nothing depends on it
        nas     0:08:17 to 0:09:17  deadline 0:09:48  dependents confirmed
        pi      0:08:58 to 0:09:18  deadline 0:09:48  nothing depends on it
        switch  0:09:19 to 0:09:29  deadline 0:10:00  dependents confirmed
      Restart order:
        switch  0:36:41             charge 0:00:40
        pi      0:40:20             charge 0:01:02
        nas     1:07:02 to 1:09:02  charge 0:03:42
      Unclean stops: none

    Outage 2: cut at 1:07:10, charge 0:03:43, battery empty at 1:10:53
      Shutdown order:
        nas     1:09:02 to 1:10:02  deadline 1:10:41  dependents confirmed
        pi      1:09:51 to 1:10:11  deadline 1:10:41  nothing depends on it
        switch  1:10:12 to 1:10:22  deadline 1:10:53  dependents confirmed
      Restart order: none
      Unclean stops: none

    No unclean stops.

    """
  expect_clean_run(input, expected)
}

test "a machine that needs more than a full battery starts once it's full" with scenarios {
  input = """
    machine switch stops in 10s
    machine nas stops in 1m starts in 5m needs switch
    reader switch
    cut at 0s
    restore at 1h
    battery 3m recharges in 30h
    """
  expected = """
    Outage 1: cut at 0:00:00, charge 0:03:00, battery empty at 0:03:00, power back at 1:00:00
      Shutdown order:
        nas     0:01:18 to 0:02:18  deadline 0:02:48  nothing depends on it
        switch  0:02:19 to 0:02:29  deadline 0:03:00  dependents confirmed
      Restart order:
        switch  7:40:00               charge 0:00:40
        nas     31:00:01 to 31:05:01  charge 0:03:00
      Unclean stops: none

    No unclean stops.

    """
  expect_clean_run(input, expected, warning: "needs more than a full battery: nas")
}

test "machines that are waiting for charge confirm a shutdown" with scenarios {
  input = stormy_basement + """
    cut at 0s
    restore at 30m
    cut at 45m
    """
  expected = """
    Outage 1: cut at 0:00:00, charge 0:10:00, battery empty at 0:10:00, power back at 0:30:00
      Shutdown order:
        web     0:08:01 to 0:08:16  deadline 0:08:46  nothing depends on it
        nas     0:08:17 to 0:09:17  deadline 0:09:48  dependents confirmed
        pi      0:08:58 to 0:09:18  deadline 0:09:48  nothing depends on it
        switch  0:09:19 to 0:09:29  deadline 0:10:00  dependents confirmed
      Restart order:
        switch  0:36:41  charge 0:00:40
        pi      0:40:20  charge 0:01:02
      Unclean stops: none

    Outage 2: cut at 0:45:00, charge 0:01:30, battery empty at 0:46:30
      Shutdown order:
        pi      0:45:28 to 0:45:48  deadline 0:46:18  nothing depends on it
        switch  0:45:49 to 0:45:59  deadline 0:46:30  dependents confirmed
      Restart order: none
      Unclean stops: none

    No unclean stops.

    """
  expect_clean_run(input, expected)
}

// Readings.

test "--messages shows the readings of the charge" with scenarios {
  input = "{pair}battery 10m recharges in 100m\ncut at 0s\nrestore at 15m"
  expect result_of("--messages", input).stdout.contains(
    "0:15:10  nas  -> web: waiting, power on, charge 0:00:01 at 0:15:10, be off 62s before dark\n"
  )
}

test "a reading that's 30 s old starts a machine, and an older one never does" with scenarios {
  input = stormy_basement + """
    cut at 0s
    restore at 30m
    delay 29s from pi to switch at 30m
    """
  expected = """
    Outage 1: cut at 0:00:00, charge 0:10:00, battery empty at 0:10:00, power back at 0:30:00
      Shutdown order:
        web     0:08:01 to 0:08:16  deadline 0:08:46  nothing depends on it
        nas     0:08:17 to 0:09:17  deadline 0:09:48  dependents confirmed
        pi      0:08:58 to 0:09:18  deadline 0:09:48  nothing depends on it
        switch  0:09:19 to 0:09:29  deadline 0:10:00  dependents confirmed
      Restart order:
        switch  0:37:10  charge 0:00:43
        pi      0:40:20  charge 0:01:02
      Unclean stops: none

    Still waiting to restart: nas, web
    No unclean stops.

    """
  expect_clean_run(input, expected)
}

test "a machine that's 30 links from the reader restarts on a reading that's 30 s old" {
  var text = "machine m0 stops in 0s\nreader m0\nbattery 10m recharges in 100m\n"
  for id in 1..=30 { text.add("machine m{id} stops in 0s needs m{id - 1}\n") }

  // It needs 60 s of room and 30 s of margin, which take 900 s to gain.
  outcome = outcome_of("{text}cut at 0s\nrestore at 1000s")
  expect outcome.starts().last() == (1930, "m30") and outcome.still_waiting() == []
}

// The switch needs 40 s of charge, which it has at 1400. The NAS needs 102 s, which it has at 2020.
fn run_recharge(lines: Str, records_messages: Bool = false) -> Outcome {
  first_outage = """
    machine switch stops in 10s
    machine nas stops in 1m needs switch
    battery 10m recharges in 100m
    cut at 0s
    restore at 1000s
    """
  outcome_of("{first_outage}\n{lines}", records_messages)
}

test "a slow message that only passes on a reading doesn't cancel timely word" {
  relay = "machine pi stops in 5s needs switch\nmachine hub stops in 1s\nreader pi"
  two_paths =
    "{relay}\nmachine tv stops in 1m needs switch hub\nmachine ap stops in 1s needs pi hub"
  outcome = run_recharge("{two_paths}\ndelay 40s from switch to tv at 1500s")
  expect outcome.starts().last() == (2023, "tv")
}

test "a machine starts on the first fresh reading after a loss, even on a full battery" {
  outcome = run_recharge("reader switch\nlose to nas at 1500s until 20000s\nlose from nas at 1500s")
  expect outcome.starts() == [(1400, "switch"), (20001, "nas")]
}

test "readings end once every machine has begun to start, even if nobody hears of that" {
  outcome = run_recharge("reader switch\nlose from nas at 1500s\ncut at 10000h", true)
  expect outcome.starts() == [(1400, "switch"), (2021, "nas")]
  expect not outcome.run.events.any(event => 2030 < event.at < 10000 * 3600)
}

test "a restarted machine passes on no charge from before it was switched on" {
  outcome = run_recharge("reader switch\ncut at 3000s\nrestore at 4000s", true)
  for event in outcome.run.events.filter(event => event.at >= 4000) {
    if event.what is :sent(message, _) and message.charge is some(charge) {
      expect charge.at >= 4000
    }
  }
}

// Generated basements, with no faults.

// How many links each machine is from the reader.
fn distances(setup: Scenario) -> List<Int> {
  var found = setup.machines.map(machine => if machine.is_reader { 0 } else { setup.machines.size })
  for _ in setup.machines {
    for machine in setup.machines {
      for need in machine.needs {
        found[need] = min(found[need], found[machine.id] + 1)
        found[machine.id] = min(found[machine.id], found[need] + 1)
      }
    }
  }

  found
}

// One outage, which may end at any point in the shutdown or after it.
fn with_first_outage(edit dice: Rng, take basement: Basement, full: Int) -> Basement {
  basement.battery = basements.BatteryLine {
    full,
    recharge_time: 1 + dice.below(2) * dice.below(2000),
  }

  basement.power = [:cut(0, none), :restore(1 + dice.below(full + 50))]
  basement.with_start_times(dice.below(1_000_000))
}

fn time_of(events: [Event], what: simulation.Happening) -> Int? {
  events.first_where(event => event.what == what)?.at
}

test "a machine begins as soon as it has word from its dependencies and a reading" (batch: u16) {
  for seed in basements.seeds(batch, 10) {
    var dice = random.new(seed)
    machines = basements.machines(edit dice)
    full = 20 + dice.below(300)
    setup = with_first_outage(edit dice, machines, full).parse()
    events = simulation.run(setup).events
    restored = setup.power[1].at
    last_on = events.last_where(event => event.what is :switched_on(_))?.at else restored
    for id, machine in setup.machines {
      switched_on = time_of(events, :switched_on(id)) else continue
      var reading = switched_on
      while not truth.shows_enough(setup, id, reading) { reading += 1 }

      // A machine that has just finished a stop has had its turn for that second.
      has_just_stopped = events.has(Event { at: switched_on, what: :stopped(id) })
      var due =
        max(reading + distances(setup)[id], switched_on + if has_just_stopped { 1 } else { 0 })
      for need in machine.needs {
        if time_of(events, :started(need)) is some(running) { due = max(due, running + 1) }
      }

      // Unless all are switched on together, the news of that takes some seconds to be agreed.
      began = (time_of(events, :started(id)) else panic("it never started")) - machine.start_time
      if restored > full or due > last_on + 15 {
        expect began == due
      } else {
        expect due <= began <= last_on + 15
      }
    }
  }
}

// The harm that waiting is there to prevent. No machine here needs more than a full battery. The
// exception is in README.md's limits: the reader or a relay goes off just as the cut begins.
test "a cut at any point in a restart harms no machine that the news can reach" (batch: u16) {
  for seed in basements.seeds(batch, 10) {
    var dice = random.new(seed)
    machines = Basement { ..basements.machines(edit dice), margin: 30 }
    text = with_first_outage(edit dice, machines, 300).text()
    setup = scenario.parse(text)
    restored = setup.power[1].at
    moments = simulation.run(setup).events.filter(event => event.at >= restored)
    moment = dice.choice(moments) else panic("the power returns")
    cut = max(moment.at - 5 + dice.below(10), restored + 1)
    stormy = scenario.parse("{text}cut at {cut}s")
    run = simulation.run(stormy, records_messages: true)
    for id in run.harmed() { expect second_cuts.left_out(stormy, run.events, cut).has(id) }
  }
}
