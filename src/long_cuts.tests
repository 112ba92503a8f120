// Checks `rides out`: that it stops a machine on time, keeps the rules, and changes nothing else.
import random
import server/scenarios
import ./basements { Basement }
import ./main { expect_clean_run, result_of }
import ./node { Outage, StopReason }
import ./observer
import ./outcomes { Outcome, outcome_of }
import ./scenario
import ./setups { media_basement, pair }
import ./simulation { Event }
import ./truth

// When the time is up.

test "a machine stops once a cut has lasted too long, and no deadline moves" with scenarios {
  input = media_basement + """
    cut at 1m battery 20m
    restore at 30m
    """
  expected = """
    Outage 1: cut at 0:01:00, battery empty at 0:21:00, power back at 0:30:00
      Shutdown order:
        media   0:03:00 to 0:03:30  deadline 0:19:46  cut lasted too long
        nas     0:18:46 to 0:19:46  deadline 0:20:48  dependents confirmed
        switch  0:19:47 to 0:19:57  deadline 0:21:00  dependents confirmed
      Restart order:
        switch  0:30:00
        nas     0:30:01
        media   0:30:02
      Unclean stops: none

    No unclean stops.

    """
  expect_clean_run(input, expected)
}

test "the timeline says that a cut lasted too long" with scenarios {
  input = "{pair}machine tv stops in 5s rides out 1m needs nas\ncut at 0s battery 10m"
  timeline = result_of("--timeline", input).stdout
  expect timeline.contains("0:01:00  tv   begins to stop: cut lasted too long\n")
}

test "each cut counts afresh, by the newest reading in that second" with scenarios {
  input = media_basement + """
    cut at 0s battery 20m
    restore at 1m30s
    cut at 2m battery 20m
    restore at 3m58s
    cut at 10m battery 20m
    restore at 11m59s
    """
  expected = """
    Outage 1: cut at 0:00:00, power back at 0:01:30
      Shutdown order: none
      Restart order: none
      Unclean stops: none

    Outage 2: cut at 0:02:00, power back at 0:03:58
      Shutdown order: none
      Restart order: none
      Unclean stops: none

    Outage 3: cut at 0:10:00, power back at 0:11:59
      Shutdown order:
        media  0:12:00 to 0:12:30  deadline 0:28:46  cut lasted too long
      Restart order:
        media  0:12:35
      Unclean stops: none

    No unclean stops.

    """
  expect_clean_run(input, expected)
}

test "a new estimate doesn't restart the count, and 0s stops a machine at once" with scenarios {
  input = """
    machine switch stops in 10s
    machine nas stops in 1m needs switch
    machine media stops in 30s starts in 1m rides out 2m needs nas
    machine tv stops in 5s rides out 0s needs switch
    reader switch
    battery 10m recharges in 1h40m
    cut at 0s
    estimate at 1m battery 5m
    restore at 3m
    """
  expected = """
    Outage 1: cut at 0:00:00, charge 0:10:00, power back at 0:03:00
      Shutdown order:
        tv     0:00:01 to 0:00:06  deadline 0:09:48  cut lasted too long
        media  0:02:00 to 0:02:30  deadline 0:04:46  cut lasted too long
      Restart order:
        tv     0:03:01             charge 0:03:00
        media  0:05:22 to 0:06:22  charge 0:03:14
      Unclean stops: none

    No unclean stops.

    """
  expect_clean_run(input, expected)
}

test "a machine that hears of a cut after its time is up begins then" with scenarios {
  input = media_basement + """
    cut at 0s battery 20m
    restore at 10m
    lose to media until 5m
    """
  expected = """
    Outage 1: cut at 0:00:00, power back at 0:10:00
      Shutdown order:
        media  0:05:02 to 0:05:32  deadline 0:18:46  cut lasted too long
      Restart order:
        media  0:10:02
      Unclean stops: none

    No unclean stops.

    """
  expect_clean_run(input, expected)
}

test "a long cut isn't the reason if the machine would have stopped anyway" with scenarios {
  input = media_basement + """
    cut at 0s battery 4m14s
    restore at 5m
    cut at 10m battery 20m
    restore at 15m
    lose to media at 11m until 12m
    """
  expected = """
    Outage 1: cut at 0:00:00, battery empty at 0:04:14, power back at 0:05:00
      Shutdown order:
        media   0:02:00 to 0:02:30  deadline 0:03:00  nothing depends on it
        nas     0:02:31 to 0:03:31  deadline 0:04:02  dependents confirmed
        switch  0:03:32 to 0:03:42  deadline 0:04:14  dependents confirmed
      Restart order:
        switch  0:05:00
        nas     0:05:01
        media   0:05:02
      Unclean stops: none

    Outage 2: cut at 0:10:00, power back at 0:15:00
      Shutdown order:
        media  0:11:27 to 0:11:57  deadline 0:28:46  nothing depends on it, no fresh reading
      Restart order:
        media  0:15:02
      Unclean stops: none

    No unclean stops.

    """
  expect_clean_run(input, expected)
}

test "a long cut stops a machine as its start ends, unless the power is back" with scenarios {
  input = """
    machine switch stops in 10s
    machine nas stops in 1m needs switch
    machine media stops in 30s starts in 5m rides out 2m needs nas
    reader switch
    cut at 0s battery 20m
    restore at 3m
    cut at 4m battery 20m
    restore at 10m
    cut at 11m battery 20m
    restore at 14m
    """
  expected = """
    Outage 1: cut at 0:00:00, power back at 0:03:00
      Shutdown order:
        media  0:02:00 to 0:02:30  deadline 0:18:46  cut lasted too long
      Restart order:
        media  0:03:02 to 0:08:02
      Unclean stops: none

    Outage 2: cut at 0:04:00, power back at 0:10:00
      Shutdown order:
        media  0:08:02 to 0:08:32  deadline 0:22:46  cut lasted too long
      Restart order:
        media  0:10:02 to 0:15:02
      Unclean stops: none

    Outage 3: cut at 0:11:00, power back at 0:14:00
      Shutdown order: none
      Restart order: none
      Unclean stops: none

    No unclean stops.

    """
  expect_clean_run(input, expected)
}

// Dependents, and news that goes astray.

// The NAS rides out 2 minutes of a cut at 0.
fn run_long_cut(lines: Str) -> Outcome {
  long_cut = """
    machine switch stops in 10s
    machine nas stops in 1m rides out 2m needs switch
    reader switch
    cut at 0s battery 20m
    """
  outcome_of("{long_cut}\n{lines}")
}

test "a machine whose time is up waits for its dependents to confirm" {
  (time, web_begins, nas_begins) = each(("1m", 60, 120), ("2m", 120, 151), ("5m", 300, 331))
  outcome = run_long_cut("machine web stops in 30s rides out {time} needs nas")
  expect outcome.stops()[..2] == [(web_begins, "web", :long_cut), (nas_begins, "nas", :long_cut)]
  expect outcome.unclean() == []
}

test "a machine whose time is up runs until the usual shutdown if a dependent does" {
  expect run_long_cut("machine web stops in 30s needs nas").stops()
    == [(1066, "web", :confirmed), (1097, "nas", :confirmed), (1158, "switch", :confirmed)]
}

test "a machine whose time is up runs until its last safe moment if the confirmation is lost" {
  outcome = run_long_cut("machine web stops in 30s rides out 1m needs nas\nlose from web at 90s")
  expect outcome.stops()[..2] == [(60, "web", :long_cut), (1128, "nas", :last_safe_moment)]
}

test "a machine that missed the power's return counts from the new cut once it hears of that" {
  outcome = run_long_cut("restore at 100s\ncut at 110s battery 20m\nlose at 100s until 110s")
  expect outcome.stops()[0] == (230, "nas", :long_cut)
}

// The NAS never answers the good news, so the web server keeps its deadline from the first cut.
test "a deadline left over from an earlier cut doesn't keep that cut's count going" {
  two_roots = """
    machine switch stops in 10s
    machine nas stops in 1m
    machine web stops in 5s rides out 2m needs nas switch
    reader switch
    cut at 0s battery 10m
    restore at 1m
    lose from nas
    """
  (second_cut, begins, reason) =
    each(("", 503, StopReason.confirmed), ("cut at 90s battery 1h", 210, StopReason.long_cut))
  expect outcome_of("{two_roots}\n{second_cut}").stops()[0] == (begins, "web", reason)
}

test "late word of a long cut doesn't stop a restarted machine" {
  outcome = run_long_cut("restore at 5m\ndelay 10m to nas at 100s until 110s")
  expect outcome.stops() == [(120, "nas", :long_cut)] and outcome.starts() == [(301, "nas")]
}

test "a machine whose readings came through one that stopped early gives up on the cut" {
  relay = """
    machine switch stops in 10s
    machine nas stops in 1m
    machine web stops in 5s rides out 2m needs nas switch
    reader switch
    cut at 0s battery 20m
    restore at 10m
    """
  outcome = outcome_of(relay)
  expect outcome.stops() == [(120, "web", :long_cut), (152, "nas", :no_fresh_reading)]
  expect outcome.unclean() == [] and outcome.still_waiting() == []
}

// Generated basements.

fn events_of(basement: Basement) -> List<Event> {
  simulation.run(basement.parse(), records_messages: true).events
}

test "runs with `rides out` keep the rules" (batch: u16) {
  for seed in basements.seeds(batch, 10) {
    observer.check_rules(basements.any_scenario(seed).with_ride_outs(seed).parse())
  }
}

test "runs with `rides out`, start times and a battery that recharges keep the rules" (batch: u16) {
  for seed in basements.seeds(batch, 5) {
    observer.check_rules(basements.any_scenario(seed).stormy(seed).with_ride_outs(seed).parse())
  }
}

test "`rides out` changes nothing until it stops a machine that would have run on" (batch: u16) {
  for seed in basements.seeds(batch, 5) {
    basement = basements.any_scenario(seed).with_start_times(seed)
    plain = events_of(basement)
    events = events_of(basement.with_ride_outs(seed))
    first = events.first_where(event => event.what is :began_stopping(_, :long_cut, _))
    if first is some(Event { at, what: :began_stopping(id, _, _) }) {
      expect events.filter(event => event.at < at) == plain.filter(event => event.at < at)
      for event in plain.filter(event => event.at == at) {
        if event.what is :began_stopping(other, _, _) { expect other != id }
      }
    } else {
      expect events == plain
    }
  }
}

// The harm that an early stop could do, to a dependent or to a machine that hears through it.
test "with no faults, an early stop harms no machine and moves no deadline" (batch: u16) {
  for seed in basements.seeds(batch, 10) {
    var dice = random.new(seed)
    machines = basements.machines(edit dice).with_ride_outs(seed).text()
    setup = scenario.parse("{machines}cut at 0s battery 300s\nrestore at {1 + dice.below(400)}s")
    run = simulation.run(setup)
    expect run.harmed() == [] and run.still_waiting == []
    for event in run.events {
      :deadline_set(id, deadline) = event.what else continue
      expect deadline == 300 - truth.time_after(setup, id)
    }
  }
}

test "many generated machines stop early, some of them after their dependents" {
  var leaves = 0, needed = 0
  for seed in 0..200 {
    setup = basements.any_scenario(seed).with_ride_outs(seed).parse()
    for event in simulation.run(setup).events {
      :began_stopping(id, :long_cut, _) = event.what else continue
      if setup.machines.any(other => other.needs.has(id)) { needed += 1 } else { leaves += 1 }
    }
  }

  expect leaves >= 50 and needed >= 10
}
