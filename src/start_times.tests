// Checks `starts in`: a start takes its time, and can't be called off.
import server/scenarios
import ./main { expect_unclean_run, result_of }
import ./node { Outage, StopReason }
import ./outcomes { Outcome, outcome_of }
import ./setups { pair }

test "a start takes its time, and the battery can cut it short" with scenarios {
  input = """
    machine switch stops in 10s starts in 30s
    machine nas stops in 1m starts in 2m needs switch
    reader switch
    cut at 0s battery 5m
    restore at 10m
    cut at 11m battery 1m
    """
  expected = """
    Outage 1: cut at 0:00:00, battery empty at 0:05:00, power back at 0:10:00
      Shutdown order:
        nas     0:03:18 to 0:04:18  deadline 0:04:48  nothing depends on it
        switch  0:04:19 to 0:04:29  deadline 0:05:00  dependents confirmed
      Restart order:
        switch  0:10:00 to 0:10:30
        nas     0:10:31 to dark
      Unclean stops: none

    Outage 2: cut at 0:11:00, battery empty at 0:12:00
      Shutdown order:
        switch  0:11:50 to 0:12:00  deadline 0:12:00  last safe moment
      Restart order: none
      Unclean stops:
        nas  0:11:50  lost switch while still starting
        nas  0:12:00  lost power while still starting

    Stopped uncleanly: nas

    """
  expect_unclean_run(input, expected)
}

test "the timeline says when a start begins, if it takes time" with scenarios {
  input = pair.replace("in 1m", "in 1m starts in 2m") + "cut at 0s battery 5m\nrestore at 10m"
  starts = "0:10:00  nas  begins to start\n0:12:00  nas  is running\n0:12:01  web  is running\n"
  (flag, lines) = each(("--timeline", starts), ("--messages", "-> web: starting, power on"))
  expect result_of(flag, input).stdout.contains(lines)
}

// The NAS begins to start at 601, and is running at 721.
fn run_slow_start(lines: Str) -> Outcome {
  first_outage = """
    machine switch stops in 10s
    machine nas stops in 1m starts in 2m needs switch
    reader switch
    cut at 0s battery 5m
    restore at 10m
    """
  outcome_of("{first_outage}\n{lines}")
}

test "a stop that falls due during a start begins as the start ends" {
  (lines, reason) = each(
    ("cut at 602s battery 200s", StopReason.confirmed),
    ("cut at 602s battery 1h\nlose to nas at 610s", StopReason.no_fresh_reading),
  )
  outcome = run_slow_start(lines)
  expect outcome.starts()[1] == (721, "nas") and outcome.stops()[2] == (721, "nas", reason)
  expect outcome.unclean() == []
}

test "a last safe moment that passes in a start stops it at the end, and no dependency waits" {
  outcome = run_slow_start("cut at 602s battery 150s")
  expect outcome.stops()[2..] == [(721, "nas", :confirmed), (742, "switch", :last_safe_moment)]
  expect outcome.unclean()
    == [(742, "nas", :dependency("switch"), :stopping), (752, "nas", :power, :stopping)]
}

test "a stop that's no longer due when the start ends doesn't begin" {
  lines = each(
    "cut at 602s battery 150s\nrestore at 700s",
    "cut at 602s battery 1h\nrestore at 800s\nlose to nas at 610s until 700s",
  )
  expect run_slow_start(lines).stops().size == 2
}

test "a start that ends just at dark has ended" {
  outcome = run_slow_start("cut at 700s battery 21s")
  expect outcome.starts().last() == (721, "nas")
  expect outcome.unclean().last() == (721, "nas", :power, :stopping)
}

test "a start and a stop that end in the second when a dependency's stop begins come first" {
  machines = "machine nas stops in 9s\nmachine web stops in 0s starts in 20s needs nas\nreader nas"
  outages = "cut at 0s battery 1m\nrestore at 100s\ncut at 110s battery 20s"
  outcome = outcome_of("{machines}\n{outages}")
  expect outcome.unclean() == []
  expect outcome.stops()[2..] == [(121, "web", :confirmed), (121, "nas", :last_safe_moment)]
}
