// Checks that a machine gives up on a cut after 30 s with no newer reading, and only then.
import server/scenarios
import ./main { basement_example, expect_clean_run, result_of }
import ./outcomes { run_basement }

test "machines give up on a cut once the reader is off" with scenarios {
  input = """
    machine switch stops in 10s
    machine nas stops in 1m needs switch
    machine pi stops in 20s needs nas
    reader pi
    cut at 0s battery 10m
    estimate at 8m battery 1h
    estimate at 30m battery 10m
    """
  expected = """
    Outage 1: cut at 0:00:00, battery empty at 0:40:00
      Shutdown order:
        pi      0:07:56 to 0:08:16  deadline 0:08:46  nothing depends on it
        nas     0:08:46 to 0:09:46  deadline 1:07:48  dependents confirmed, no fresh reading
        switch  0:09:47 to 0:09:57  deadline 1:08:00  dependents confirmed, no fresh reading
      Restart order: none
      Unclean stops: none

    No unclean stops.

    """
  expect_clean_run(input, expected)
}

test "a machine gives up once its only relay is off, and the reader rides on" with scenarios {
  input = """
    machine switch stops in 5s
    machine nas stops in 10m
    machine web stops in 5s needs nas switch
    reader nas
    cut at 0s battery 20m
    estimate at 9m25s battery 2h
    estimate at 30m battery 30m
    """
  expected = """
    Outage 1: cut at 0:00:00, battery empty at 1:00:00
      Shutdown order:
        web     0:09:23 to 0:09:28  deadline 0:09:58  nothing depends on it
        switch  0:09:57 to 0:10:02  deadline 2:09:25  dependents confirmed, no fresh reading
        nas     0:49:23 to 0:59:23  deadline 1:00:00  dependents confirmed
      Restart order: none
      Unclean stops: none

    No unclean stops.

    """
  expect_clean_run(input, expected)
}

test "a machine that misses the power's return stops needlessly, and comes back" {
  outcome = run_basement("cut at 0s battery 1000s\nrestore at 100s\nlose to web at 50s until 850s")
  expect outcome.stops() == [(78, "web", :no_fresh_reading)]
  expect outcome.starts() == [(851, "web")]
}

test "a newer reading in the thirtieth second is in time, and one a second later isn't"
    with scenarios {
  input = """
    machine nas stops in 1m
    machine web stops in 15s needs nas
    machine tv stops in 15s needs nas
    reader nas
    cut at 0s battery 1h
    restore at 10m
    lose to tv at 61s until 90s
    lose to web at 61s until 91s
    """
  expected = """
    Outage 1: cut at 0:00:00, power back at 0:10:00
      Shutdown order:
        web  0:01:31 to 0:01:46  deadline 0:58:58  nothing depends on it, no fresh reading
      Restart order:
        web  0:10:01
      Unclean stops: none

    No unclean stops.

    """
  expect_clean_run(input, expected)
}

test "silence after good news is no reason to stop" {
  expect run_basement("cut at 0s battery 1000s\nrestore at 100s\nlose at 110s").stops() == []
}

test "a machine that has given up still waits for its dependents to confirm" with scenarios {
  input = """
    machine nas stops in 1m
    machine web stops in 15s needs nas
    machine pi stops in 20s needs nas
    reader pi
    cut at 0s battery 10m
    lose at 61s
    """
  expected = """
    Outage 1: cut at 0:00:00, battery empty at 0:10:00
      Shutdown order:
        web  0:01:27 to 0:01:42  deadline 0:08:58  nothing depends on it, no fresh reading
        pi   0:08:08 to 0:08:28  deadline 0:08:58  nothing depends on it
        nas  0:09:00 to 0:10:00  deadline 0:10:00  last safe moment
      Restart order: none
      Unclean stops: none

    No unclean stops.

    """
  expect_clean_run(input, expected)
}

// The web server's last reading reaches it 30 s before its shutdown is due, or 31 s.
test "giving up is given as the reason only if it brings the stop forward" {
  faults = "lose to web at 775s"
  expect run_basement("cut at 0s battery 997s\n{faults}").stops()[0] == (803, "web", :confirmed)
  outcome = run_basement("cut at 0s battery 998s\n{faults}")
  expect outcome.stops()[0] == (803, "web", :no_fresh_reading)
}

test "the timeline says when a machine gives up" with scenarios {
  lines = result_of("--timeline", basement_example).stdout
  expect lines.contains(
    "0:06:28  media   begins to stop: nothing depends on it, no fresh reading\n"
  )
}
