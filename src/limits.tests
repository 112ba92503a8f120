// Pins the limits that README.md gives: what can still go wrong, and how it's reported.
import server/scenarios
import ./main { expect_clean_run, expect_unclean_run }

test "a switch can stop under the NAS on a short battery" with scenarios {
  input = """
    machine switch stops in 10s
    machine nas stops in 1m needs switch
    reader nas
    cut at 0s battery 65s
    """
  expected = """
    Outage 1: cut at 0:00:00, battery empty at 0:01:05
      Shutdown order:
        nas     0:00:00 to 0:01:00  deadline 0:00:53  nothing depends on it
        switch  0:00:55 to 0:01:05  deadline 0:01:05  last safe moment
      Restart order: none
      Unclean stops:
        nas  0:00:55  lost switch while still stopping

    Stopped uncleanly: nas

    """
  expect_unclean_run(input, expected)
}

test "small delays can add up to keep a machine off for good" with scenarios {
  input = """
    machine switch stops in 10s
    machine nas stops in 1m needs switch
    machine pi stops in 20s needs switch
    reader pi
    battery 10m recharges in 1h
    cut at 0s
    restore at 20m
    delay 15s
    """
  expected = """
    Outage 1: cut at 0:00:00, charge 0:10:00, battery empty at 0:10:00, power back at 0:20:00
      Shutdown order:
        nas     0:08:18 to 0:09:18  deadline 0:09:48  nothing depends on it
        pi      0:08:58 to 0:09:18  deadline 0:09:48  nothing depends on it
        switch  0:09:34 to 0:09:44  deadline 0:10:00  dependents confirmed
      Restart order:
        switch  0:24:16  charge 0:00:42
        pi      0:26:15  charge 0:01:02
      Unclean stops: none

    Still waiting to restart: nas
    No unclean stops.

    """
  expect_clean_run(input, expected)
}

test "a reader that sees mains power can still shut down" with scenarios {
  input = """
    machine switch stops in 10s
    machine nas stops in 1m needs switch
    reader nas
    cut at 0s battery 10m
    restore at 2s
    lose from switch at 2s until 1h
    """
  expected = """
    Outage 1: cut at 0:00:00, power back at 0:00:02
      Shutdown order:
        nas  0:08:18 to 0:09:18  deadline 0:09:48  nothing depends on it
      Restart order:
        nas  1:00:01
      Unclean stops: none

    No unclean stops.

    """
  expect_clean_run(input, expected)
}
