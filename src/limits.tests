// Pins the limits that README.md gives: what can still go wrong, and how it's reported.
import server/scenarios
import ./main { expect_clean_run, expect_unclean_run }
import ./node { Outage }
import ./outcomes { outcome_of }
import ./simulation { Event }

test "a switch can stop under the NAS on a short battery" with scenarios {
  input = """
    machine switch stops in 10s
    machine nas stops in 1m needs switch
    reader nas
    cut at 0s battery 65s
    """
  expected = """
    Outage 1: cut at 0:00:00, battery empty at 0:01:05
      Shutdown order:
        nas     0:00:00 to 0:01:00  deadline 0:00:53  nothing depends on it
        switch  0:00:55 to 0:01:05  deadline 0:01:05  last safe moment
      Restart order: none
      Unclean stops:
        nas  0:00:55  lost switch while still stopping

    Stopped uncleanly: nas

    """
  expect_unclean_run(input, expected)
}

test "small delays can add up to keep a machine off for good" with scenarios {
  input = """
    machine switch stops in 10s
    machine nas stops in 1m needs switch
    machine pi stops in 20s needs switch
    reader pi
    battery 10m recharges in 1h
    cut at 0s
    restore at 20m
    delay 15s
    """
  expected = """
    Outage 1: cut at 0:00:00, charge 0:10:00, battery empty at 0:10:00, power back at 0:20:00
      Shutdown order:
        nas     0:08:18 to 0:09:18  deadline 0:09:48  nothing depends on it
        pi      0:08:58 to 0:09:18  deadline 0:09:48  nothing depends on it
        switch  0:09:34 to 0:09:44  deadline 0:10:00  dependents confirmed
      Restart order:
        switch  0:24:16  charge 0:00:42
        pi      0:26:15  charge 0:01:02
      Unclean stops: none

    Still waiting to restart: nas
    No unclean stops.

    """
  expect_clean_run(input, expected)
}

test "a reader that sees mains power can still shut down" with scenarios {
  input = """
    machine switch stops in 10s
    machine nas stops in 1m needs switch
    reader nas
    cut at 0s battery 10m
    restore at 2s
    lose from switch at 2s until 1h
    """
  expected = """
    Outage 1: cut at 0:00:00, power back at 0:00:02
      Shutdown order:
        nas  0:08:18 to 0:09:18  deadline 0:09:48  nothing depends on it
      Restart order:
        nas  1:00:01
      Unclean stops: none

    No unclean stops.

    """
  expect_clean_run(input, expected)
}

// Nothing is lost, but no path is left for the news.
test "a machine is reported if its only relay goes off just as a second cut begins" {
  chain = """
    machine switch stops in 0s
    machine nas stops in 20s needs switch
    machine pi stops in 0s needs nas
    reader pi
    cut at 0s battery 100s
    restore at 55s
    cut at 67s battery 100s
    """
  expect outcome_of(chain).unclean() == [(167, "switch", :power, :unaware)]
}

// The TV starts after the last reading, so rule 3 has it ignore that.
test "a machine is reported if it starts just as a second cut begins and the reader goes off" {
  star = """
    machine switch stops in 10s
    machine nas stops in 60s needs switch
    machine tv stops in 1s needs switch
    machine pi stops in 20s needs switch
    reader pi
    cut at 0s battery 200s
    restore at 155s
    cut at 156s battery 600s
    """
  outcome = outcome_of(star)
  second_cut = Outage { began: 156, dark: 756 }
  expect outcome.starts() == [(157, "tv")]
  expect outcome.run.events.has(Event {
    at: 158,
    what: :ignored(outcome.id("tv"), outcome.id("switch"), second_cut),
  })

  expect outcome.unclean()
    == [(746, "tv", :dependency("switch"), :unaware), (756, "tv", :power, :unaware)]
}

test "a machine is reported if the reading that it has to wait for comes too late" {
  chain = """
    machine switch stops in 0s
    machine nas stops in 10s needs switch
    machine web stops in 10s needs nas
    reader switch
    cut at 0s battery 60s
    restore at 120s
    """
  expect outcome_of("{chain}\ncut at 122s battery 27s").unclean() == []
  expect outcome_of("{chain}\ncut at 121s battery 27s").unclean()
    == [(136, "web", :dependency("nas"), :stopping)]
}

// The NAS never hears that the flicker is over, and its word is from before the start.
test "a machine is reported if it starts in a flicker, and ignores its dependency's deadline" {
  flicker = """
    machine switch stops in 10s
    machine nas stops in 1m needs switch
    machine web stops in 15s needs nas
    reader switch
    cut at 0s battery 10m
    restore at 20m
    cut at 20m1s battery 5m
    restore at 20m3s
    lose from switch at 20m3s until 25m
    """
  expect outcome_of(flicker).unclean() == [(1429, "web", :dependency("nas"), :running)]
  expect outcome_of(flicker.replace("20m1s", "20m2s")).unclean() == []
}

test "a machine is reported if slow word that was passed on starts it during the next shutdown" {
  chain = """
    machine switch stops in 1m
    machine nas stops in 10s needs switch
    machine web stops in 10s needs nas
    reader switch
    cut at 0s battery 1h
    restore at 20s
    cut at 4m battery 10m
    lose to web at 10s until 45s
    delay 12m30s from switch to nas at 45s
    """
  outcome = outcome_of(chain)
  expect outcome.starts() == [(802, "web")]
  expect outcome.unclean().has((802, "web", :dependency("switch"), :unaware))
}
