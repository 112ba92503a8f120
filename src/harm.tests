// Checks which stops one outage lists as unclean. src/lasting_harm.tests has the later outages.
import ./outcomes { outcome_of, run_basement }

test "a battery that's too short costs the top of the chain" {
  expect run_basement("cut at 0s battery 100s").unclean()
    == [(28, "web", :dependency("nas"), :stopping)]
}

test "a machine that never hears loses its dependency, and then its power" {
  expect run_basement("cut at 0s battery 1000s\nlose to web").unclean()
    == [(928, "web", :dependency("nas"), :unaware), (1000, "web", :power, :unaware)]
}

test "a machine is listed when it loses a dependency's dependency" {
  outcome = run_basement("cut at 0s battery 1000s\nlose to nas\nrestore at 995s")
  expect outcome.unclean() == [
    (990, "nas", :dependency("switch"), :unaware),
    (990, "web", :dependency("switch"), :unaware),
  ]
}

test "a battery that dies at once takes everything with it" {
  expect run_basement("cut at 0s battery 1000s\nestimate at 50s battery 0s").unclean() == [
    (50, "switch", :power, :running),
    (50, "nas", :power, :running),
    (50, "web", :power, :running),
    (50, "pi", :power, :stopping),
  ]
}

test "nobody learns of an estimate that falls after the reader is off" {
  outcome = run_basement("cut at 0s battery 1000s\nestimate at 960s battery 5s")
  expect outcome.unclean() == [(965, "switch", :power, :stopping)]
}

test "a machine with no link to the reader never hears" {
  outcome = run_basement("machine tv stops in 1s\ncut at 0s battery 1000s")
  expect outcome.unclean() == [(1000, "tv", :power, :unaware)]
}

test "a machine that stops in no time comes before a dependency that begins in the same second" {
  machines = "machine nas stops in 9s\nmachine web stops in 0s needs nas\nreader nas"
  outcome = outcome_of("{machines}\ncut at 0s battery 10s")
  expect outcome.unclean() == []
  expect outcome.stops() == [(1, "web", :confirmed), (1, "nas", :last_safe_moment)]
}
