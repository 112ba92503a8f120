// Checks the simulator's own job: which seconds it plays, and when a run ends.
import ./basements
import ./outcomes { outcome_of, run_basement }

test "nothing happens without an outage" { expect run_basement("").run.events == [] }

test "a year between outages takes no time" {
  outcome = run_basement("cut at 0s battery 5m\nrestore at 1h\ncut at 10000h battery 5m")
  expect outcome.stops().size == 8
}

test "skipping the quiet seconds changes nothing" (seed: u32) {
  plain = basements.any_scenario(seed)
  setup = each(plain, plain.with_start_times(seed), plain.stormy(seed)).parse()
  events = run(setup, records_messages: true).events
  var world = World(setup, true)
  for (from, to) in [(long_ago, long_ago), (0, events.last()?.at else 0)] {
    for now in from..to + 100 {
      for edit wake in world.wakes { wake = now }
      world.tick(setup, now)
    }
  }

  expect world.events == events
}

test "a run waits for the longest start" {
  outcome = outcome_of(
    "machine nas stops in 1s starts in 100h\nreader nas\ncut at 0s battery 1m\nrestore at 1h"
  )
  expect outcome.starts() == [(101 * 3600, "nas")]
}

test "a run ends even if a machine can never hear that it may start" {
  outcome = run_basement("cut at 0s battery 1000s\nrestore at 2000s\nlose to web at 1000s")
  expect outcome.still_waiting() == ["web"]
}
