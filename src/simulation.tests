import ./basements
import ./outcomes { outcome_of, run_basement }

test "nothing happens without an outage" { expect run_basement("").run.events == [] }

test "a run ends even if a machine can never hear that it may start" {
  outcome = run_basement("cut at 0s battery 1000s\nrestore at 2000s\nlose to web at 1000s")
  expect outcome.still_waiting() == ["web"]
}

test "a year between outages takes no time" {
  outcome = run_basement("cut at 0s battery 5m\nrestore at 1h\ncut at 10000h battery 5m")
  expect outcome.stops().size == 8
}

test "skipping the quiet seconds changes nothing" (seed: u32) {
  plain = basements.any_scenario(seed)
  setup = scenario.parse(
    each(plain, basements.with_start_times(seed, plain), basements.stormy(seed, plain))
  )
  events = run(setup, records_messages: true).events
  var world = World(setup, true)
  for (from, to) in [(long_ago, long_ago), (0, events.last()?.at else 0)] {
    for now in from..to + 100 {
      for edit wake in world.wakes { wake = now }
      world.tick(setup, now)
    }
  }

  expect world.events == events
}

// README.md has this among its limits. Nothing is lost, but no path is left for the news.
test "a machine is reported if its only relay goes off just as a second cut begins" {
  chain = """
    machine switch stops in 0s
    machine nas stops in 20s needs switch
    machine pi stops in 0s needs nas
    reader pi
    cut at 0s battery 100s
    restore at 55s
    cut at 67s battery 100s
    """
  expect outcome_of(chain).unclean() == [(167, "switch", :power, :unaware)]
}

// README.md has this too. The TV starts after the last reading, so rule 3 has it ignore that.
test "a machine is reported if it starts just as a second cut begins and the reader goes off" {
  star = """
    machine switch stops in 10s
    machine nas stops in 60s needs switch
    machine tv stops in 1s needs switch
    machine pi stops in 20s needs switch
    reader pi
    cut at 0s battery 200s
    restore at 155s
    cut at 156s battery 600s
    """
  outcome = outcome_of(star)
  second_cut = Outage { began: 156, dark: 756 }
  expect outcome.starts() == [(157, "tv")]
  expect outcome.run.events.has(Event {
    at: 158,
    what: :ignored(outcome.id("tv"), outcome.id("switch"), second_cut),
  })

  expect outcome.unclean()
    == [(746, "tv", :dependency("switch"), :unaware), (756, "tv", :power, :unaware)]
}

// README.md has this among its limits as well.
test "a machine is reported if the reading that it has to wait for comes too late" {
  chain = """
    machine switch stops in 0s
    machine nas stops in 10s needs switch
    machine web stops in 10s needs nas
    reader switch
    cut at 0s battery 60s
    restore at 120s
    """
  expect outcome_of("{chain}\ncut at 122s battery 27s").unclean() == []
  expect outcome_of("{chain}\ncut at 121s battery 27s").unclean()
    == [(136, "web", :dependency("nas"), :stopping)]
}

// So is this. The NAS never hears that the flicker is over, and its word is from before the start.
test "a machine is reported if it starts in a flicker, and ignores its dependency's deadline" {
  flicker = """
    machine switch stops in 10s
    machine nas stops in 1m needs switch
    machine web stops in 15s needs nas
    reader switch
    cut at 0s battery 10m
    restore at 20m
    cut at 20m1s battery 5m
    restore at 20m3s
    lose from switch at 20m3s until 25m
    """
  expect outcome_of(flicker).unclean() == [(1429, "web", :dependency("nas"), :running)]
  expect outcome_of(flicker.replace("20m1s", "20m2s")).unclean() == []
}

// README.md has this among its limits.
test "a machine is reported if slow word that was passed on starts it during the next shutdown" {
  chain = """
    machine switch stops in 1m
    machine nas stops in 10s needs switch
    machine web stops in 10s needs nas
    reader switch
    cut at 0s battery 1h
    restore at 20s
    cut at 4m battery 10m
    lose to web at 10s until 45s
    delay 12m30s from switch to nas at 45s
    """
  outcome = outcome_of(chain)
  expect outcome.starts() == [(802, "web")]
  expect outcome.unclean().has((802, "web", :dependency("switch"), :unaware))
}

test "a run waits for the longest start" {
  outcome = outcome_of(
    "machine nas stops in 1s starts in 100h\nreader nas\ncut at 0s battery 1m\nrestore at 1h"
  )
  expect outcome.starts() == [(101 * 3600, "nas")]
}
