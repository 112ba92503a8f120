import ./basements
import ./outcomes { NamedLoss, outcome_of, run_basement }

test "nothing happens without an outage" { expect run_basement("").run.events == [] }

test "a run ends even if a machine can never hear that it may start" {
  outcome = run_basement("cut at 0s battery 1000s\nrestore at 2000s\nlose to web at 1000s")
  expect outcome.still_waiting() == ["web"]
}

test "a year between outages takes no time" {
  outcome = run_basement("cut at 0s battery 5m\nrestore at 1h\ncut at 10000h battery 5m")
  expect outcome.stops().size == 8
}

test "a battery that's too short costs the top of the chain, and spares the storage" {
  expect run_basement("cut at 0s battery 100s").unclean()
    == [(28, "web", :dependency("nas"), :stopping)]
}

test "a machine that never hears loses its dependency, and then its power" {
  expect run_basement("cut at 0s battery 1000s\nlose to web").unclean()
    == [(928, "web", :dependency("nas"), :unaware), (1000, "web", :power, :unaware)]
}

test "a machine is listed when it loses a dependency's dependency" {
  outcome = run_basement("cut at 0s battery 1000s\nlose to nas\nrestore at 995s")
  expect outcome.unclean() == [
    (990, "nas", :dependency("switch"), :unaware),
    (990, "web", :dependency("switch"), :unaware),
  ]
}

test "a battery that dies at once takes everything with it" {
  expect run_basement("cut at 0s battery 1000s\nestimate at 50s battery 0s").unclean() == [
    (50, "switch", :power, :running),
    (50, "nas", :power, :running),
    (50, "web", :power, :running),
    (50, "pi", :power, :stopping),
  ]
}

test "nobody learns of an estimate that falls after the reader is off" {
  outcome = run_basement("cut at 0s battery 1000s\nestimate at 960s battery 5s")
  expect outcome.unclean() == [(965, "switch", :power, :stopping)]
}

test "a machine with no link to the reader never hears" {
  outcome = run_basement("machine tv stops in 1s\ncut at 0s battery 1000s")
  expect outcome.unclean() == [(1000, "tv", :power, :unaware)]
}

test "skipping the quiet seconds changes nothing" (seed: u32) {
  plain = basements.any_scenario(seed)
  setup = scenario.parse(
    each(plain, basements.with_start_times(seed, plain), basements.stormy(seed, plain))
  )
  events = run(setup, records_messages: true).events
  var world = World(setup, true)
  for (from, to) in [(long_ago, long_ago), (0, events.last()?.at else 0)] {
    for now in from..to + 100 {
      for edit wake in world.wakes { wake = now }
      world.tick(setup, now)
    }
  }

  expect world.events == events
}

// README.md has this among its limits. Nothing is lost, but no path is left for the news.
test "a machine is reported if its only relay goes off just as a second cut begins" {
  chain = """
    machine switch stops in 0s
    machine nas stops in 20s needs switch
    machine pi stops in 0s needs nas
    reader pi
    cut at 0s battery 100s
    restore at 55s
    cut at 67s battery 100s
    """
  expect outcome_of(chain).unclean() == [(167, "switch", :power, :unaware)]
}

// README.md has this too. The TV starts after the last reading, so rule 3 has it ignore that.
test "a machine is reported if it starts just as a second cut begins and the reader goes off" {
  star = """
    machine switch stops in 10s
    machine nas stops in 60s needs switch
    machine tv stops in 1s needs switch
    machine pi stops in 20s needs switch
    reader pi
    cut at 0s battery 200s
    restore at 155s
    cut at 156s battery 600s
    """
  outcome = outcome_of(star)
  second_cut = Outage { began: 156, dark: 756 }
  expect outcome.starts() == [(157, "tv")]
  expect outcome.run.events.has(Event {
    at: 158,
    what: :ignored(outcome.id("tv"), outcome.id("switch"), second_cut),
  })

  expect outcome.unclean()
    == [(746, "tv", :dependency("switch"), :unaware), (756, "tv", :power, :unaware)]
}

test "a machine that stops in no time comes before a dependency that begins in the same second" {
  machines = "machine nas stops in 9s\nmachine web stops in 0s needs nas\nreader nas"
  outcome = outcome_of("{machines}\ncut at 0s battery 10s")
  expect outcome.unclean() == []
  expect outcome.stops() == [(1, "web", :confirmed), (1, "nas", :last_safe_moment)]
}

// README.md has this among its limits as well.
test "a machine is reported if the reading that it has to wait for comes too late" {
  chain = """
    machine switch stops in 0s
    machine nas stops in 10s needs switch
    machine web stops in 10s needs nas
    reader switch
    cut at 0s battery 60s
    restore at 120s
    """
  expect outcome_of("{chain}\ncut at 122s battery 27s").unclean() == []
  expect outcome_of("{chain}\ncut at 121s battery 27s").unclean()
    == [(136, "web", :dependency("nas"), :stopping)]
}

// So is this. The NAS never hears that the flicker is over, and its word is from before the start.
test "a machine is reported if it starts in a flicker, and ignores its dependency's deadline" {
  flicker = """
    machine switch stops in 10s
    machine nas stops in 1m needs switch
    machine web stops in 15s needs nas
    reader switch
    cut at 0s battery 10m
    restore at 20m
    cut at 20m1s battery 5m
    restore at 20m3s
    lose from switch at 20m3s until 25m
    """
  expect outcome_of(flicker).unclean() == [(1429, "web", :dependency("nas"), :running)]
  expect outcome_of(flicker.replace("20m1s", "20m2s")).unclean() == []
}

// README.md has this among its limits.
test "a machine is reported if slow word that was passed on starts it during the next shutdown" {
  chain = """
    machine switch stops in 1m
    machine nas stops in 10s needs switch
    machine web stops in 10s needs nas
    reader switch
    cut at 0s battery 1h
    restore at 20s
    cut at 4m battery 10m
    lose to web at 10s until 45s
    delay 12m30s from switch to nas at 45s
    """
  outcome = outcome_of(chain)
  expect outcome.starts() == [(802, "web")]
  expect outcome.unclean().has((802, "web", :dependency("switch"), :unaware))
}

test "a run waits for the longest start" {
  outcome = outcome_of(
    "machine nas stops in 1s starts in 100h\nreader nas\ncut at 0s battery 1m\nrestore at 1h"
  )
  expect outcome.starts() == [(101 * 3600, "nas")]
}

// The web server misses the first outage, and runs on while the NAS takes from 591 to 891 to start.
fn run_stranded(web_stop: Str, lines: Str) -> List<(Int, Text, NamedLoss, Activity)> {
  first_outage = """
    machine switch stops in 10s
    machine nas stops in 1m starts in 5m needs switch
    machine web stops in {web_stop} needs db nas
    machine db stops in 20s needs switch
    reader switch
    cut at 0s battery 10m
    restore at 9m
    lose to web until 10m
    """
  harms = outcome_of("{first_outage}\n{lines}").unclean()
  expect harms[0] == (528, "web", :dependency("nas"), :unaware)
  harms[1..].filter(harm => harm.1 == "web")
}

test "a stranded machine's stop is listed under the next outage, even if it takes no time" {
  expect run_stranded(each("0s", "15s"), "cut at 700s battery 100s\nrestore at 710s")
    == [(702, "web", :still_missing("nas"), :stopping)]
}

test "a machine that has all that it needs again isn't listed for its next stop" {
  expect run_stranded(each("0s", "15s"), "cut at 700s battery 1h") == []
}

// The web server first hears of the second cut at 768, which is the database's last safe moment.
test "a dependency that stops in the same second is named, unless the machine is off by then" {
  lines = """
    cut at 700s battery 100s
    restore at 789s
    delay 66s to web at 700s until 790s
    """
  expect run_stranded("15s", lines) == [(768, "web", :dependency("db"), :stopping)]
  expect run_stranded("0s", lines) == [(768, "web", :still_missing("nas"), :stopping)]
}

test "a stranded machine is listed for what it needs through others, and for lost power" {
  lines = "cut at 700s battery 5s\nlose to web at 700s"
  expect run_stranded("15s", lines)
    == [(700, "web", :dependency("switch"), :unaware), (705, "web", :power, :unaware)]
}
