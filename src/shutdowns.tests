// Checks when a shutdown begins, the order that it goes in, and the deadlines that it keeps.
import random
import ./basements
import ./observer
import ./outcomes { outcome_of, run_basement }
import ./scenario
import ./simulation { Event }
import ./truth

// When it begins.

test "a short cut is ridden out" {
  outcome = run_basement("cut at 0s battery 1000s\nrestore at 100s")
  expect outcome.run.events == [
    Event { at: 0, what: :cut(1000) },
    Event { at: 0, what: :deadline_set(outcome.id("pi"), 988) },
    Event { at: 1, what: :deadline_set(outcome.id("switch"), 1000) },
    Event { at: 2, what: :deadline_set(outcome.id("nas"), 988) },
    Event { at: 3, what: :deadline_set(outcome.id("web"), 926) },
    Event { at: 100, what: :restored },
    Event { at: 101, what: :deadline_lifted(outcome.id("switch")) },
    Event { at: 102, what: :deadline_lifted(outcome.id("nas")) },
    Event { at: 102, what: :deadline_lifted(outcome.id("pi")) },
    Event { at: 103, what: :deadline_lifted(outcome.id("web")) },
  ]
}

test "a long cut stops everything in order, with the reader as late as it can be" {
  outcome = run_basement("cut at 0s battery 1000s\nrestore at 2000s")
  expect outcome.stops() == [
    (806, "web", :confirmed),
    (897, "nas", :confirmed),
    (938, "pi", :confirmed),
    (959, "switch", :confirmed),
  ]

  expect outcome.starts() == [(2000, "switch"), (2001, "nas"), (2001, "pi"), (2002, "web")]
}

test "a worse estimate brings the shutdown forward" {
  outcome = run_basement("cut at 0s battery 1000s\nestimate at 100s battery 300s")
  expect outcome.stops()[0] == (206, "web", :confirmed)
}

test "if power returns during a stop, that machine finishes and comes back, and the rest stay up" {
  outcome = run_basement("cut at 0s battery 1000s\nrestore at 850s")
  expect outcome.stops() == [(806, "web", :confirmed)]
  expect outcome.starts() == [(901, "web")]
}

// Confirmations.

test "with no margin and every confirmation lost, the deadlines alone keep each stop clean" {
  // The web server gives up early if its readings are lost too.
  (faults, web_begins) = each(("lose at 10s", 38), ("lose from web at 10s\nlose at 900s", 836))
  outcome = run_basement("margin 0s\ncut at 0s battery 1000s\n{faults}")
  expect outcome.stops().map(stop => (stop.0, stop.1))
    == [(web_begins, "web"), (928, "nas"), (968, "pi"), (990, "switch")]
  expect outcome.unclean() == []
}

test "a machine whose dependent never confirms counts on its last estimate" {
  outages = "cut at 0s battery 1000s\nestimate at 500s battery 100s"
  expect run_basement("{outages}\nlose from web\nlose from pi at 100s").unclean()
    == [(600, "switch", :power, :running), (600, "nas", :power, :running)]
}

// The NAS never answers the good news, so the pi stops by its deadline from the first cut.
test "a dependent that stops for an earlier outage hasn't confirmed a later one" {
  two_roots = """
    machine switch stops in 10s
    machine nas stops in 1m
    machine pi stops in 5s needs nas switch
    reader pi
    cut at 0s battery 10m
    restore at 1m
    cut at 2m battery 1h
    lose from nas
    """
  expect outcome_of(two_roots).stops() == [
    (503, "pi", :confirmed),
    (3660, "nas", :last_safe_moment),
    (3710, "switch", :last_safe_moment),
  ]
}

// Good news waits.

test "a machine keeps its deadline while a dependency may have missed the good news" {
  machines = "machine nas stops in 60s\nmachine pi stops in 20s needs nas\nreader pi"
  good_news = each("restore at 100s", "estimate at 100s battery 1h")
  unanswered = each("", "lose to pi until 2000s")
  faults = "lose from pi at 50s until 2000s\n{unanswered}"
  outcome = outcome_of("{machines}\ncut at 0s battery 1000s\n{good_news}\n{faults}")
  expect outcome.stops() == [(888, "pi", :confirmed), (940, "nas", :last_safe_moment)]
  expect outcome.unclean() == []
}

// The NAS's answer to the first good news crosses the bad news, and it never hears the second.
test "a machine keeps a deadline for bad news that came between two pieces of good news" {
  machines = "machine nas stops in 60s\nmachine pi stops in 20s needs nas\nreader pi"
  changes = each(
    "restore at 60s\ncut at 61s battery 639s\nrestore at 62s",
    "estimate at 60s battery 1h\nestimate at 61s battery 639s\nestimate at 62s battery 1h",
  )
  faults = "lose at 62s until 1000s"
  outcome = outcome_of("{machines}\ncut at 0s battery 600s\n{changes}\n{faults}")
  expect outcome.unclean() == []
  expect outcome.stops() == [(588, "pi", :confirmed), (640, "nas", :last_safe_moment)]
}

// The NAS hears only of the cut. The web server hears of its end first, and then of the cut.
test "a machine keeps a deadline for bad news that good news overtook" {
  flicker = """
    machine nas stops in 60s
    machine web stops in 20s needs nas
    machine pi stops in 5s needs web nas
    reader pi
    cut at 0s battery 600s
    restore at 1s
    lose from nas until 1000s
    lose to nas at 1s until 1000s
    delay 10s from pi to web until 1s
    """
  expect outcome_of(flicker).unclean() == []
}

// Generated basements.

// Deadlines alone keep these stops clean, so only their times show whether durations were heeded.
test "with no faults, a shutdown begins just in time for every machine to keep its margin" (
  seed: u32,
) {
  var dice = random.new(seed)
  machines = basements.machines(edit dice).text()
  setup = scenario.parse("{machines}cut at 0s battery 300s")
  margin = setup.machines[0].margin
  chains = setup.machines.map(machine => machine.stop_time + truth.time_after(setup, machine.id))
  var leads = List<Int>()
  for event in simulation.run(setup).events {
    :began_stopping(id, _, _) = event.what else continue
    lead = 300 - event.at - margin
    expect lead >= chains[id]
    leads.push(lead)
  }

  expect leads.size == chains.size and leads.max() == chains.max()
}

// The harm that the rules are there to prevent. No chain here takes over 200 s, margin included,
// the news reaches everyone in 10 s, and the estimate never gets worse.
test "once all have heard in time, no loss or delay makes a stop unclean" (batch: u16) {
  for seed in basements.seeds(batch, 10) {
    var dice = random.new(seed)
    var outage = "cut at 0s battery {210 + dice.below(50)}s\n", now = 0
    if dice.below(2) == 0 {
      now = 1 + dice.below(200)
      outage.add("estimate at {now}s battery {260 - now + dice.below(100)}s\n")
    }

    outage.add("restore at {now + 1 + dice.below(300)}s\n")
    var basement = basements.machines(edit dice)
    basement.add_faults(edit dice, 10)
    expect simulation.run(scenario.parse(basement.text() + outage)).harmed() == []
  }
}

// The harm of riding on blind. The estimate rises just as some machine is stopping, and may fall
// at any time after that. Each estimate leaves 300 s, which is enough to notice and to stop.
test "with no faults, no stop is unclean while each estimate leaves time for a shutdown" (
  batch: u16,
) {
  for seed in basements.seeds(batch, 10) {
    var dice = random.new(seed)
    first_cut = "{basements.machines(edit dice).text()}cut at 0s battery 300s\n"
    stops = simulation.run(scenario.parse(first_cut)).events
      .filter(event => { event.what is :began_stopping(_, _, _) })

    stop = dice.choice(stops) else panic("every machine stops")
    rise = stop.at - 3 + dice.below(4)
    fall = rise + 1 + dice.below(1000)
    text = "{first_cut}estimate at {rise}s battery 1h\nestimate at {fall}s battery 300s"
    expect simulation.run(scenario.parse(text)).harmed() == []
    observer.check_rules(scenario.parse("{text}\nrestore at 1h"))
  }
}
