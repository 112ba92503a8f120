// Checks that a machine restarts only on timely word that all it needs is running, and that every
// machine comes back once the power stays on, whatever was lost before.
import random
import server/scenarios
import ./basements
import ./main { expect_clean_run, expect_unclean_run }
import ./observer
import ./outcomes { outcome_of, run_basement }
import ./report
import ./scenario
import ./simulation { Event }

// What a restart waits for.

// The NAS missed the whole outage, so it's still running when the switch stops under it.
test "a machine doesn't restart while a dependency's dependency is down" {
  chain = """
    machine switch stops in 60s
    machine nas stops in 10s needs switch
    machine web stops in 5s needs nas
    machine pi stops in 1s needs web switch
    reader pi
    cut at 0s battery 200s
    restore at 150s
    lose to nas until 155s
    """
  lost_restart = each("", "lose from switch at 190s until 300s")
  outcome = outcome_of("{chain}\n{lost_restart}", records_messages: true)
  expect outcome.harmed() == ["nas"]
  expect outcome.starts().map(start => start.1) == ["switch", "web", "pi"]
  timeline = report.timeline(outcome.setup, outcome.run)
  expect timeline.contains("-> web: running without something that it needs")
}

test "timely word from one dependency keeps while a machine waits for another" {
  two_roots = """
    machine switch stops in 10s
    machine nas stops in 10s
    machine web stops in 5s needs switch nas
    reader web
    cut at 0s battery 100s
    restore at 200s
    lose from nas at 200s until 300s
    lose from switch at 210s
    """
  expect outcome_of(two_roots).starts().last() == (302, "web")
}

// Slow word.

test "a machine doesn't start on word that arrives during the next shutdown" with scenarios {
  input = """
    machine switch stops in 1m
    machine nas stops in 10s needs switch
    reader switch
    cut at 0s battery 5m
    restore at 10m
    cut at 11m battery 10m
    delay 10m30s to nas at 10m
    """
  expected = """
    Outage 1: cut at 0:00:00, battery empty at 0:05:00, power back at 0:10:00
      Shutdown order:
        nas     0:03:18 to 0:03:28  deadline 0:03:58  nothing depends on it
        switch  0:03:29 to 0:04:29  deadline 0:05:00  dependents confirmed
      Restart order:
        switch  0:10:00
      Unclean stops: none

    Outage 2: cut at 0:11:00, battery empty at 0:21:00
      Shutdown order:
        switch  0:20:00 to 0:21:00  deadline 0:21:00  last safe moment
      Restart order: none
      Unclean stops: none

    No unclean stops.

    """
  expect_clean_run(input, expected)
}

test "word that took 30 s starts a machine, and after slower word it keeps asking" with scenarios {
  input = """
    machine switch stops in 10s
    machine nas stops in 20s needs switch
    machine web stops in 15s needs switch
    machine tv stops in 5s needs switch
    reader switch
    cut at 0s battery 5m
    restore at 10m
    delay 29s to tv at 10m
    delay 30s to nas at 10m
    delay 34s to web at 10m until 11m
    """
  expected = """
    Outage 1: cut at 0:00:00, battery empty at 0:05:00, power back at 0:10:00
      Shutdown order:
        nas     0:03:58 to 0:04:18  deadline 0:04:48  nothing depends on it
        web     0:03:58 to 0:04:13  deadline 0:04:48  nothing depends on it
        tv      0:03:58 to 0:04:03  deadline 0:04:48  nothing depends on it
        switch  0:04:19 to 0:04:29  deadline 0:05:00  dependents confirmed
      Restart order:
        switch  0:10:00
        tv      0:10:30
        web     0:11:02
      Unclean stops: none

    Still waiting to restart: nas
    No unclean stops.

    """
  expect_clean_run(input, expected)
}

test "a machine that has only slow answers asks every 5 s, and starts on the first timely one" {
  outage = "cut at 0s battery 1000s\nrestore at 2000s\ndelay 30s to web at 2000s until 2100s"
  outcome = run_basement(outage, records_messages: true)
  asks = outcome.run.events.filter(event => {
    event.what is :sent(message, _) and message.from == outcome.id("web") and message.wants_answer
  })

  times = asks.map(event => event.at).filter(at => at >= 2000)
  expect times[0] == 2000 and times.last() == 2102
  for index in 1..times.size { expect times[index] - times[index - 1] <= 5 }

  // The slow answers that are still on their way change nothing.
  expect outcome.starts().last() == (2104, "web")
}

test "a slow message still brings readings, confirmations and good news" {
  outages = "cut at 0s battery 1000s\nrestore at 100s\ncut at 1000s battery 1000s"
  outcome = run_basement("{outages}\ndelay 30s from web\ndelay 30s from pi at 1000s until 1500s")
  expect outcome.stops()[..2] == [(1806, "web", :confirmed), (1927, "nas", :confirmed)]

  slow_news = run_basement("cut at 0s battery 1000s\nrestore at 5s\ndelay 30s to web")
  expect slow_news.run.events.filter(event => event.at > 10) == [
    Event { at: 33, what: :deadline_set(slow_news.id("web"), 926) },
    Event { at: 38, what: :deadline_lifted(slow_news.id("web")) },
  ]
}

// Only the web server restarts. The switch's word is slow to reach the NAS, but the NAS's isn't.
test "the 30 s apply to each message, and not to word that a running machine passes on" {
  outage = "cut at 0s battery 1000s\nrestore at 850s\ndelay 60s from switch to nas at 890s"
  expect run_basement(outage).starts() == [(961, "web")]
}

// Coming back.

// The database and the app miss the outage and run on. Slow word holds up the NAS beneath them.
test "word of a late start gets past machines that kept running" {
  chain = """
    machine switch stops in 1s
    machine nas stops in 10s needs switch
    machine db stops in 5s needs nas
    machine app stops in 5s needs db
    machine pi stops in 5s needs app switch
    reader pi
    cut at 0s battery 200s
    restore at 195s
    lose to db until 200s
    lose to app until 200s
    delay 30s from switch to nas at 195s until 300s
    """
  lost_start = each("", "lose from nas to db at 290s until 320s")
  outcome = outcome_of("{chain}\n{lost_start}")
  expect outcome.still_waiting() == []
  expect outcome.starts().map(start => start.1) == ["nas", "pi"]
}

test "a lost message to a starting machine holds up no restart above it" with scenarios {
  input = """
    machine nas stops in 1m
    machine db stops in 10s starts in 5m needs nas
    machine web stops in 5s needs db
    reader nas
    cut at 0s battery 10m
    restore at 20m
    cut at 21m battery 2m
    restore at 23m
    lose from nas to db at 23m1s until 23m2s
    """
  expected = """
    Outage 1: cut at 0:00:00, battery empty at 0:10:00, power back at 0:20:00
      Shutdown order:
        web  0:08:11 to 0:08:16  deadline 0:08:46  nothing depends on it
        db   0:08:17 to 0:08:27  deadline 0:08:58  dependents confirmed
        nas  0:08:28 to 0:09:28  deadline 0:10:00  dependents confirmed
      Restart order:
        nas  0:20:00
        db   0:20:01 to 0:25:01
      Unclean stops: none

    Outage 2: cut at 0:21:00, power back at 0:23:00
      Shutdown order:
        nas  0:22:00 to 0:23:00  deadline 0:23:00  last safe moment
      Restart order:
        nas  0:23:01
        web  0:25:02
      Unclean stops:
        db  0:22:00  lost nas while still starting

    Stopped uncleanly: db

    """
  expect_unclean_run(input, expected)
}

test "a lost message to a machine that ran through the outage holds up no restart" with scenarios {
  input = """
    machine nas stops in 1m
    machine db stops in 10s needs nas
    machine app stops in 5s starts in 5m needs nas
    machine web stops in 5s needs db app
    reader nas
    cut at 0s battery 10m
    restore at 10m
    lose to db until 10m
    lose from nas to db at 10m1s until 10m2s
    """
  expected = """
    Outage 1: cut at 0:00:00, power back at 0:10:00
      Shutdown order:
        web  0:08:11 to 0:08:16  deadline 0:08:46  nothing depends on it
        app  0:08:17 to 0:08:22  deadline 0:08:58  dependents confirmed
        nas  0:09:00 to 0:10:00  deadline 0:10:00  last safe moment
      Restart order:
        nas  0:10:01
        app  0:10:02 to 0:15:02
        web  0:15:03
      Unclean stops:
        db  0:09:00  lost nas while running, with no word of the outage

    Stopped uncleanly: db

    """
  expect_unclean_run(input, expected)
}

// Generated basements.

// Breaks one link for this long, at each message that's sent from the power's last return on.
fn check_each_loss(text: Str, seconds: Int) {
  setup = scenario.parse(text)
  restored = setup.power.last()?.at else panic("the power returns")
  for event in simulation.run(setup, records_messages: true).events {
    :sent(message, _) = event.what else continue
    if event.at < restored { continue }
    link = "from {setup.names[message.from]} to {setup.names[message.to]}"
    lossy = "{text}lose {link} at {event.at}s until {event.at + seconds}s"
    expect simulation.run(scenario.parse(lossy)).still_waiting == []
  }
}

// These two take half of a batch each, so that they try different scenarios.
test "no one lost message keeps a machine down" (batch: u16) {
  for seed in basements.seeds(batch, 10).first_items(5) {
    check_each_loss(basements.aimed_scenario(seed).text(), 1)
  }
}

test "no link that's broken for a minute keeps a machine down" (batch: u16) {
  for seed in basements.seeds(batch, 10).last_items(5) {
    check_each_loss(basements.aimed_scenario(seed).text(), 60)
  }
}

test "runs whose power changes just as a machine starts or stops keep the rules" (batch: u16) {
  for seed in basements.seeds(batch, 10) {
    observer.check_rules(basements.aimed_scenario(seed).parse())
  }
}

// With 10 s of patience in place of an hour, a chain of 40 stands for one of thousands.
test "a run whose faults all end isn't cut short, however far word has to go" (seed: u32) {
  var dice = random.new(seed), chain = "machine m0 stops in 0s\n"
  top = dice.below(40)
  for id in 1..=top {
    chain.add("machine m{id} stops in {dice.below(2)}s needs m{id - 1}\n")
  }

  chain.add("machine web stops in 9s rides out 0s needs m{top}\nreader m{dice.below(top + 1)}\n")
  outage = "cut at 0s battery 200s\nrestore at {1 + dice.below(2) * dice.below(250)}s\n"
  loss = "lose from {if dice.below(2) == 0 { "web" } else { "m{top}" }} at 5s until 300s"
  for text in [chain + outage + loss, basements.aimed_scenario(seed).text()] {
    setup = scenario.parse(text)
    expect simulation.run(setup, patience: 10).events == simulation.run(setup).events
  }
}

// The harm of old word. The battery runs out in both outages, and the messages of the restart
// between them are held up until the second is well under way, or over.
fn check_late_restart(seed: Int) {
  var dice = random.new(seed)
  basement = basements.machines(edit dice)
  receiver = basement.any_machine(edit dice).name
  outages = "cut at 0s battery 210s\nrestore at 300s\ncut at 320s battery 250s\nrestore at 600s"
  delay = 50 + dice.below(300)
  timely = 320 + dice.below(400)
  text = "{basement.text()}{outages}\ndelay {delay}s to {receiver} at 300s until {timely}s"
  setup = scenario.parse(text)
  var warned = Map<Int, Int>()  // when each machine first heard of the second cut
  for event in simulation.run(setup).events.filter(event => 320 <= event.at < 600) {
    if event.what is :deadline_set(id, _) { _ = warned.get_or_insert(id, event.at) }

    // Only timely word can excuse a start, from dependencies that the news hadn't reached.
    if event.what is :started(id) and event.at > 350 {
      expect event.at > timely
      expect not setup.machines[id].needs.any(
        need => warned.get(need) is some(at) and at < event.at
      )
    }
  }

  observer.check_rules(setup)
}

test "late word of the last restart starts no machine well into an outage" (batch: u16) {
  for seed in basements.seeds(batch, 10) { check_late_restart(seed) }
}

test "late word starts no machine in an outage whose news has only the slow link to come by" {
  check_late_restart(each(4350..4360))
}
