// Checks that each outage lists its own unclean stops, whatever an earlier one has listed.
// A machine is stranded while it's at work without something that it needs.
import random
import server/scenarios
import ./basements { Basement }
import ./harm { Activity }
import ./main { expect_unclean_run }
import ./observer
import ./outcomes { NamedLoss, outcome_of }
import ./scenario { Scenario }
import ./simulation
import ./truth

// The two forms, as the report gives them.

test "a machine that stops while it's still without something is listed again" with scenarios {
  input = """
    machine nas stops in 1m
    machine web stops in 15s needs nas
    reader nas
    battery 10m recharges in 1h40m
    cut at 0s
    restore at 9m30s
    cut at 15m
    restore at 1h
    lose to web until 9m30s
    """
  expected = """
    Outage 1: cut at 0:00:00, charge 0:10:00, power back at 0:09:30
      Shutdown order:
        nas  0:09:00 to 0:10:00  deadline 0:10:00  last safe moment
      Restart order: none
      Unclean stops:
        web  0:09:00  lost nas while running, with no word of the outage

    Outage 2: cut at 0:15:00, charge 0:01:03, battery empty at 0:16:03, power back at 1:00:00
      Shutdown order:
        web  0:15:01 to 0:15:16  deadline 0:15:01  nothing depends on it
      Restart order:
        nas  1:15:00  charge 0:01:30
        web  1:17:51  charge 0:01:47
      Unclean stops:
        web  0:15:01  began to stop without nas

    Stopped uncleanly: web

    """
  expect_unclean_run(input, expected)
}

test "a stranded machine that loses something else in a later outage is listed again"
    with scenarios {
  input = """
    machine switch stops in 10s
    machine nas stops in 1m starts in 5m needs switch
    machine db stops in 20s needs switch
    machine web stops in 15s needs nas db
    reader switch
    cut at 0s battery 10m
    restore at 9m
    cut at 11m battery 2m
    restore at 12m40s
    lose to web
    """
  expected = """
    Outage 1: cut at 0:00:00, power back at 0:09:00
      Shutdown order:
        nas  0:08:48 to 0:09:48  deadline 0:09:48  last safe moment
      Restart order:
        nas  0:09:51 to 0:14:51
      Unclean stops:
        web  0:08:48  lost nas while running, with no word of the outage

    Outage 2: cut at 0:11:00, power back at 0:12:40
      Shutdown order:
        db  0:12:28 to 0:12:48  deadline 0:12:48  last safe moment
      Restart order:
        db  0:12:51
      Unclean stops:
        web  0:12:28  lost db while running, with no word of the outage

    Stopped uncleanly: web

    """
  expect_unclean_run(input, expected)
}

test "a stranded machine is listed only for an outage that takes more from it, and just once"
    with scenarios {
  input = """
    machine switch stops in 10s
    machine nas stops in 1m starts in 10m needs switch
    machine cache stops in 15s needs switch
    machine db stops in 20s needs switch
    machine web stops in 15s needs nas cache db
    reader switch
    cut at 0s battery 10m
    restore at 9m
    cut at 11m battery 10m
    restore at 11m10s
    cut at 13m battery 2m
    restore at 14m40s
    lose to web
    """
  expected = """
    Outage 1: cut at 0:00:00, power back at 0:09:00
      Shutdown order:
        nas  0:08:48 to 0:09:48  deadline 0:09:48  last safe moment
      Restart order:
        nas  0:09:51 to 0:19:51
      Unclean stops:
        web  0:08:48  lost nas while running, with no word of the outage

    Outage 2: cut at 0:11:00, power back at 0:11:10
      Shutdown order: none
      Restart order: none
      Unclean stops: none

    Outage 3: cut at 0:13:00, power back at 0:14:40
      Shutdown order:
        db     0:14:28 to 0:14:48  deadline 0:14:48  last safe moment
        cache  0:14:33 to 0:14:48  deadline 0:14:48  last safe moment
      Restart order:
        cache  0:14:51
        db     0:14:51
      Unclean stops:
        web  0:14:28  lost db while running, with no word of the outage

    Stopped uncleanly: web

    """
  expect_unclean_run(input, expected)
}

test "of two dependencies that stop together, the first in the scenario is named" with scenarios {
  input = """
    machine switch stops in 10s
    machine nas stops in 1m starts in 10m needs switch
    machine cache stops in 20s needs switch
    machine db stops in 20s needs switch
    machine web stops in 15s needs nas db cache
    reader switch
    cut at 0s battery 10m
    restore at 9m
    cut at 13m battery 2m
    restore at 14m40s
    lose to web
    """
  expected = """
    Outage 1: cut at 0:00:00, power back at 0:09:00
      Shutdown order:
        nas  0:08:48 to 0:09:48  deadline 0:09:48  last safe moment
      Restart order:
        nas  0:09:51 to 0:19:51
      Unclean stops:
        web  0:08:48  lost nas while running, with no word of the outage

    Outage 2: cut at 0:13:00, power back at 0:14:40
      Shutdown order:
        cache  0:14:28 to 0:14:48  deadline 0:14:48  last safe moment
        db     0:14:28 to 0:14:48  deadline 0:14:48  last safe moment
      Restart order:
        cache  0:14:51
        db     0:14:51
      Unclean stops:
        web  0:14:28  lost cache while running, with no word of the outage

    Stopped uncleanly: web

    """
  expect_unclean_run(input, expected)
}

test "a stop that takes no time is over before a dependency's begins" with scenarios {
  input = """
    machine switch stops in 10s
    machine nas stops in 1m starts in 5m needs switch
    machine web stops in 0s needs db nas
    machine db stops in 20s needs switch
    reader switch
    cut at 0s battery 10m
    restore at 9m
    cut at 11m40s battery 100s
    restore at 13m9s
    lose to web until 10m
    delay 66s to web at 11m40s until 13m10s
    """
  expected = """
    Outage 1: cut at 0:00:00, power back at 0:09:00
      Shutdown order:
        nas  0:08:48 to 0:09:48  deadline 0:09:48  last safe moment
      Restart order:
        nas  0:09:51 to 0:14:51
      Unclean stops:
        web  0:08:48  lost nas while running, with no word of the outage

    Outage 2: cut at 0:11:40, power back at 0:13:09
      Shutdown order:
        web  0:12:48 to 0:12:48  deadline 0:12:06  nothing depends on it
        db   0:12:48 to 0:13:08  deadline 0:13:08  last safe moment
      Restart order:
        db   0:13:10
        web  0:14:52
      Unclean stops:
        web  0:12:48  began to stop without nas

    Stopped uncleanly: web

    """
  expect_unclean_run(input, expected)
}

// Which form applies, if any.

// The web server misses the first outage, and runs on while the NAS takes from 591 to 891 to start.
fn run_stranded(web_stop: Str, lines: Str) -> List<(Int, Text, NamedLoss, Activity)> {
  first_outage = """
    machine switch stops in 10s
    machine nas stops in 1m starts in 5m needs switch
    machine web stops in {web_stop} needs db nas
    machine db stops in 20s needs switch
    reader switch
    cut at 0s battery 10m
    restore at 9m
    lose to web until 10m
    """
  harms = outcome_of("{first_outage}\n{lines}").unclean()
  expect harms[0] == (528, "web", :dependency("nas"), :unaware)
  harms[1..].filter(harm => harm.1 == "web")
}

test "a stranded machine's stop is listed under the next outage, even if it takes no time" {
  expect run_stranded(each("0s", "15s"), "cut at 700s battery 100s\nrestore at 710s")
    == [(702, "web", :still_missing("nas"), :stopping)]
}

test "a machine that has all that it needs again isn't listed for its next stop" {
  expect run_stranded(each("0s", "15s"), "cut at 700s battery 1h") == []
}

// The web server first hears of the second cut at 768, which is the database's last safe moment.
test "a dependency that stops in the same second is named, unless the machine is off by then" {
  lines = """
    cut at 700s battery 100s
    restore at 789s
    delay 66s to web at 700s until 790s
    """
  expect run_stranded("15s", lines) == [(768, "web", :dependency("db"), :stopping)]
  expect run_stranded("0s", lines) == [(768, "web", :still_missing("nas"), :stopping)]
}

test "a stranded machine is listed for what it needs through others, and for lost power" {
  lines = "cut at 700s battery 5s\nlose to web at 700s"
  expect run_stranded("15s", lines)
    == [(700, "web", :dependency("switch"), :unaware), (705, "web", :power, :unaware)]
}

// Generated basements.

// Two to four outages, each of which begins before the slower machines have started again. One
// machine hears nothing until some time in them, so it runs on without what it needs.
fn lasting_harm(seed: Int) -> Basement {
  var dice = random.new(seed)
  var basement = basements.machines(edit dice).with_start_times(seed), now = 0
  for _ in 0..2 + dice.below(3) {
    battery = dice.below(40)
    restore = now + max(battery - dice.below(4), 1)
    basement.power.push(:cut(now, battery))
    basement.power.push(:restore(restore))
    now = restore + 1 + dice.below(30)
  }

  deaf = basement.any_machine(edit dice).name
  basement.faults.add("lose to {deaf} until {1 + dice.below(now)}s\n")
  basement
}

// The harm of a silent report. This goes by what an unclean stop is, and not by when it's listed.
fn check_nothing_hidden(setup: Scenario) {
  var running = Set.of(setup.machines.map(machine => Int(machine.id)))
  var at_work = copy running, listed = Set<Int>()
  for second in simulation.run(setup).events.chunks_by(event => event.at) {
    was_running = copy running
    for event in second {
      match event.what {
        :cut(_) => listed = Set()
        :unclean(id, loss, _) if loss != :power => listed.add(id)
        :began_starting(id) => at_work.add(id)
        :started(id) => {
          at_work.add(id)
          running.add(id)
        }
        :began_stopping(id, _, _) => _ = running.swap_remove(id)
        :stopped(id) => _ = at_work.swap_remove(id)
        else => {}
      }
    }

    for id in 0..setup.machines.size {
      for need in truth.beneath(setup, id) {
        if truth.begins_to_stop(second, need) and at_work.has(id) { expect listed.has(id) }
        if truth.begins_to_stop(second, id)
            and not was_running.has(need)
            and not running.has(need) {
          expect listed.has(id)
        }
      }
    }

    if second.any(event => event.what == :battery_empty) {
      running = Set()
      at_work = Set()
    }
  }
}

test "an outage lists each machine that stops without something, or has it stop beneath" (
  batch: u16,
) {
  for seed in basements.seeds(batch, 10) {
    check_nothing_hidden(lasting_harm(seed).parse())
    check_nothing_hidden(basements.aimed_scenario(seed).parse())
  }
}

test "runs with lasting harm keep the rules, and list it just when they should" (batch: u16) {
  for seed in basements.seeds(batch, 10) { observer.check_rules(lasting_harm(seed).parse()) }
}
