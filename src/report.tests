// Checks the report and the timeline, as the command prints them.
import server/scenarios { CommandResult }
import ./basements { Basement }
import ./expected_report
import ./expected_warnings
import ./main { expect_unclean_run, result_of }
import ./observer
import ./setups { pair }

// The report.

test "a stop that the battery cuts short, and a machine that can't come back" with scenarios {
  outage = "cut at 0s battery 45s\nrestore at 5m\nlose to web"
  expected = """
    Outage 1: cut at 0:00:00, battery empty at 0:00:45, power back at 0:05:00
      Shutdown order:
        nas  0:00:00 to dark  deadline 0:00:45  last safe moment
      Restart order:
        nas  0:05:00
      Unclean stops:
        web  0:00:00  lost nas while running, with no word of the outage
        nas  0:00:45  lost power while still stopping
        web  0:00:45  lost power while running, with no word of the outage

    Still waiting to restart: web
    Stopped uncleanly: web, nas

    """
  expect_unclean_run(pair + outage, expected)
}

test "a stop that ends after the next cut belongs to the outage that began it" with scenarios {
  outages = "cut at 0s battery 122s\nrestore at 10s\ncut at 20s battery 1h"
  lines = result_of("", pair + outages).stdout.lines().map(line => "{line}")
  expect lines[2] == "    web  0:00:01 to 0:00:31  deadline 0:01:00  nothing depends on it"
  expect lines[6].starts_with("Outage 2")
}

// The timeline.

test "--timeline prints each event before the summary" with scenarios {
  expected = """
    0:00:00       POWER CUT: the battery should last until 0:10:00
    0:00:00  nas  sets its deadline to 0:10:00
    0:00:01  web  sets its deadline to 0:08:58
    0:01:00       NEW ESTIMATE: the battery should last until 0:03:00
    0:01:00  nas  sets its deadline to 0:03:00
    0:01:01  web  sets its deadline to 0:01:58
    0:01:01  web  begins to stop: nothing depends on it
    0:01:10       POWER BACK
    0:01:10  nas  drops its deadline
    0:01:11  web  drops its deadline
    0:01:31  web  is off
    0:01:31  web  is switched on
    0:01:34  web  is running

    """
  input = pair + "cut at 0s battery 10m\nestimate at 1m battery 2m\nrestore at 70s"
  summary = result_of("", input).stdout
  expect result_of("--timeline", input).stdout == "{expected}\n{summary}"
}

test "--messages shows durations going one way and deadlines the other" with scenarios {
  faults = "lose from web until 2s\ndelay 20m to web at 5s until 6s"
  input = "{pair}cut at 0s battery 10m\nrestore at 15m\n{faults}"
  lines = result_of("--messages", input).stdout
  for line in [
    "0:00:01  web  -> nas: running, dark at 0:10:00, I take 30s with my dependents (lost)\n",
    "0:00:05  nas  -> web: running, dark at 0:10:00, be off by 0:08:58 (delayed to 0:20:06)\n",
    "0:15:00  nas  -> web: running, power on, be off 62s before dark\n",
    "0:20:06  web  ignores old word from nas of the cut at 0:00:00\n",
  ] {
    expect lines.contains(line)
  }
}

test "--messages prints every message of a flicker" with scenarios {
  input = """
    machine nas stops in 1m
    machine web stops in 15s needs nas
    reader nas
    cut at 0s battery 10m
    restore at 3s
    lose from web until 2s
    """
  expected = """
    0:00:00       POWER CUT: the battery should last until 0:10:00
    0:00:00  nas  sets its deadline to 0:10:00
    0:00:00  nas  -> web: running, dark at 0:10:00, be off by 0:08:58
    0:00:01  web  sets its deadline to 0:08:58
    0:00:01  web  -> nas: running, dark at 0:10:00, I take 15s with my dependents (lost)
    0:00:03       POWER BACK
    0:00:03  nas  drops its deadline
    0:00:03  nas  -> web: running, power on, be off 62s before dark
    0:00:04  web  drops its deadline
    0:00:04  web  -> nas: running, power on, I take 15s with my dependents

    Outage 1: cut at 0:00:00, power back at 0:00:03
      Shutdown order: none
      Restart order: none
      Unclean stops: none

    No unclean stops.

    """
  expect result_of("--messages", input) == CommandResult { stdout: expected }
}

// Generated basements.

// Rule 6, in what a user reads.
fn check_report(basement: Basement, flag: Str) {
  setup = basement.parse()
  events = simulation.run(setup, records_messages: true).events
  findings = observer.watch(setup, events)
  result = result_of(flag, basement.text())
  expect result.exit_code == (if findings.harms.is_empty() { 0 } else { 1 })
  expect result.stderr == expected_warnings.text(setup)

  // A timeline ends at the first blank line.
  lines = result.stdout.lines().map(line => line.words().list().join(" "))
  summary_start = if flag == "" { 0 } else { (lines.find("") else panic("no timeline")) + 1 }
  expect lines[summary_start..] == expected_report.lines(setup, events, findings)
  expect lines[..summary_start].count(line => line.contains(" UNCLEAN: "))
    == if flag == "" { 0 } else { findings.harms.size }
}

test "the report and the exit code show just what an observer saw" (seed: u32) with scenarios {
  check_report(basements.open_ended(seed), "")
}

test "the report after a timeline shows what an observer saw" (seed: u32) with scenarios {
  check_report(basements.open_ended(seed), "--timeline")
}

test "the report after every message shows what an observer saw" (seed: u32) with scenarios {
  check_report(basements.any_scenario(seed), "--messages")
}

test "the report shows what an observer saw when starts take time" (seed: u32) with scenarios {
  check_report(basements.open_ended(seed).with_start_times(seed), "--timeline")
}

test "the report shows what an observer saw when the battery has to recharge" (seed: u32)
    with scenarios {
  check_report(basements.open_ended(seed).stormy(seed), "")
}

test "the report shows what an observer saw when machines stop early in a long cut" (seed: u32)
    with scenarios {
  check_report(basements.open_ended(seed).with_ride_outs(seed), "")
}

test "the report shows what an observer saw when the power changes at a start or a stop" (seed: u32)
    with scenarios {
  check_report(basements.aimed_scenario(seed), "--timeline")
}
