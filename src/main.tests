// These tests run the real main on a simulated machine.
import server/scenarios { CommandResult, run_command }
import ./basements
import ./expected_report
import ./expected_warnings
import ./rules
import ./setups { pair }

pub const basement_example: [u8] = embed "../examples/basement.txt"
const basement_report: [u8] = embed "../examples/basement.out"
const bad_night: [u8] = embed "../examples/bad-night.txt"
const bad_night_report: [u8] = embed "../examples/bad-night.out"
const stormy_night: [u8] = embed "../examples/stormy-night.txt"
const stormy_night_report: [u8] = embed "../examples/stormy-night.out"

// Runs the command with these arguments, and this on its standard input.
pub fn result_of(arguments: Str, input: [u8]) -> CommandResult {
  var result = CommandResult {}
  scenarios.run(main, autostart: false, () => { result = run_command(arguments, input: input) })
  result
}

fn expect_run(exit_code: u8, input: [u8], expected: Str, warning: Str?) {
  stderr: Text = if warning is some(words) { "before-dark: warning: {words}\n" } else { "" }
  expect result_of("", input) == CommandResult { exit_code, stdout: expected, stderr }
}

pub fn expect_clean_run(input: [u8], expected: Str, warning: Str? = none) {
  expect_run(0, input, expected, warning)
}

pub fn expect_unclean_run(input: [u8], expected: Str, warning: Str? = none) {
  expect_run(1, input, expected, warning)
}

pub fn expect_refusal(input: [u8], message: Str, arguments: Str = "") {
  expect result_of(arguments, input)
    == CommandResult { exit_code: 2, stderr: "before-dark: {message}\n" }
}

test "the examples print their reports, and an unclean stop exits with 1" with scenarios {
  expect_clean_run(basement_example, basement_report.utf8_lossy())
  expect_unclean_run(bad_night, bad_night_report.utf8_lossy())
  expect_clean_run(stormy_night, stormy_night_report.utf8_lossy())
}

test "a scenario is read from the file that's named" with scenarios {
  input = """
    machine nas stops in 1m
    machine web stops in 15s needs nas
    reader nas
    cut at 0s battery 3m
    restore at 5m
    """
  expected = """
    0:00:00       POWER CUT: the battery should last until 0:03:00
    0:00:00  nas  sets its deadline to 0:03:00
    0:00:01  web  sets its deadline to 0:01:58
    0:01:13  web  begins to stop: nothing depends on it
    0:01:28  web  is off
    0:01:29  nas  begins to stop: dependents confirmed
    0:02:29  nas  is off
    0:03:00       BATTERY EMPTY
    0:05:00       POWER BACK
    0:05:00  nas  is switched on
    0:05:00  web  is switched on
    0:05:00  nas  is running
    0:05:01  web  is running

    Outage 1: cut at 0:00:00, battery empty at 0:03:00, power back at 0:05:00
      Shutdown order:
        web  0:01:13 to 0:01:28  deadline 0:01:58  nothing depends on it
        nas  0:01:29 to 0:02:29  deadline 0:03:00  dependents confirmed
      Restart order:
        nas  0:05:00
        web  0:05:01
      Unclean stops: none

    No unclean stops.

    """
  scenarios.run(main, autostart: false, files: [("home/night.txt", input)], () => {
    expect run_command("--timeline home/night.txt") == CommandResult { stdout: expected }
  })
}

test "a stop that the battery cuts short, and a machine that can't come back" with scenarios {
  outage = "cut at 0s battery 45s\nrestore at 5m\nlose to web"
  expected = """
    Outage 1: cut at 0:00:00, battery empty at 0:00:45, power back at 0:05:00
      Shutdown order:
        nas  0:00:00 to dark  deadline 0:00:45  last safe moment
      Restart order:
        nas  0:05:00
      Unclean stops:
        web  0:00:00  lost nas while running, with no word of the outage
        nas  0:00:45  lost power while still stopping
        web  0:00:45  lost power while running, with no word of the outage

    Still waiting to restart: web
    Stopped uncleanly: web, nas

    """
  expect_unclean_run(pair + outage, expected)
}

test "a stop that ends after the next cut belongs to the outage that began it" with scenarios {
  outages = "cut at 0s battery 122s\nrestore at 10s\ncut at 20s battery 1h"
  lines = result_of("", pair + outages).stdout.lines().map(line => "{line}")
  expect lines[2] == "    web  0:00:01 to 0:00:31  deadline 0:01:00  nothing depends on it"
  expect lines[6].starts_with("Outage 2")
}

// Rule 6, in what a user reads.
fn check_report(text: Str, flag: Str) {
  setup = scenario.parse(text)
  events = simulation.run(setup, records_messages: true).events
  findings = rules.watch(setup, events)
  result = result_of(flag, text)
  expect result.exit_code == (if findings.harms.is_empty() { 0 } else { 1 })
  expect result.stderr == expected_warnings.text(setup)

  // A timeline ends at the first blank line.
  lines = result.stdout.lines().map(line => line.words().list().join(" "))
  summary_start = if flag == "" { 0 } else { (lines.find("") else panic("no timeline")) + 1 }
  expect lines[summary_start..] == expected_report.lines(setup, events, findings)
  expect lines[..summary_start].count(line => line.contains(" UNCLEAN: "))
    == if flag == "" { 0 } else { findings.harms.size }
}

test "the report and the exit code show just what an observer saw" (seed: u32) with scenarios {
  for flag in ["", "--timeline"] { check_report(basements.open_ended(seed), flag) }
  check_report(basements.any_scenario(seed), "--messages")
}

test "the report shows what an observer saw when starts take time" (seed: u32) with scenarios {
  check_report(basements.with_start_times(seed, basements.open_ended(seed)), "--timeline")
}

test "the report shows what an observer saw when the battery has to recharge" (seed: u32)
    with scenarios {
  check_report(basements.stormy(seed, basements.open_ended(seed)), "")
}

test "the report shows what an observer saw when machines stop early in a long cut" (seed: u32)
    with scenarios {
  check_report(basements.with_ride_outs(seed, basements.open_ended(seed)), "")
}

test "the report shows what an observer saw when the power changes at a start or a stop" (seed: u32)
    with scenarios {
  check_report(basements.aimed_scenario(seed), "--timeline")
}

test "a scenario that can't be read exits with 2" with scenarios {
  expect_refusal("", `"x": no such file or folder`, arguments: "x")
  expect_refusal([0xff], "the scenario isn't UTF-8 text")
  expect_refusal("{pair}restore at 1m", "line 4: the power hasn't been cut")
  expect_refusal("", `no machine reads the battery: add a line such as "reader nas"`)
}

test "a circle of dependencies is refused" with scenarios {
  input = """
    machine nas stops in 1m needs dns
    machine dns stops in 5s needs nas
    reader nas
    cut at 0s battery 10m
    """
  expect_refusal(input, "no order can work, since nas needs dns needs nas")
}

test "a damaged scenario is run or refused" (position: u16, new_byte: u8?) {
  var input = copy basement_example
  index = Int(position) % input.size
  if new_byte is some(byte) { input[index] = byte } else { input.truncate(index) }
  setup = scenario.parse(input.utf8_lossy()) catch _ { return }
  expect report.summary(setup, simulation.run(setup)).ends_with("\n")
}

test "--timeline prints each event before the summary" with scenarios {
  expected = """
    0:00:00       POWER CUT: the battery should last until 0:10:00
    0:00:00  nas  sets its deadline to 0:10:00
    0:00:01  web  sets its deadline to 0:08:58
    0:01:00       NEW ESTIMATE: the battery should last until 0:03:00
    0:01:00  nas  sets its deadline to 0:03:00
    0:01:01  web  sets its deadline to 0:01:58
    0:01:01  web  begins to stop: nothing depends on it
    0:01:10       POWER BACK
    0:01:10  nas  drops its deadline
    0:01:11  web  drops its deadline
    0:01:31  web  is off
    0:01:31  web  is switched on
    0:01:34  web  is running

    """
  input = pair + "cut at 0s battery 10m\nestimate at 1m battery 2m\nrestore at 70s"
  summary = result_of("", input).stdout
  expect result_of("--timeline", input).stdout == "{expected}\n{summary}"
}

test "--messages shows durations going one way and deadlines the other" with scenarios {
  faults = "lose from web until 2s\ndelay 20m to web at 5s until 6s"
  input = "{pair}cut at 0s battery 10m\nrestore at 15m\n{faults}"
  lines = result_of("--messages", input).stdout
  for line in [
    "0:00:01  web  -> nas: running, dark at 0:10:00, I take 30s with my dependents (lost)\n",
    "0:00:05  nas  -> web: running, dark at 0:10:00, be off by 0:08:58 (delayed to 0:20:06)\n",
    "0:15:00  nas  -> web: running, power on, be off 62s before dark\n",
    "0:20:06  web  ignores old word from nas of the cut at 0:00:00\n",
  ] {
    expect lines.contains(line)
  }
}

test "--messages prints every message of a flicker" with scenarios {
  input = """
    machine nas stops in 1m
    machine web stops in 15s needs nas
    reader nas
    cut at 0s battery 10m
    restore at 3s
    lose from web until 2s
    """
  expected = """
    0:00:00       POWER CUT: the battery should last until 0:10:00
    0:00:00  nas  sets its deadline to 0:10:00
    0:00:00  nas  -> web: running, dark at 0:10:00, be off by 0:08:58
    0:00:01  web  sets its deadline to 0:08:58
    0:00:01  web  -> nas: running, dark at 0:10:00, I take 15s with my dependents (lost)
    0:00:03       POWER BACK
    0:00:03  nas  drops its deadline
    0:00:03  nas  -> web: running, power on, be off 62s before dark
    0:00:04  web  drops its deadline
    0:00:04  web  -> nas: running, power on, I take 15s with my dependents

    Outage 1: cut at 0:00:00, power back at 0:00:03
      Shutdown order: none
      Restart order: none
      Unclean stops: none

    No unclean stops.

    """
  expect result_of("--messages", input) == CommandResult { stdout: expected }
}

test "the longest battery runs, from the latest cut" with scenarios {
  input = """
    machine nas stops in 1m
    reader nas
    cut at 10000h battery 100h
    """
  expected = """
    Outage 1: cut at 10000:00:00, battery empty at 10100:00:00
      Shutdown order:
        nas  10099:58:30 to 10099:59:30  deadline 10100:00:00  nothing depends on it
      Restart order: none
      Unclean stops: none

    No unclean stops.

    """
  expect_clean_run(input, expected)
}

test "a time over its limit exits with 2" with scenarios {
  input = """
    machine nas stops in 1m
    machine web stops in 15s needs nas
    reader nas
    cut at 0s battery 10m
    delay 360001s to web
    """
  expect_refusal(
    input,
    `line 5: expected a time such as 45s or 1h30m (100h at most), but found "360001s"`,
  )
}

test "with a battery line, a machine with no path to the reader is refused" with scenarios {
  input = """
    machine nas stops in 1m
    machine printer stops in 5s
    reader nas
    battery 10m recharges in 2h
    cut at 0s
    """
  expect_refusal(input, "no path of 30 links or fewer takes the charge to printer")
}

test "`rides out` is refused on the reader" with scenarios {
  input = """
    machine switch stops in 10s
    machine watcher stops in 20s rides out 2m needs switch
    reader watcher
    cut at 0s battery 20m
    """
  expect_refusal(input, `watcher reads the battery, so it can't have "rides out"`)
}

test "`rides out` is refused above 100h" with scenarios {
  input = """
    machine switch stops in 10s
    machine nas stops in 1m needs switch
    machine media stops in 30s rides out 100h1s needs nas
    reader switch
    cut at 0s battery 20m
    """
  expect_refusal(
    input,
    `line 3: expected a time such as 45s or 1h30m (100h at most), but found "100h1s"`,
  )
}
