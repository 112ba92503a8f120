// Runs the real main on a simulated machine. The tests here are of reading and refusing a scenario,
// and those on other subjects use the same helpers from their own files.
import server/scenarios { CommandResult, run_command }
import ./setups { pair }

pub const basement_example: [u8] = embed "../examples/basement.txt"
const basement_report: [u8] = embed "../examples/basement.out"
const bad_night: [u8] = embed "../examples/bad-night.txt"
const bad_night_report: [u8] = embed "../examples/bad-night.out"
const stormy_night: [u8] = embed "../examples/stormy-night.txt"
const stormy_night_report: [u8] = embed "../examples/stormy-night.out"
const readme: [u8] = embed "../README.md"

// Runs the command with these arguments, and this on its standard input. `--thorough` tries
// fewer damaged inputs in a test that does so several times, so give each its own case if you can.
pub fn result_of(arguments: Str, input: [u8]) -> CommandResult {
  var result = CommandResult {}
  scenarios.run(main, autostart: false, () => { result = run_command(arguments, input: input) })
  result
}

fn expect_run(exit_code: u8, input: [u8], expected: Str, warning: Str?) {
  stderr: Text = if warning is some(words) { "before-dark: warning: {words}\n" } else { "" }
  expect result_of("", input) == CommandResult { exit_code, stdout: expected, stderr }
}

pub fn expect_clean_run(input: [u8], expected: Str, warning: Str? = none) {
  expect_run(0, input, expected, warning)
}

pub fn expect_unclean_run(input: [u8], expected: Str, warning: Str? = none) {
  expect_run(1, input, expected, warning)
}

pub fn expect_refusal(input: [u8], message: Str, arguments: Str = "") {
  expect result_of(arguments, input)
    == CommandResult { exit_code: 2, stderr: "before-dark: {message}\n" }
}

// Reading a scenario.

test "the examples print their reports, and an unclean stop exits with 1" with scenarios {
  (input, expected, exit_code) = each(
    (basement_example, basement_report, u8(0)),
    (bad_night, bad_night_report, u8(1)),
    (stormy_night, stormy_night_report, u8(0)),
  )
  expect_run(exit_code, input, expected.utf8_lossy(), none)
}

test "README.md shows its two example files and their reports as they are" {
  for shown in [basement_example, basement_report, stormy_night, stormy_night_report] {
    expect readme.contains("```\n{shown.utf8_lossy()}```")
  }
}

test "a scenario is read from the file that's named" with scenarios {
  input = """
    machine nas stops in 1m
    machine web stops in 15s needs nas
    reader nas
    cut at 0s battery 3m
    restore at 5m
    """
  expected = """
    0:00:00       POWER CUT: the battery should last until 0:03:00
    0:00:00  nas  sets its deadline to 0:03:00
    0:00:01  web  sets its deadline to 0:01:58
    0:01:13  web  begins to stop: nothing depends on it
    0:01:28  web  is off
    0:01:29  nas  begins to stop: dependents confirmed
    0:02:29  nas  is off
    0:03:00       BATTERY EMPTY
    0:05:00       POWER BACK
    0:05:00  nas  is switched on
    0:05:00  web  is switched on
    0:05:00  nas  is running
    0:05:01  web  is running

    Outage 1: cut at 0:00:00, battery empty at 0:03:00, power back at 0:05:00
      Shutdown order:
        web  0:01:13 to 0:01:28  deadline 0:01:58  nothing depends on it
        nas  0:01:29 to 0:02:29  deadline 0:03:00  dependents confirmed
      Restart order:
        nas  0:05:00
        web  0:05:01
      Unclean stops: none

    No unclean stops.

    """
  scenarios.run(main, autostart: false, files: [("home/night.txt", input)], () => {
    expect run_command("--timeline home/night.txt") == CommandResult { stdout: expected }
  })
}

test "the longest battery runs, from the latest cut" with scenarios {
  input = """
    machine nas stops in 1m
    reader nas
    cut at 10000h battery 100h
    """
  expected = """
    Outage 1: cut at 10000:00:00, battery empty at 10100:00:00
      Shutdown order:
        nas  10099:58:30 to 10099:59:30  deadline 10100:00:00  nothing depends on it
      Restart order: none
      Unclean stops: none

    No unclean stops.

    """
  expect_clean_run(input, expected)
}

// Refusing one.

test "a missing file is refused" with scenarios {
  expect_refusal("", `"x": no such file or folder`, arguments: "x")
}

test "a scenario that isn't text is refused" with scenarios {
  expect_refusal([0xff], "the scenario isn't UTF-8 text")
}

test "a mistake is refused with its line's number" with scenarios {
  expect_refusal("{pair}restore at 1m", "line 4: the power hasn't been cut")
}

test "an empty scenario is refused" with scenarios {
  expect_refusal("", `no machine reads the battery: add a line such as "reader nas"`)
}

test "a circle of dependencies is refused" with scenarios {
  input = """
    machine nas stops in 1m needs dns
    machine dns stops in 5s needs nas
    reader nas
    cut at 0s battery 10m
    """
  expect_refusal(input, "no order can work, since nas needs dns needs nas")
}

test "a time over its limit exits with 2" with scenarios {
  input = """
    machine nas stops in 1m
    machine web stops in 15s needs nas
    reader nas
    cut at 0s battery 10m
    delay 360001s to web
    """
  expect_refusal(
    input,
    `line 5: expected a time such as 45s or 1h30m (100h at most), but found "360001s"`,
  )
}

test "`rides out` is refused above 100h" with scenarios {
  input = """
    machine switch stops in 10s
    machine nas stops in 1m needs switch
    machine media stops in 30s rides out 100h1s needs nas
    reader switch
    cut at 0s battery 20m
    """
  expect_refusal(
    input,
    `line 3: expected a time such as 45s or 1h30m (100h at most), but found "100h1s"`,
  )
}

test "`rides out` is refused on the reader" with scenarios {
  input = """
    machine switch stops in 10s
    machine watcher stops in 20s rides out 2m needs switch
    reader watcher
    cut at 0s battery 20m
    """
  expect_refusal(input, `watcher reads the battery, so it can't have "rides out"`)
}

test "with a battery line, a machine with no path to the reader is refused" with scenarios {
  input = """
    machine nas stops in 1m
    machine printer stops in 5s
    reader nas
    battery 10m recharges in 2h
    cut at 0s
    """
  expect_refusal(input, "no path of 30 links or fewer takes the charge to printer")
}

test "a damaged scenario is run or refused" (position: u16, new_byte: u8?) {
  var input = copy basement_example
  index = Int(position) % input.size
  if new_byte is some(byte) { input[index] = byte } else { input.truncate(index) }
  setup = scenario.parse(input.utf8_lossy()) catch _ { return }
  expect report.summary(setup, simulation.run(setup)).ends_with("\n")
}
