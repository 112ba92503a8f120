// These tests run the real main on a simulated machine.
import server/scenarios { CommandResult, run_command }

const basement: [u8] = embed "../examples/basement.txt"
const basement_report: [u8] = embed "../examples/basement.out"
const bad_night: [u8] = embed "../examples/bad-night.txt"
const bad_night_report: [u8] = embed "../examples/bad-night.out"

const pair = "machine nas stops in 1m\nmachine web stops in 30s needs nas\nreader nas\n"

fn with_tool(scene: fn()) { scenarios.run(main, autostart: false, scene) }

test "the examples print their reports, and an unclean stop exits with 1" with scenarios {
  with_tool(() => {
    expect run_command("", input: basement)
      == CommandResult { stdout: basement_report.utf8_lossy() }
    expect run_command("", input: bad_night)
      == CommandResult { exit_code: 1, stdout: bad_night_report.utf8_lossy() }
  })
}

test "a stop that the battery cuts short, and a machine that can't come back" with scenarios {
  outage = "cut at 0s battery 45s\nrestore at 5m\nlose to web"
  expected = """
    Outage 1: cut at 0:00:00, battery empty at 0:00:45, power back at 0:05:00
      Shutdown order:
        nas  0:00:00 to dark  deadline 0:00:45  last safe moment
      Restart order:
        nas  0:05:00
      Unclean stops:
        web  0:00:00  lost nas while running, with no word of the outage
        nas  0:00:45  lost power while still stopping
        web  0:00:45  lost power while running, with no word of the outage

    Still waiting to restart: web
    Stopped uncleanly: web, nas

    """
  with_tool(() => {
    expect run_command("", input: pair + outage) == CommandResult { exit_code: 1, stdout: expected }
  })
}

test "a stop that ends after the next cut belongs to the outage that began it" with scenarios {
  outages = "cut at 0s battery 122s\nrestore at 10s\ncut at 20s battery 1h"
  with_tool(() => {
    lines = run_command("", input: pair + outages).stdout.lines().map(line => "{line}")
    expect lines[2] == "    web  0:00:01 to 0:00:31  deadline 0:01:00  nothing depends on it"
    expect lines[6].starts_with("Outage 2")
  })
}

fn refusal(message: Str) -> CommandResult {
  CommandResult { exit_code: 2, stderr: "before-dark: {message}\n" }
}

test "a scenario that can't be read exits with 2" with scenarios {
  with_tool(() => {
    expect run_command("x") == refusal(`"x": no such file or folder`)
    expect run_command("", input: [0xff]) == refusal("the scenario isn't UTF-8 text")
    expect run_command("", input: "{pair}restore at 1m")
      == refusal("line 4: the power hasn't been cut")
    expect run_command("")
      == refusal(`no machine reads the battery: add a line such as "reader nas"`)
  })
}

test "a damaged scenario is run or refused" (position: u16, new_byte: u8?) {
  var input = copy basement
  index = Int(position) % input.size
  if new_byte is some(byte) { input[index] = byte } else { input.truncate(index) }
  setup = scenario.parse(input.utf8_lossy()) catch _ { return }
  expect report.summary(setup, simulation.run(setup)).ends_with("\n")
}
