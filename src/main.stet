// before-dark [--timeline] [--messages] [SCENARIO]
//
// Exits with 0 if every stop was clean, 1 if any wasn't, 2 if the scenario can't be read, and 3 if
// output was lost.
import cli
import io
import system
import ./report
import ./scenario
import ./simulation
import ./warnings

// Simulates home servers that share a backup battery through power cuts, and prints the order in
// which they stop and restart. Reads standard input if no scenario is named.
data Options {
  file: cli.File?,
  timeline: Bool,  // first print each event, as it happens
  messages: Bool,  // print the timeline, with every message in it
}

Options is cli.Cli { file as "SCENARIO" }

// Prints the message on standard error, with any control characters escaped, and returns the code.
fn report_error(exit_code: u8, message: Str) -> u8 {
  io.report(exit_code, "before-dark: {system.unquoted_line(message)}")
}

fn main() -> u8 {
  options = cli.read<Options>("before-dark") catch e { return cli.report(e) }
  input = io.reader_or_stdin(options.file?.path()).read_all() catch e {
    return report_error(2, "{e}")
  }

  text = input.utf8() else return report_error(2, "the scenario isn't UTF-8 text")
  setup = scenario.parse(text) catch mistake {
    place = if mistake.line is some(line) { "line {line}: " } else { "" }
    return report_error(2, place + mistake.message)
  }

  for warning in warnings.find(setup) { io.print_error("before-dark: warning: {warning}") }

  run = simulation.run(setup, records_messages: options.messages)
  io.with_stdout(add => {
    if options.timeline or options.messages { add(report.timeline(setup, run) + "\n") }
    add(report.summary(setup, run))
  }) catch e {
    return report_error(3, "the output is incomplete: {e.text()}")
  }

  if run.harmed().is_empty() { 0 } else { 1 }
}
