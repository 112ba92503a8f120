// Works out what the command should print, by README.md, and calls none of the report's code. It
// takes the starts and stops from a run, but the unclean stops from src/observer.tests.
import ./observer { Findings }
import ./scenario { Scenario }
import ./simulation { Event }
import ./truth

fn time(seconds: Int) -> Text {
  if seconds < 0 { return "-{time(-seconds)}" }
  "{seconds / 3600}:{(seconds % 3600 / 60).zero_pad(2)}:{(seconds % 60).zero_pad(2)}"
}

// The first second from `from` and before `until` at whose end the battery runs out.
fn blackout(setup: Scenario, from: Int, until: Int) -> Int? {
  estimates = setup.power.filter_map(change => change.outage?.dark)
  estimates.filter(dark => from <= dark < until and truth.is_dark_at(setup, dark)).min()
}

fn span(setup: Scenario, began: Int, length: Int) -> Text {
  end = began + length
  ended: Text = if blackout(setup, began, end) is none { time(end) } else { "dark" }
  "{time(began)} to {ended}"
}

fn stop_line(setup: Scenario, event: Event) -> Text? {
  :began_stopping(id, reason, deadline) = event.what else return none
  times = span(setup, event.at, setup.machines[id].stop_time)
  is_needed = setup.machines.any(other => other.needs.has(id))
  why = match (reason, is_needed) {
    (:last_safe_moment, _) => "last safe moment"
    (:long_cut, _) => "cut lasted too long"
    (:confirmed, true) => "dependents confirmed"
    (:confirmed, false) => "nothing depends on it"
    (:no_fresh_reading, true) => "dependents confirmed, no fresh reading"
    (:no_fresh_reading, false) => "nothing depends on it, no fresh reading"
  }

  "{setup.names[id]} {times} deadline {time(deadline)} {why}"
}

fn charge_text(setup: Scenario, separator: Str, at: Int) -> Text {
  if setup.battery is none { "" } else { "{separator}charge {time(truth.charge_at(setup, at))}" }
}

fn start_line(setup: Scenario, event: Event) -> Text? {
  charge = charge_text(setup, " ", event.at)
  match event.what {
    :started(id) if setup.machines[id].start_time == 0 =>
      "{setup.names[id]} {time(event.at)}{charge}"
    :began_starting(id) =>
      "{setup.names[id]} {span(setup, event.at, setup.machines[id].start_time)}{charge}"
    else => none
  }
}

fn harm_line(setup: Scenario, harm: observer.Harm) -> Text {
  if harm.loss is :still_missing(id) {
    return "{setup.names[harm.id]} {time(harm.at)} began to stop without {setup.names[id]}"
  }

  lost: Text = if harm.loss is :dependency(id) { setup.names[id] } else { "power" }
  doing = match harm.activity {
    :starting => "still starting"
    :running => "running"
    :unaware => "running, with no word of the outage"
    :stopping => "still stopping"
  }

  "{setup.names[harm.id]} {time(harm.at)} lost {lost} while {doing}"
}

fn add_list(edit lines: List<Text>, title: Str, items: [Text]) {
  lines.push(if items.is_empty() { "{title}: none" } else { "{title}:" })
  lines.extend(items)
}

// The report's lines, with no indents, and one space between words.
pub fn lines(setup: Scenario, events: [Event], findings: Findings) -> List<Text> {
  var report = List<Text>()
  cuts = setup.power.filter(change => change.outage?.began == change.at).map(change => change.at)
  for index, cut in cuts {
    next_cut = cuts.get(index + 1) else Int.max_value()
    var heading = "Outage {index + 1}: cut at {time(cut)}{charge_text(setup, ", ", cut)}"
    if blackout(setup, cut, next_cut) is some(dark) {
      heading.add(", battery empty at {time(dark)}")
    }

    if setup.power.first_where(change => change.at > cut and change.outage is none) is some(back) {
      heading.add(", power back at {time(back.at)}")
    }

    during = events.filter(event => cut <= event.at < next_cut)
    harms = findings.harms.filter(harm => cut <= harm.at < next_cut)
    report.push(heading)
    add_list(edit report, "Shutdown order", during.filter_map(event => stop_line(setup, event)))
    add_list(edit report, "Restart order", during.filter_map(event => start_line(setup, event)))
    add_list(edit report, "Unclean stops", harms.map(harm => harm_line(setup, harm)))
    report.push("")
  }

  waiting = findings.still_waiting.map(id => setup.names[id])
  if not waiting.is_empty() {
    report.push("Still waiting to restart: {waiting.join(", ")}")
  }

  var harmed = List<Text>()
  for harm in findings.harms { harmed.push_unique(setup.names[harm.id]) }
  report.push(
    if harmed.is_empty() { "No unclean stops." } else { "Stopped uncleanly: {harmed.join(", ")}" }
  )
  report
}
