// Puts a run into words.
import unicode
import ./harm { Activity, Loss }
import ./network
import ./node { Id, Message, StopReason }
import ./scenario { Scenario }
import ./simulation { Happening, Run }
import ./times { clock }

// A start or a stop has no `ended` if the battery ran out first.
data Start { id: Id, began: Int, ended: Int? = none }
data Stop { id: Id, began: Int, ended: Int? = none, deadline: Int, reason: StopReason }

// All that began between one power cut and the next.
data Section {
  power: List<Text>,
  stops: List<Stop> = [],
  starts: List<Start> = [],
  unclean: List<List<Text>> = [],
}

// The true charge at a moment, as one more item for a line. There's none without a battery line.
fn charge_items(scenario: Scenario, at: Int) -> List<Text> {
  battery = scenario.battery else return []
  ["charge {clock(battery.charge(scenario.power, at))}"]
}

// Nothing happens before the first cut, so each event has a section.
fn sections(scenario: Scenario, run: Run) -> List<Section> {
  var found = List<Section>()

  // Where each machine's latest stop and unfinished start are. They may end after the next cut.
  var latest_stop = Map<Id, (Int, Int)>(), latest_start = Map<Id, (Int, Int)>()
  for event in run.events {
    time = clock(event.at)
    if event.what is :cut(_) {
      found.push(Section { power: ["cut at {time}"] + charge_items(scenario, event.at) })
    }

    current = found.size - 1
    match event.what {
      :battery_empty => found[current].power.push("battery empty at {time}")
      :restored => found[current].power.push("power back at {time}")
      :began_stopping(id, reason, deadline) => {
        latest_stop[id] = (current, found[current].stops.size)
        found[current].stops.push(Stop { id, began: event.at, deadline, reason })
      }
      :stopped(id) => {
        (section, index) = latest_stop[id]
        found[section].stops[index].ended = event.at
      }
      :began_starting(id) => {
        latest_start[id] = (current, found[current].starts.size)
        found[current].starts.push(Start { id, began: event.at })
      }
      :started(id) => if latest_start.swap_remove(id) is some((section, index)) {
        found[section].starts[index].ended = event.at
      } else {
        found[current].starts.push(Start { id, began: event.at, ended: event.at })
      }
      :unclean(id, loss, activity) => {
        found[current].unclean.push([scenario.names[id], time, harm_text(scenario, loss, activity)])
      }
      :cut(_) | :revised(_) | :deadline_set(_, _) | :deadline_lifted(_) => {}
      :ignored(_, _, _) | :switched_on(_) | :sent(_, _) => {}
    }
  }

  found
}

fn reason_text(scenario: Scenario, id: Id, reason: StopReason) -> Text {
  match reason {
    :last_safe_moment => "last safe moment"
    :confirmed if scenario.machines.any(other => other.needs.has(id)) => "dependents confirmed"
    :confirmed => "nothing depends on it"
    :no_fresh_reading => "{reason_text(scenario, id, :confirmed)}, no fresh reading"
    :long_cut => "cut lasted too long"
  }
}

fn harm_text(scenario: Scenario, loss: Loss, activity: Activity) -> Text {
  doing = match activity {
    :starting => "still starting"
    :unaware => "running, with no word of the outage"
    :running => "running"
    :stopping => "still stopping"
  }

  match loss {
    :power => "lost power while {doing}"
    :dependency(id) => "lost {scenario.names[id]} while {doing}"
    :still_missing(id) => "began to stop without {scenario.names[id]}"
  }
}

fn span_text(began: Int, ended: Int?) -> Text { "{clock(began)} to {ended.map(clock) else "dark"}" }

fn start_rows(scenario: Scenario, starts: [Start]) -> List<List<Text>> {
  starts.map(start => {
    is_instant = start.ended == start.began
    time = if is_instant { clock(start.began) } else { span_text(start.began, start.ended) }
    [scenario.names[start.id], time] + charge_items(scenario, start.began)
  })
}

fn stop_rows(scenario: Scenario, stops: [Stop]) -> List<List<Text>> {
  stops.map(stop => [
    scenario.names[stop.id],
    span_text(stop.began, stop.ended),
    "deadline {clock(stop.deadline)}",
    reason_text(scenario, stop.id, stop.reason),
  ])
}

fn titled_table(title: Str, rows: [List<Text>]) -> Text {
  if rows.is_empty() { return "  {title}: none\n" }
  var text = "  {title}:\n"
  for line in unicode.format_table(rows, []).lines() { text.add("    {line}\n") }
  text
}

fn name_list(scenario: Scenario, ids: [Id]) -> Text { ids.map(id => scenario.names[id]).join(", ") }

// The shutdown order, restart order and unclean stops of each outage, and then the verdict.
pub fn summary(scenario: Scenario, run: Run) -> Text {
  var text = ""
  for index, section in sections(scenario, run) {
    text.add("Outage {index + 1}: {section.power.join(", ")}\n")
    text.add(titled_table("Shutdown order", stop_rows(scenario, section.stops)))
    text.add(titled_table("Restart order", start_rows(scenario, section.starts)))
    text.add(titled_table("Unclean stops", section.unclean))
    text.add("\n")
  }

  if not run.still_waiting.is_empty() {
    text.add("Still waiting to restart: {name_list(scenario, run.still_waiting)}\n")
  }

  harmed = run.harmed()
  if harmed.is_empty() { return text + "No unclean stops.\n" }
  text + "Stopped uncleanly: {name_list(scenario, harmed)}\n"
}

fn message_text(scenario: Scenario, message: Message, arrives: Int?) -> Text {
  phase = match message.phase {
    :waiting => "waiting"
    :starting(_) => "starting"
    :running if message.is_ready => "running"
    :running => "running without something that it needs"
    :stopping(_) => "stopping"
    :off => "off"
  }

  news = if message.news.outage is some(outage) {
    "dark at {clock(outage.dark)}"
  } else if message.charge is some(charge) {
    "power on, charge {clock(charge.left)} at {clock(charge.at)}"
  } else {
    "power on"
  }

  timing = match (message.timing, message.plan.outage) {
    (:duration(duration), _) => "I take {duration}s with my dependents"
    (:deadline(window), some(outage)) => "be off by {clock(outage.dark - window.closes)}"
    (:deadline(window), none) => "be off {window.closes}s before dark"
  }

  fate = match arrives {
    none => " (lost)"
    some(time) if time > message.sent + network.travel_time => " (delayed to {clock(time)})"
    some(_) => ""
  }

  "-> {scenario.names[message.to]}: {phase}, {news}, {timing}{fate}"
}

// Which machine something happened to, if any, and what.
fn describe(scenario: Scenario, what: Happening) -> (Id?, Text) {
  match what {
    :cut(dark) => (none, "POWER CUT: the battery should last until {clock(dark)}")
    :revised(dark) => (none, "NEW ESTIMATE: the battery should last until {clock(dark)}")
    :restored => (none, "POWER BACK")
    :battery_empty => (none, "BATTERY EMPTY")
    :deadline_set(id, deadline) => (id, "sets its deadline to {clock(deadline)}")
    :deadline_lifted(id) => (id, "drops its deadline")
    :ignored(id, from, outage) => {
      (id, "ignores old word from {scenario.names[from]} of the cut at {clock(outage.began)}")
    }
    :began_stopping(id, reason, _) => (id, "begins to stop: {reason_text(scenario, id, reason)}")
    :stopped(id) => (id, "is off")
    :switched_on(id) => (id, "is switched on")
    :began_starting(id) => (id, "begins to start")
    :started(id) => (id, "is running")
    :unclean(id, loss, activity) => (id, "UNCLEAN: {harm_text(scenario, loss, activity)}")
    :sent(message, arrives) => (message.from, message_text(scenario, message, arrives))
  }
}

// One line for each event.
pub fn timeline(scenario: Scenario, run: Run) -> Text {
  rows = run.events.map(event => {
    (who, what) = describe(scenario, event.what)
    name: Text = if who is some(id) { scenario.names[id] } else { "" }
    row: List<Text> = [clock(event.at), name, what]
    row
  })

  unicode.format_table(rows, [:right])
}
