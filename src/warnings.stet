// Finds the machines that a setup puts at risk, whatever its cuts and faults are.
import graph { Graph }
import ./node { Id }
import ./scenario { Scenario }

// Each machine's neighbors, which are those that it needs and those that need it.
fn links(scenario: Scenario) -> Graph {
  var neighbors = List.filled(scenario.machines.size, List<Int>())
  for machine in scenario.machines {
    for need in machine.needs {
      neighbors[machine.id].push(need)
      neighbors[need].push(machine.id)
    }
  }

  Graph.of_lists(neighbors)
}

fn reader(scenario: Scenario) -> Id {
  scenario.machines.find_where(machine => machine.is_reader) else panic("a scenario has a reader")
}

// There are none of these with a battery line, since that scenario is refused.
fn unlinked(scenario: Scenario) -> List<Bool> {
  links(scenario).reached([reader(scenario)]).map(is_linked => not is_linked)
}

// The room that each machine's deadline leaves for its slowest chain of dependencies.
fn rooms(scenario: Scenario) -> List<Int> {
  var room = List.filled(scenario.machines.size, 0)
  for id in scenario.start_order {
    for need in scenario.machines[id].needs {
      room[id] = max(room[id], node.handover_time + scenario.machines[need].stop_time + room[need])
    }
  }

  room
}

fn needs_more_than_full(scenario: Scenario) -> List<Bool> {
  room = rooms(scenario)
  scenario.machines.map(machine => {
    scenario.battery is some(battery) and machine.charge_needed(room[machine.id]) > battery.full
  })
}

// The warning of one risk, if any machine runs it.
fn warning(scenario: Scenario, risk: Str, is_at_risk: [Bool]) -> List<Text> {
  at_risk = scenario.machines.filter(machine => is_at_risk[machine.id])
  if at_risk.is_empty() { return [] }
  ["{risk}: {at_risk.map(machine => scenario.names[machine.id]).join(", ")}"]
}

// A line for each risk, which names the machines that run it.
pub fn find(scenario: Scenario) -> List<Text> {
  warning(scenario, "no link to the reader", unlinked(scenario))
    + warning(scenario, "needs more than a full battery", needs_more_than_full(scenario))
}
