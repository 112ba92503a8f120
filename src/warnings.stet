// Finds the machines that a setup puts at risk, whatever its cuts and faults are.
import ./node
import ./scenario { Scenario }

// The machines that news can reach from the reader when those with `rides out` have stopped early.
// One that's beneath a machine in `running` waits for that machine, so it still passes news on.
fn reached_in_long_cut(scenario: Scenario, running: [Int]) -> List<Bool> {
  // allow(slow-guard): a search starts from two machines at most.
  is_held_on = scenario.needs.reached(running)

  // allow(slow-guard): this one starts from the reader alone.
  scenario.links.reached_along([scenario.reader], (relay, _) => {
    scenario.machines[relay].ride_out_time is none or is_held_on[relay]
  })
}

fn may_be_cut_off(scenario: Scenario, is_linked: [Bool]) -> List<Bool> {
  // This one search clears most machines, and only the rest need their own.
  is_safe = reached_in_long_cut(scenario, [scenario.reader])
  List.filled_by(scenario.machines.size, id => {
    is_linked[id]
      and not is_safe[id]
      and not reached_in_long_cut(scenario, [scenario.reader, id])[id]
  })
}

// The room that each machine's deadline leaves for its slowest chain of dependencies.
fn rooms(scenario: Scenario) -> List<Int> {
  var room = List.filled(scenario.machines.size, 0)
  for id in scenario.start_order {
    for need in scenario.machines[id].needs {
      room[id] = max(room[id], node.handover_time + scenario.machines[need].stop_time + room[need])
    }
  }

  room
}

fn needs_more_than_full(scenario: Scenario) -> List<Bool> {
  room = rooms(scenario)
  scenario.machines.map(machine => {
    scenario.battery is some(battery) and machine.charge_needed(room[machine.id]) > battery.full
  })
}

// The warning of one risk, if any machine runs it.
fn warning(scenario: Scenario, risk: Str, is_at_risk: [Bool]) -> List<Text> {
  at_risk = scenario.machines.filter(machine => is_at_risk[machine.id])
  if at_risk.is_empty() { return [] }
  ["{risk}: {at_risk.map(machine => scenario.names[machine.id]).join(", ")}"]
}

// A line for each risk, which names the machines that run it.
pub fn find(scenario: Scenario) -> List<Text> {
  // With a battery line, a scenario that leaves any machine unlinked has been refused.
  // allow(slow-guard): the search starts from the reader alone.
  is_linked = scenario.links.reached([scenario.reader])
  warning(scenario, "may be cut off by rides out", may_be_cut_off(scenario, is_linked))
    + warning(scenario, "no link to the reader", is_linked.map(linked => not linked))
    + warning(scenario, "needs more than a full battery", needs_more_than_full(scenario))
}
