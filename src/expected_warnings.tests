// Works out the warnings that the command should print, by README.md, and calls none of their code.
import ./scenario { Scenario }
import ./truth

// Every chain of links from the last machine in `chain` to the reader that visits none twice.
fn chains_to_reader(setup: Scenario, chain: [Int]) -> List<List<Int>> {
  last = setup.machines[chain[chain.size - 1]]
  if last.is_reader { return [copy chain] }
  neighbors = setup.machines.filter(other => last.needs.has(other.id) or other.needs.has(last.id))
  neighbors
    .filter(next => not chain.has(next.id))
    .flat_map(next => chains_to_reader(setup, chain + [Int(next.id)]))
}

fn may_be_cut_off(setup: Scenario, id: Int) -> Bool {
  reader = setup.machines.find_where(machine => machine.is_reader) else panic("there's a reader")
  held_on = truth.beneath(setup, id) + truth.beneath(setup, reader)
  chains = chains_to_reader(setup, [id])
  not chains.is_empty() and chains.all(chain => {
    chain[1..].any(
      other => setup.machines[other].ride_out_time is not none and not held_on.has(other)
    )
  })
}

fn needs_more_than_full(setup: Scenario, id: Int) -> Bool {
  machine = setup.machines[id]
  needed = machine.start_time + machine.stop_time + truth.time_after(setup, id) + machine.margin
  setup.battery is some(battery) and needed > battery.full
}

fn line(setup: Scenario, words: Str, is_named: fn(Int) -> Bool) -> Text {
  var names = List<Text>()
  for id, name in setup.names {
    if is_named(id) { names.push(name) }
  }

  if names.is_empty() { "" } else { "before-dark: warning: {words}: {names.join(", ")}\n" }
}

// All that's printed on standard error.
pub fn text(setup: Scenario) -> Text {
  line(setup, "may be cut off by rides out", id => may_be_cut_off(setup, id))
    + line(setup, "no link to the reader", id => chains_to_reader(setup, [id]).is_empty())
    + line(setup, "needs more than a full battery", id => needs_more_than_full(setup, id))
}
