// Works out plain facts of a scenario or a run, for the observer and the other checks. It's slow
// and simple, and has to stay apart from the code that works out the same for the command.
import ./node { Outage }
import ./scenario { Scenario }
import ./simulation { Event }

// All that a machine needs, directly or through others, each need just before its own.
pub fn beneath(setup: Scenario, id: Int) -> List<Int> {
  setup.machines[id].needs.flat_map(need => [Int(need)] + beneath(setup, need))
}

// The time that a machine's slowest chain of dependencies takes, with 2 s for each confirmation.
pub fn time_after(setup: Scenario, id: Int) -> Int {
  needs = setup.machines[id].needs
  needs.map(need => 2 + setup.machines[need].stop_time + time_after(setup, need)).max() else 0
}

// The outage that's under way in this second, if any.
pub fn outage_at(setup: Scenario, now: Int) -> Outage? {
  setup.power.last_where(change => change.at <= now)?.outage
}

pub fn is_dark_at(setup: Scenario, now: Int) -> Bool { outage_at(setup, now)?.dark == now }

// Whether the battery gave this estimate at any time from `from` to `to`.
pub fn was_estimate(setup: Scenario, dark: Int, from: Int, to: Int) -> Bool {
  for index, change in setup.power {
    is_over = setup.power.get(index + 1) is some(next) and next.at <= from
    if change.outage?.dark == dark and change.at <= to and not is_over { return true }
  }

  false
}

// The true charge, in a scenario that has a battery line.
pub fn charge_at(setup: Scenario, now: Int) -> Int {
  battery = setup.battery else panic("there's no battery line")
  var charge = Int(battery.full), dark = 0
  for change in setup.power.filter(change => change.at <= now) {
    dark = change.outage?.dark else dark
    if change.outage is none {
      gained = battery.full * (now - change.at) / battery.recharge_time
      charge = min(max(dark - change.at, 0) + gained, battery.full)
    } else {
      charge = max(dark - now, 0)
    }
  }

  charge
}

// Whether the reader is to read the charge in this second, if any machine needs that.
pub fn is_reading_time(setup: Scenario, now: Int) -> Bool {
  setup.power.last_where(change => change.at <= now) is some(change)
    and change.outage is none
    and (now - change.at) % 5 == 0
}

// Whether a reading in this second would show a machine enough charge, or a full battery.
pub fn shows_enough(setup: Scenario, id: Int, at: Int) -> Bool {
  machine = setup.machines[id]
  needed = machine.start_time + machine.stop_time + time_after(setup, id) + machine.margin
  is_reading_time(setup, at)
    and (charge_at(setup, at) >= needed or charge_at(setup, at) == setup.battery?.full)
}

pub fn begins_to_stop(second: [Event], id: Int) -> Bool {
  second.any(event => event.what is :began_stopping(other, _, _) and other == id)
}
