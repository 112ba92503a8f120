// When a machine may start: on its dependencies' word, and on enough charge.
part of node

fn Node.may_start(self, now: Int) -> Bool {
  @news.outage is none
    and @plan.outage is none
    and (not @machine.waits_for_charge or @has_charge(now))
    and @links.all((_, link) => not link.is_dependency or link.allows_start(@news))
}

// Word from its dependencies.

// Whether a dependency has said that it and everything beneath it are running, and have this news.
// Word that was long on its way doesn't count, since another shutdown may have begun meanwhile.
fn Link.allows_start(self, news: News) -> Bool {
  @latest is some(message)
    and message.is_ready
    and message.agreed >= news.at
    and @arrived - message.sent <= max_travel_time
}

// Whether a dependent can start on this machine. Running isn't enough, since one that missed an
// outage goes on running while what it needs is down.
fn Node.is_ready(self) -> Bool {
  @phase is :running
    and @links.all((_, link) => not link.is_dependency or link.latest?.is_ready == true)
}

// The charge.

// Whether it has a fresh reading of enough charge to start and stop again, should the power fail.
fn Node.has_charge(self, now: Int) -> Bool {
  charge = @charge else return false
  charge.at >= @charge_since
    and now - charge.at <= max_charge_age
    and (charge.is_full or charge.left >= @machine.charge_needed(@room))
}

// Whether this machine is waiting to start, or may be before it hears any more.
pub fn Node.needs_charge_readings(self) -> Bool {
  @machine.waits_for_charge and (@phase is :waiting | :stopping(_) or @plan.outage is not none)
}

// Gives the reader the battery's charge, while there's mains power.
pub fn Node.read_charge(edit self, charge: Charge) {
  require @machine.is_reader
  claim @charge == (if @phase is :off { old @charge } else { newer_charge(old @charge, charge) })
  claim identical(self, Node { ..old self, charge: @charge, has_new_charge: @has_new_charge })

  if @phase is not :off { @learn_charge(charge) }
}

fn Node.learn_charge(edit self, charge: Charge) {
  if @charge is some(held) and held.at >= charge.at { return }
  @charge = charge
  @has_new_charge = true
}

// What the claims mean by these rules, written apart from the code that they judge.

// Whether a dependency's latest message says that it's ready by this news, and took 30 s at most.
spec fn gives_leave(link: Link, news: News) -> Bool {
  link.latest is some(message)
    and message.is_ready
    and message.agreed >= news.at
    and link.arrived <= message.sent + 30
}

// Whether a machine holds a reading, 30 s old at most, of a full battery or enough for its needs.
spec fn is_charged(node: Node, now: Int) -> Bool {
  machine = node.machine
  node.charge is some(charge)
    and charge.at >= node.charge_since
    and now <= charge.at + 30
    and (charge.is_full
      or charge.left >= machine.start_time + machine.stop_time + node.room + machine.margin)
}

spec fn newer_charge(held: Charge?, other: Charge?) -> Charge? {
  first = held else return other
  if other is some(second) and second.at > first.at { other } else { held }
}
