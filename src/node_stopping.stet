// When a machine has to be off, and when it begins to stop.
part of node

// Deadlines and durations.

// When this machine must be off, if it knows of an outage.
pub fn Node.deadline(self) -> Int? {
  claim match @plan.outage {
    some(outage) => result is some(deadline) and deadline + @room == outage.dark
    none => result is none
  }

  (try @plan.outage).dark - @room
}

// The latest that it can begin to stop and still meet its deadline.
pub fn Node.last_safe_moment(self) -> Int? { (try @deadline()) - @machine.stop_time }

// How long it takes to stop this machine's dependents, and then the machine.
fn Node.duration(self) -> Int { @dependents_time + @machine.stop_time }

// How long before dark the slowest chain through this machine should begin to stop.
fn Node.own_lead(self) -> Int { @room + @duration() + @machine.margin }

pub fn Node.window_for_dependents(self) -> Window {
  Window {
    opens: max(@own_lead(), @called_lead),
    closes: @room + @machine.stop_time + handover_time,
  }
}

// A neighbor's figures only grow, as it learns of more machines, so the largest is the right one.
fn Node.learn_timing(edit self, timing: Timing) {
  before = (@room, @dependents_time, @called_lead)
  match timing {
    :duration(duration) => @dependents_time = max(@dependents_time, duration + handover_time)
    :deadline(window) => {
      @room = max(@room, window.closes)
      @called_lead = max(@called_lead, window.opens)
    }
  }

  if (@room, @dependents_time, @called_lead) != before { @has_changed = true }
}

// Whether to stop now.

fn Node.reason_to_stop(self, now: Int) -> StopReason? {
  outage = try @plan.outage
  is_confirmed = @links.all((_, link) => link.is_dependency or link.has_confirmed(outage))
  if is_confirmed and now >= outage.dark - @lead() { return :confirmed }
  if is_confirmed and @gives_up_at() is some(moment) and now >= moment { return :no_fresh_reading }
  if is_confirmed and @ride_ends_at() is some(moment) and now >= moment { return :long_cut }
  if now >= (try @last_safe_moment()) { :last_safe_moment } else { none }
}

// Whether a dependent has said that it's down for this outage. It can't start again behind this
// machine's back, since it would first need this machine to agree that the power has returned.
fn Link.has_confirmed(self, outage: Outage) -> Bool {
  @latest is some(message)
    and message.phase is :off | :waiting
    and message.plan.outage is some(theirs)
    and theirs.began == outage.began
}

// How long before dark this machine stops, once its dependents have. The reader holds on for as
// long as its own chain allows, since nobody can revise the estimate after it.
fn Node.lead(self) -> Int {
  if @machine.is_reader { @own_lead() } else { max(@own_lead(), @called_lead) }
}

// When this machine gives up riding out a cut, unless it hears a newer reading by then.
fn Node.gives_up_at(self) -> Int? {
  if @news.outage is none { none } else { @news_heard_at + max_silence }
}

// When the cut in its newest reading will have lasted too long. Its plan may be of an earlier one.
fn Node.ride_ends_at(self) -> Int? { (try @news.outage).began + (try @machine.ride_out_time) }

// What the claims mean by these rules, written apart from the code that they judge.

spec fn says_down_for(latest: Message?, began: Int) -> Bool {
  latest is some(message)
    and message.phase is :waiting | :off
    and message.plan.outage?.began == began
}

spec fn is_blind(node: Node, now: Int) -> Bool {
  node.news.outage is not none and now - node.news_heard_at >= 30
}

// Whether a machine has `rides out`, and the cut in its newest reading began that long ago.
spec fn is_time_up(node: Node, now: Int) -> Bool {
  node.machine.ride_out_time is some(limit)
    and node.news.outage is some(outage)
    and now - outage.began >= limit
}
