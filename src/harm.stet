// Rule 6: judges which stops are unclean. It watches the machines, and changes nothing in them.
//
// A machine is at work while it's starting, running or stopping. As each second ends, it's listed:
// - If it's at work, and something that it needs, even indirectly, isn't running. That line covers
//   its further losses in the same outage, until it has all that it needs again.
// - Once more under each later outage that finds it still without something, when anything that it
//   needs begins to stop under it, or else when it begins to stop itself.
// - If it's at work when the battery runs out, whatever it has been listed for already.
import ./node { Change, Id, Node, Outage }
import ./optional { least }
import ./scenario { Scenario }

// What a machine had taken from it before it was off.
pub type Loss =
  | power
  | dependency(Id)
  | still_missing(Id)  // it began to stop, and hadn't had all it needs since an earlier outage

// What it was doing then. An unaware machine was running, and hadn't heard of the outage.
pub type Activity = starting | unaware | running | stopping

// One line of an outage's unclean stops.
pub data Harm { id: Id, loss: Loss, activity: Activity }

// A machine is stranded while it's at work without something that it needs.
type Stranding =
  | not_stranded
  | listed        // under this outage, which covers its further losses
  | carried_over  // from an earlier outage, and not yet listed under this one

// What a machine has done in the current second.
data Moves { started: Bool = false, began_stopping: Bool = false }

pub type Judge {
  strandings: List<Stranding>,  // by id
  moves: List<Moves>,           // by id
  has_any_moved: Bool = false,  // only a change of phase can strand a machine, or end that
}

pub fn Judge.new(machine_count: Size) -> Judge {
  Judge {
    strandings: List.filled(machine_count, Stranding.not_stranded),
    moves: List.filled(machine_count, Moves {}),
  }
}

// Has to be told of each change in a machine's phase.
pub fn Judge.note(edit self, id: Id, change: Change) {
  @has_any_moved = true
  match change {
    :started => @moves[id].started = true
    :began_stopping(_) => @moves[id].began_stopping = true
    :began_starting | :stopped => {}
  }
}

// Ends a second, once every machine has had its turn, and returns those to list for a dependency.
// It's inline because a long run has millions of seconds in which nothing moves.
pub inline fn Judge.end_second(
  edit self,
  scenario: Scenario,
  nodes: [Node],
  outage: Outage?,
  now: Int,
) -> List<Harm> {
  if outage?.began == now {
    for edit stranding in @strandings {
      if stranding is :listed { stranding = :carried_over }
    }
  }

  if @has_any_moved { @find_stranded(scenario, nodes, outage) } else { [] }
}

// Returns the machines to list as the battery runs out. Call it before they lose their power.
pub fn Judge.black_out(edit self, nodes: [Node], outage: Outage?) -> List<Harm> {
  for edit stranding in @strandings { stranding = :not_stranded }
  nodes.filter_map(node => {
    Harm { id: node.machine.id, loss: :power, activity: try activity_of(node, outage) }
  })
}

fn Judge.find_stranded(
  edit self,
  scenario: Scenario,
  nodes: [Node],
  outage: Outage?,
) -> List<Harm> {
  var harms = List<Harm>(), lacks = List.filled(nodes.size, Lack {})
  for id in scenario.start_order {
    lacks[id] = @lack(scenario.machines[id].needs, nodes, lacks)
    doing = activity_of(nodes[id], outage)
    if @new_harm(id, lacks[id], doing) is some((loss, activity)) {
      harms.push(Harm { id, loss, activity })
      @strandings[id] = :listed
    }

    if doing is none or lacks[id].not_running is none { @strandings[id] = :not_stranded }
  }

  for edit moves in @moves { moves = Moves {} }
  @has_any_moved = false
  harms
}

// What to list a machine for in this second, if anything. It's `doing` nothing if it's down by now,
// so nothing stops under a machine whose own stop took no time.
fn Judge.new_harm(self, id: Id, lack: Lack, doing: Activity?) -> (Loss, Activity)? {
  match @strandings[id] {
    :not_stranded => (:dependency(try lack.not_running), try doing)
    :listed => none
    :carried_over if lack.began_stopping is some(need) and doing is some(activity) =>
      (:dependency(need), activity)
    :carried_over if @moves[id].began_stopping => (:still_missing(try lack.gone_earlier), :stopping)
    :carried_over => none
  }
}

// What a machine is doing, if it's at work.
fn activity_of(node: Node, outage: Outage?) -> Activity? {
  match node.phase {
    :starting(_) => :starting
    :running if outage is some(cut) and node.news.outage?.began != cut.began => :unaware
    :running => :running
    :stopping(_) => :stopping
    :waiting | :off => none
  }
}

// Of all that a machine needs, even indirectly, the one that each kind of line would name.
data Lack {
  // For a first line: the first of its needs that isn't running as this second ends.
  not_running: Id? = none,

  // For `lost …` under a later outage: the first in the scenario that began to stop in this second.
  began_stopping: Id? = none,

  // For `began to stop without …`: the first of its needs that's not running now, and wasn't when
  // this second began.
  gone_earlier: Id? = none,
}

// Works out one machine's lack from those of its needs, which are in `lacks` already.
fn Judge.lack(self, needs: [Id], nodes: [Node], lacks: [Lack]) -> Lack {
  var lack = Lack {}
  for need in needs {
    moves = @moves[need]
    if moves.began_stopping { lack.began_stopping = least(lack.began_stopping, need) }
    if nodes[need].phase is not :running {
      was_running = moves.began_stopping and not moves.started
      lack.not_running = lack.not_running else need
      if not was_running { lack.gone_earlier = lack.gone_earlier else need }
    }

    lack.not_running = lack.not_running else lacks[need].not_running
    lack.began_stopping = least(lack.began_stopping, lacks[need].began_stopping)
    lack.gone_earlier = lack.gone_earlier else lacks[need].gone_earlier
  }

  lack
}
