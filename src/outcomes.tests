// Runs a fixed case in the simulator, and gives what happened with each machine by its name.
import ./harm { Activity }
import ./node { Id, StopReason }
import ./scenario { Scenario }
import ./setups
import ./simulation { Run }

pub data Outcome { setup: Scenario, run: Run }

pub type NamedLoss = power | dependency(Text) | still_missing(Text)

pub fn outcome_of(text: Str, records_messages: Bool = false) -> Outcome {
  setup = scenario.parse(text)
  Outcome { run: simulation.run(setup, records_messages), setup }
}

// Adds these lines to the basement that most cases use.
pub fn run_basement(lines: Str, records_messages: Bool = false) -> Outcome {
  outcome_of(setups.basement + lines, records_messages)
}

// For comparing with events, which hold ids.
pub fn Outcome.id(self, name: Str) -> Id {
  @setup.names.find_where(other => other == name) else panic("no machine is named {name}")
}

fn Outcome.name(self, id: Id) -> Text { @setup.names[id] }

// When each stop began.
pub fn Outcome.stops(self) -> List<(Int, Text, StopReason)> {
  @run.events.filter_map(event => {
    :began_stopping(id, reason, _) = event.what else return none
    (event.at, @name(id), reason)
  })
}

// When each start ended.
pub fn Outcome.starts(self) -> List<(Int, Text)> {
  @run.events.filter_map(event => {
    :started(id) = event.what else return none
    (event.at, @name(id))
  })
}

pub fn Outcome.unclean(self) -> List<(Int, Text, NamedLoss, Activity)> {
  @run.events.filter_map(event => {
    :unclean(id, loss, activity) = event.what else return none
    named: NamedLoss = match loss {
      :power => :power
      :dependency(need) => :dependency(@name(need))
      :still_missing(need) => :still_missing(@name(need))
    }

    (event.at, @name(id), named, activity)
  })
}

pub fn Outcome.harmed(self) -> List<Text> { @run.harmed().map(id => @name(id)) }

pub fn Outcome.still_waiting(self) -> List<Text> { @run.still_waiting.map(id => @name(id)) }
