// Checks which machines each warning names, and that it changes nothing else.
import random
import server/scenarios
import ./basements { Basement }
import ./expected_warnings
import ./main { expect_clean_run, expect_refusal, expect_unclean_run }
import ./setups { pair }
import ./simulation

fn warnings_of(text: Str) -> List<Text> { find(scenario.parse(text)) }

// Which machines are named.

test "machines with no link to the reader are named in the scenario's order" {
  setup = """
    machine tv stops in 5s needs hub
    machine nas stops in 1m
    machine hub stops in 5s
    machine store stops in 5s
    machine web stops in 5s needs nas store
    reader nas
    """
  expect warnings_of(setup) == ["no link to the reader: tv, hub"]
}

// The web server needs 1 + 5 s, 74 s of room by way of the NAS, and 10 s of margin.
test "a machine's need counts its slowest chain of dependencies, and exactly full is enough" {
  setup = """
    machine web stops in 5s starts in 1s needs switch nas
    machine nas stops in 1m needs switch
    machine switch stops in 10s
    reader switch
    margin 10s
    """
  risk = "needs more than a full battery"
  expect warnings_of("{setup}\nbattery 90s recharges in 1h") == []
  expect warnings_of("{setup}\nbattery 89s recharges in 1h") == ["{risk}: web"]
  expect warnings_of("{setup}\nbattery 19s recharges in 1h") == ["{risk}: web, nas, switch"]
  expect warnings_of("{setup}\ncut at 0s battery 1s") == []
}

// The NAS hears of the power only through the media server.
const relay = """
  machine pi stops in 10s
  machine nas stops in 1m
  machine media stops in 30s rides out 2m needs pi nas
  """

test "a machine may be cut off if every chain to the reader has `rides out` on it" {
  cut_off = "may be cut off by rides out"
  expect warnings_of("{relay}\nreader pi") == ["{cut_off}: nas"]
  expect warnings_of("{relay}\nreader pi\nmachine db stops in 1s needs pi nas") == []
  expect warnings_of("{relay}\nreader pi\nmachine db stops in 1s rides out 1h needs pi nas")
    == ["{cut_off}: nas"]
  expect warnings_of("{relay}\nreader pi\nmachine db stops in 1s rides out 1h needs nas")
    == ["{cut_off}: nas, db"]
}

test "a relay doesn't count if the machine or the reader needs it, even indirectly" {
  above = "{relay}\nmachine app stops in 1s needs media\nmachine web stops in 1s needs app"
  expect warnings_of("{above}\nreader pi") == ["may be cut off by rides out: nas"]
  expect warnings_of("{above}\nreader web") == []
}

test "warnings come in a fixed order, and an unlinked machine isn't called cut off" {
  expect warnings_of("machine tv stops in 1s\n{relay}\nreader pi")
    == ["may be cut off by rides out: nas", "no link to the reader: tv"]
  expect warnings_of("{relay}\nreader pi\nbattery 2m recharges in 1h")
    == ["may be cut off by rides out: nas", "needs more than a full battery: media"]
}

// What the command prints.

test "a machine that hears only through one with `rides out` draws a warning" with scenarios {
  input = """
    machine pi stops in 10s
    machine nas stops in 1m
    machine media stops in 30s rides out 2m needs pi nas
    reader pi
    cut at 0s battery 20m
    restore at 2m10s
    cut at 2m30s battery 20m
    """
  expected = """
    Outage 1: cut at 0:00:00, power back at 0:02:10
      Shutdown order:
        media  0:02:00 to 0:02:30  deadline 0:18:58  cut lasted too long
      Restart order: none
      Unclean stops: none

    Outage 2: cut at 0:02:30, battery empty at 0:22:30
      Shutdown order:
        pi  0:22:20 to 0:22:30  deadline 0:22:30  last safe moment
      Restart order: none
      Unclean stops:
        nas  0:22:30  lost power while running, with no word of the outage

    Stopped uncleanly: nas

    """
  expect_unclean_run(input, expected, warning: "may be cut off by rides out: nas")
}

test "a machine with no link to the reader draws a warning" with scenarios {
  input = """
    machine nas stops in 1m
    machine tv stops in 5s rides out 0s
    reader nas
    cut at 0s battery 10m
    restore at 1m
    """
  expected = """
    Outage 1: cut at 0:00:00, power back at 0:01:00
      Shutdown order: none
      Restart order: none
      Unclean stops: none

    No unclean stops.

    """
  expect_clean_run(input, expected, warning: "no link to the reader: tv")
}

test "a machine that needs a second more than a full battery draws a warning" with scenarios {
  input = """
    machine switch stops in 10s
    machine nas stops in 1m starts in 3m19s needs switch
    machine web stops in 1m starts in 3m18s needs switch
    reader switch
    battery 5m recharges in 10m
    cut at 0s
    restore at 10s
    """
  expected = """
    Outage 1: cut at 0:00:00, charge 0:05:00, power back at 0:00:10
      Shutdown order: none
      Restart order: none
      Unclean stops: none

    No unclean stops.

    """
  expect_clean_run(input, expected, warning: "needs more than a full battery: nas")
}

test "a refused scenario gets no warning" with scenarios {
  expect_refusal("{pair}machine tv stops in 5s\nrestore at 1m", "line 5: the power hasn't been cut")
}

// Generated basements.

// Up to eight machines with few links, so that news often has to pass through a dependent.
fn sparse_basement(seed: Int) -> Basement {
  var dice = random.new(seed), machines = List<basements.MachineLine>()
  count = 1 + dice.below(8)
  for id in 0..count {
    has_needs = id > 0 and dice.below(3) > 0
    needs: List<Text> = if has_needs { ["m{dice.below(id)}", "m{dice.below(id)}"] } else { [] }
    machines.push(basements.MachineLine { name: "m{id}", stop_time: dice.below(10), needs })
  }

  dice.shuffle(edit machines)
  Basement { machines, reader: "m{dice.below(count)}" }.with_ride_outs(seed)
}

test "the warnings are those of a model that tries every chain" (batch: u16) {
  for seed in basements.seeds(batch, 20) {
    setup = sparse_basement(seed).parse()
    lines = find(setup).map(line => "before-dark: warning: {line}\n")
    expect lines.join("") == expected_warnings.text(setup)
  }
}

// The harm that goes unmentioned. No shutdown is due in this cut, and no message is lost.
test "a machine that goes without readings in a long cut has been warned of" (batch: u16) {
  for seed in basements.seeds(batch, 20) {
    setup = scenario.parse("{sparse_basement(seed).text()}cut at 0s battery 1h\nrestore at 10m")
    named = find(setup).flat_map(line => line.replace(",", "").words().map(word => "{word}"))
    events = simulation.run(setup).events
    for id, name in setup.names {
      has_heard = events.any(event => event.what is :deadline_set(other, _) and other == id)
      gave_up = events.any(
        event => event.what is :began_stopping(other, :no_fresh_reading, _) and other == id
      )
      if gave_up or not has_heard { expect named.has(name) }
    }
  }
}

test "many sparse basements have a machine that may be cut off" {
  found = List.filled_by(200, seed => warnings_of(sparse_basement(seed).text()).join(""))
  expect found.count(lines => lines.contains("cut off")) >= 20
}
