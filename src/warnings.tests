fn warnings_of(text: Str) -> List<Text> { find(scenario.parse(text)) }

test "machines with no link to the reader are named in the scenario's order" {
  setup = """
    machine tv stops in 5s needs hub
    machine nas stops in 1m
    machine hub stops in 5s
    machine store stops in 5s
    machine web stops in 5s needs nas store
    reader nas
    """
  expect warnings_of(setup) == ["no link to the reader: tv, hub"]
}

// The web server needs 1 + 5 s, 74 s of room by way of the NAS, and 10 s of margin.
test "a machine's need counts its slowest chain of dependencies, and exactly full is enough" {
  setup = """
    machine web stops in 5s starts in 1s needs switch nas
    machine nas stops in 1m needs switch
    machine switch stops in 10s
    reader switch
    margin 10s
    """
  risk = "needs more than a full battery"
  expect warnings_of("{setup}\nbattery 90s recharges in 1h") == []
  expect warnings_of("{setup}\nbattery 89s recharges in 1h") == ["{risk}: web"]
  expect warnings_of("{setup}\nbattery 19s recharges in 1h") == ["{risk}: web, nas, switch"]
  expect warnings_of("{setup}\ncut at 0s battery 1s") == []
}
