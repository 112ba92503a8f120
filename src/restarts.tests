// Checks that every machine comes back once the power stays on, whatever was lost before.
import ./basements
import ./rules
import ./scenario
import ./simulation

// Breaks one link for this long, at each message that's sent from the power's last return on.
fn check_each_loss(text: Str, seconds: Int) {
  setup = scenario.parse(text)
  restored = setup.power.last()?.at else panic("the power returns")
  for event in simulation.run(setup, records_messages: true).events {
    :sent(message, _) = event.what else continue
    if event.at < restored { continue }
    link = "from {setup.names[message.from]} to {setup.names[message.to]}"
    lossy = "{text}lose {link} at {event.at}s until {event.at + seconds}s"
    expect simulation.run(scenario.parse(lossy)).still_waiting == []
  }
}

test "no one lost message keeps a machine down" (batch: u16) {
  for index in 0..5 {
    check_each_loss(basements.aimed_scenario(Int(batch) * 5 + index), 1)
  }
}

test "nor does a link that's broken for a minute" (batch: u16) {
  for index in 0..5 {
    check_each_loss(basements.aimed_scenario(-1 - Int(batch) * 5 - index), 60)
  }
}

test "runs whose power changes just as a machine starts or stops keep the rules" (batch: u16) {
  for index in 0..10 {
    rules.check_rules(basements.aimed_scenario(Int(batch) * 10 + index))
  }
}
