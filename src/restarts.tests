// Checks that every machine comes back once the power stays on, whatever was lost before.
import random
import ./basements
import ./rules
import ./scenario
import ./simulation

// Breaks one link for this long, at each message that's sent from the power's last return on.
fn check_each_loss(text: Str, seconds: Int) {
  setup = scenario.parse(text)
  restored = setup.power.last()?.at else panic("the power returns")
  for event in simulation.run(setup, records_messages: true).events {
    :sent(message, _) = event.what else continue
    if event.at < restored { continue }
    link = "from {setup.names[message.from]} to {setup.names[message.to]}"
    lossy = "{text}lose {link} at {event.at}s until {event.at + seconds}s"
    expect simulation.run(scenario.parse(lossy)).still_waiting == []
  }
}

test "no one lost message keeps a machine down" (batch: u16) {
  for index in 0..5 {
    check_each_loss(basements.aimed_scenario(Int(batch) * 5 + index), 1)
  }
}

test "no link that's broken for a minute keeps a machine down" (batch: u16) {
  for index in 0..5 {
    check_each_loss(basements.aimed_scenario(-1 - Int(batch) * 5 - index), 60)
  }
}

test "runs whose power changes just as a machine starts or stops keep the rules" (batch: u16) {
  for index in 0..10 {
    rules.check_rules(basements.aimed_scenario(Int(batch) * 10 + index))
  }
}

// With 10 s of patience in place of an hour, a chain of 40 stands for one of thousands.
test "a run whose faults all end isn't cut short, however far word has to go" (seed: u32) {
  var dice = random.new(seed), chain = "machine m0 stops in 0s\n"
  top = dice.below(40)
  for id in 1..=top {
    chain.add("machine m{id} stops in {dice.below(2)}s needs m{id - 1}\n")
  }

  chain.add("machine web stops in 9s rides out 0s needs m{top}\nreader m{dice.below(top + 1)}\n")
  outage = "cut at 0s battery 200s\nrestore at {1 + dice.below(2) * dice.below(250)}s\n"
  loss = "lose from {if dice.below(2) == 0 { "web" } else { "m{top}" }} at 5s until 300s"
  for text in [chain + outage + loss, basements.aimed_scenario(seed)] {
    setup = scenario.parse(text)
    expect simulation.run(setup, patience: 10).events == simulation.run(setup).events
  }
}
