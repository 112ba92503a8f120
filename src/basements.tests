// Makes up scenarios. Their times are short and close together, so that events collide.
import random { Rng }

// Up to six machines, each linked to an earlier one. They're declared in any order.
pub fn machines(edit dice: Rng) -> Text {
  count = 1 + dice.below(6)
  var lines = List<Text>()
  for id in 0..count {
    var needs = ""
    for other in 0..id {
      if dice.below(3) == 0 { needs.add(" m{other}") }
    }

    if id > 0 { needs = " needs m{dice.below(id)}{needs}" }
    stop_time = dice.choice([0, 1, 2, 5, 20]) else panic("there are choices")
    lines.push("machine m{id} stops in {stop_time}s{needs}\n")
  }

  // A second root, such as storage beside the switch, is reached only through a dependent.
  if count > 1 and dice.below(2) == 0 {
    lines[count - 1] = lines[count - 1].replace("\n", " store\n")
    lines.push("machine store stops in {dice.below(20)}s\n")
  }

  dice.shuffle(edit lines)
  "{lines.join("")}reader m{dice.below(count)}\nmargin {dice.below(3) * dice.below(10)}s\n"
}

fn pause(edit dice: Rng) -> Int {
  1 + dice.below(if dice.below(2) == 0 { 4 } else { 80 })
}

// Up to four outages, which may be close together or too much for the battery. All of them end.
pub fn outages(edit dice: Rng) -> Text {
  var text = "", now = dice.below(3)
  for _ in 0..1 + dice.below(4) {
    var dark = now + dice.below(100)
    text.add("cut at {now}s battery {dark - now}s\n")
    now += pause(edit dice)
    while now <= dark and dice.below(2) == 0 {
      dark = now + dice.below(100)
      text.add("estimate at {now}s battery {dark - now}s\n")
      now += pause(edit dice)
    }

    text.add("restore at {now}s\n")
    now += pause(edit dice)
  }

  text
}

// Up to four faults, which begin no sooner than `from`. All of them end.
pub fn faults(edit dice: Rng, from: Int) -> Text {
  var text = "seed {dice.below(1000)}\n"
  for _ in 0..dice.below(5) {
    effect = if dice.below(2) == 0 { "lose" } else { "delay {dice.below(200)}s" }
    share = dice.choice([20, 60, 100]) else panic("there are choices")
    link = dice.choice(["", "from m0", "to m0"]) else panic("there are choices")
    at = from + dice.below(2) * dice.below(200)
    text.add("{effect} {share}% {link} at {at}s until {at + 1 + dice.below(300)}s\n")
  }

  text
}

pub fn any_scenario(seed: Int) -> Text {
  var dice = random.new(seed)
  machines(edit dice) + outages(edit dice) + faults(edit dice, 0)
}
