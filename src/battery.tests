import ./node { Outage }

const battery = Battery { full: 600, recharge_time: 7000 }

// The power fails at 100, with this much charge, and returns at 400.
fn outage(charge: Int) -> List<News> {
  [
    News { at: 100, outage: Outage { began: 100, dark: 100 + charge } },
    News { at: 400, outage: none },
  ]
}

test "a battery begins full, and drains by a second each second until it's empty" {
  expect battery.charge([], 0) == 600
  expect [99, 100, 101, 300, 399].map(now => battery.charge(outage(200), now))
    == [600, 200, 199, 0, 0]
}

test "a battery recharges from what was left, rounded down" {
  expect [400, 411, 412, 7399, 7400].map(now => battery.charge(outage(200), now))
    == [0, 0, 1, 599, 600]
  expect [400, 412, 9000].map(now => battery.charge(outage(350), now)) == [50, 51, 600]
}

test "a charge above full counts only until the power is back" {
  expect [399, 400].map(now => battery.charge(outage(2000), now)) == [1701, 600]
}
