const basement = """
  machine web stops in 1m30s needs nas switch nas  # These are declared below.
  machine nas stops in 1m needs switch

  machine switch stops in 0s
  reader nas
  """

// The mistake that these lines make after the basement's five.
fn mistake_in(lines: Str) -> Text {
  _ = parse("{basement}\n{lines}") catch mistake {
    return if mistake.line is some(line) { "{line}: {mistake.message}" } else { mistake.message }
  }

  "none"
}

test "machines are numbered in the order that they're declared" {
  scenario = parse(basement)
  expect scenario.names == ["web", "nas", "switch"]
  expect scenario.machines == [
    Machine { id: 0, stop_time: 90, margin: 30, needs: [1, 2], is_reader: false },
    Machine { id: 1, stop_time: 60, margin: 30, needs: [2], is_reader: true },
    Machine { id: 2, stop_time: 0, margin: 30, needs: [], is_reader: false },
  ]

  expect parse("\u{feff}margin 2m\r\n{basement}").machines.all(machine => machine.margin == 120)
}

test "a scenario keeps its reader, who needs whom, and the links both ways" {
  scenario = parse(basement)
  expect scenario.reader == 1
  expect scenario.needs.to_lists() == [[1, 2], [2], []]
  expect scenario.links.to_lists().map(neighbors => neighbors.sorted()) == [[1, 2], [0, 2], [0, 1]]
}

test "a start time comes between the stop time and the needs" {
  expect parse("{basement}\nmachine tv stops in 1s starts in 2m needs nas").machines[3]
    == Machine { id: 3, stop_time: 1, start_time: 120, margin: 30, needs: [1], is_reader: false }
  expect mistake_in("machine tv stops in 1s starts 2m") == `6: expected "in", but found "2m"`
}

test "`rides out` comes after any start time, and before the needs" {
  start = each("", "starts in 5s")
  tv = parse("{basement}\nmachine tv stops in 1s {start} rides out 2m needs nas").machines[3]
  expect tv.ride_out_time == 120 and tv.needs == [1]
  expect mistake_in("machine tv stops in 1s rides 2m") == `6: expected "out", but found "2m"`
  expect mistake_in("machine tv stops in 1s rides out 2m starts in 5s")
    == `6: expected the end of the line, but found "starts"`
}

test "the reader can't have `rides out`, whichever line comes first" {
  machine = "machine pi stops in 1s rides out {each("0s", "100h")}"
  expect parse(each("reader pi\n{machine}", "{machine}\nreader pi")) fails Mistake {
    line: none,
    message: `pi reads the battery, so it can't have "rides out"`,
  }
}

test "a battery's time counts from the line that gives it" {
  power = "cut at 1m battery 10m\nestimate at 2m battery 1m\nrestore at 1h\ncut at 2h battery 0s"
  expect parse("{basement}\n{power}").power == [
    News { at: 60, outage: Outage { began: 60, dark: 660 } },
    News { at: 120, outage: Outage { began: 60, dark: 180 } },
    News { at: 3600, outage: none },
    News { at: 7200, outage: Outage { began: 7200, dark: 7200 } },
  ]
}

test "with a battery line anywhere, a cut gets the charge held then, unless it gives its own" {
  power = "cut at 1m\nrestore at 9m\ncut at 19m\nrestore at 20m\ncut at 21m battery 1h"
  line = "battery 10m recharges in 100m"
  scenario = parse(each("{line}\n{basement}\n{power}", "{basement}\n{power}\n{line}"))
  expect scenario.battery == Battery { full: 600, recharge_time: 6000 }
  expect scenario.power.filter_map(change => change.outage.map(outage => outage.dark - change.at))
    == [600, 180, 3600]
}

test "mistakes in the battery" {
  line = "battery 1s recharges in 100h"
  expect mistake_in(each(line, "battery 100h recharges in 1s")) == "none"
  expect mistake_in("{line}\n{line}") == "7: there can only be one battery"
  expect mistake_in("battery 1m") == `6: expected "recharges" at the end of the line`
  expect mistake_in("{line} flat") == `6: expected the end of the line, but found "flat"`
  expect mistake_in("cut at 1m") == `6: expected "battery" at the end of the line`
  expect mistake_in("{line}\ncut at 0s\nestimate at 1s")
    == `8: expected "battery" at the end of the line`

  time = each("0s", "100h1s")
  expect mistake_in(each("battery {time} recharges in 1h", "battery 1h recharges in {time}"))
    == "6: expected a time such as 45s or 1h30m (from 1s to 100h), but found \"{time}\""
}

test "with a battery line, every machine has to be within 30 links of the reader" {
  // The links run down and up by turns.
  var zigzag = "battery 1m recharges in 1h\nreader m0\n"
  for id in 0..16 {
    zigzag.add("machine m{2 * id} stops in 1s\n")
    if id < 15 {
      zigzag.add("machine m{2 * id + 1} stops in 1s needs m{2 * id} m{2 * id + 2}\n")
    }
  }

  expect parse(zigzag).machines.size == 31
  expect parse("{zigzag}machine far stops in 1s needs m30 m29").machines.size == 32
  expect parse("{zigzag}machine far stops in 1s needs m30\nmachine tv stops in 1s") fails Mistake {
    line: none,
    message: "no path of 30 links or fewer takes the charge to far, tv",
  }
}

test "mistakes in the setup" {
  expect mistake_in("mashine tv") == `6: a line can't begin with "mashine"`
  expect mistake_in("machine") == "6: a machine needs a name"
  expect mistake_in("machine t\u{1b}v stops in 1s") == "6: this name can't be printed"
  expect mistake_in("machine nas stops in 1s") == "6: there's already a machine named nas"
  expect mistake_in("machine tv") == `6: expected "stops" at the end of the line`
  expect mistake_in("machine tv stops in 5")
    == `6: expected a time such as 45s or 1h30m (100h at most), but found "5"`
  expect mistake_in("machine tv stops in 5s needs dns")
    == `6: expected the name of a machine in this scenario, but found "dns"`
  expect mistake_in("machine tv stops in 5s nas")
    == `6: expected the end of the line, but found "nas"`
  expect mistake_in("reader web") == "6: there can only be one reader"
  expect mistake_in("machine tv stops in 1s needs tv") == "no order can work, since tv needs tv"
  expect mistake_in("machine a stops in 1s needs b\nmachine b stops in 1s needs a")
    == "no order can work, since a needs b needs a"
  expect parse("") fails Mistake { line: none, .. }
}

test "mistakes in the outages" {
  cut = "cut at 1m battery 1m"
  expect mistake_in(each("restore at 1m", "estimate at 1m battery 1m"))
    == "6: the power hasn't been cut"
  expect mistake_in("{cut}\ncut at 2m battery 1m") == "7: the power is already off"
  expect mistake_in("{cut}\nrestore at 1m")
    == "7: this has to be later than the last change, at 0:01:00"
  expect mistake_in("{cut}\nestimate at 2m battery 1m") == "none"
  expect mistake_in("{cut}\nestimate at 2m1s battery 1m")
    == "7: the battery has already run out, at 0:02:00"
}

test "each time has a limit, which a longer one's mistake gives" {
  (line, hours) = each(
    ("machine tv stops in TIME", 100),
    ("machine tv stops in 1s starts in TIME", 100),
    ("machine tv stops in 1s rides out TIME", 100),
    ("margin TIME", 100),
    ("cut at 0s battery TIME", 100),
    ("cut at 0s battery 1m\nestimate at 1s battery TIME", 100),
    ("delay TIME", 100),
    ("cut at TIME battery 1m", 10000),
    ("cut at 9999h battery 2h\nestimate at TIME battery 1m", 10000),
    ("cut at 0s battery 1m\nrestore at TIME", 10000),
    ("lose at TIME", 10000),
    ("lose until TIME", 10000),
    ("delay 1s at TIME", 10000),
    ("delay 1s until TIME", 10000),
  )

  for time in ["{hours}h", "{hours - 1}h59m60s", "{hours * 3600}s"] {
    expect mistake_in(line.replace("TIME", time)) == "none"
  }

  number = 5 + line.lines().size
  for time in ["{hours}h1s", "{hours * 3600 + 1}s", "999999h", "99999999999999999999h"] {
    expect mistake_in(line.replace("TIME", time))
      == "{number}: expected a time such as 45s or 1h30m ({hours}h at most), but found \"{time}\""
  }
}

test "each part of a fault may be left out" {
  faults = "lose\nlose 20% from web to nas at 1m until 2m\ndelay 5m 50% to switch\nseed 7"
  scenario = parse("{basement}\n{faults}")
  expect scenario.seed == 7
  expect scenario.faults == [
    Fault { effect: :lose },
    Fault { effect: :lose, share: 20, from: 0, to: 1, at: 60, until: 120 },
    Fault { effect: :delay(300), share: 50, to: 2 },
  ]
}

test "mistakes in the faults" {
  expect mistake_in("lose 101%") == `6: expected a share from 0% to 100%, but found "101%"`
  expect mistake_in("lose at 1m until 1m") == "6: this has to end after it begins"
  expect mistake_in("lose from tv to nas\nmachine tv stops in 1s")
    == "6: tv sends nothing to nas, since neither needs the other"
}
