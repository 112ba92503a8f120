test "a time has hours, minutes and seconds, in that order" {
  expect parse("0s") == 0 and parse("90s") == 90 and parse("10m") == 600
  expect parse("1h2m3s") == 3723 and parse("10000h") == 36_000_000
  expect parse(each("", "5", "s", "1s2m", "1m1m", "-5s", "+5s", "1.5m", "5ms", "1m5")) is none
  expect parse(each("10000h1s", "36000001s", "4294967296s", "1193047h", "99999999999999999999h"))
    is none
}

expect [0, 59, 3723, 360_000, -61].map(clock)
  == ["0:00:00", "0:00:59", "1:02:03", "100:00:00", "-0:01:01"]
