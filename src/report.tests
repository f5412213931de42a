test "a pause is shown in the units that suit it" {
  expect clock_time(0) == "0 ms" and clock_time(999) == "< 1 ms" and clock_time(1000) == "1 ms"
  expect clock_time(999_999) == "999 ms" and clock_time(1_000_000) == "1.0 s"
  expect clock_time(59_999_999) == "59.9 s" and clock_time(60_000_000) == "1 min 0 s"
  expect clock_time(3_599_999_999) == "59 min 59 s" and clock_time(3_660_000_000) == "1 h 1 min"
}

expect counted(1, "card") == "1 card" and counted(2500, "card") == "2,500 cards"
