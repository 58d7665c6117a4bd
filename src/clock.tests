test "times are read with or without seconds, and past midnight" {
  expect parse_time("9:05") == 9 * 3600 + 5 * 60
  expect parse_time("09:05:30") == 9 * 3600 + 5 * 60 + 30
  expect parse_time("24:10") == 24 * 3600 + 10 * 60
}

test "a malformed time is refused" {
  text = each("", "905", "9:5", "9:60", "9:05:60", "9:05:", "-1:00", "1:00:00:00", "10000:00")
  expect parse_time(text) is none
}

test "a time is printed as it was published" (time: Time) {
  expect parse_time(format_time(time)) == time
}

expect format_time(9 * 3600 + 300) == "09:05"
expect format_time(-30) == "-00:00:30"

test "a length of time needs its unit" {
  expect parse_seconds("90s") == 90 and parse_seconds("3m") == 180 and parse_seconds("1h") == 3600
  expect parse_seconds(each("", "90", "s", "-1s", "1.5m", "1ss", "9999999999999999h")) is none
}
