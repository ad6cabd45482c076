test "a period may pass midnight, or last a whole day" {
  expect parse_period("6:00-14:30") == Span { start: 360, end: 870 }
  expect parse_period("22:00-06:00") == Span { start: 1320, end: 1800 }
  expect parse_period("16:00-24:00") == Span { start: 960, end: 1440 }
  expect parse_period("06:00-06:00") == Span { start: 360, end: 1800 }
}

test "a malformed period is refused" {
  text =
    each("", "06:00", "06:00-", "6-14", "06:60-07:00", "06:00-24:01", "06:0-07:00", "+6:00-7:00")
  expect parse_period(text) is none
}

test "a length needs a unit" {
  expect parse_length("90m") == 90 and parse_length("2h") == 120 and parse_length("1h30m") == 90
  expect parse_length(each("", "90", "h", "m", "1h30", "-5m", "1.5h", "99999999999h")) is none
}

test "a length that's printed reads back" (minutes: u32) {
  expect parse_length(format_length(minutes)) == minutes
}

expect format_time(25 * 60 + 5) == "01:05"

expect marked_spans([true, true, false, false, true])
  == [Span { start: 0, end: 2 }, Span { start: 4, end: 5 }]
