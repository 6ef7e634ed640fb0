test "the first and last weeks" {
  expect parse("0001-W01") == 0
  expect parse("9999-W52") == 521_722
}

test "weeks run on across a new year, after week 52 or 53" {
  expect parse("2025-W52").map(week => name(week + 1)) == "2026-W01"
  expect parse("2026-W52").map(week => name(week + 1)) == "2026-W53"
  expect parse("2026-W53").map(week => name(week + 1)) == "2027-W01"
}

test "a week that doesn't exist, or is written another way, is refused" {
  expect parse(each("2025-W53", "2026-W00", "2026-W54", "0000-W52", "9999-W53")) is none
  expect parse(each("", "2026-W5", "26-W05", "2026-w05", "2026-W+5", "2026-01-29")) is none
}

test "a week's name reads back" (week: Week) { expect parse(name(week)) == week }

test "each year runs from its W01 to just before the next year's" {
  var next = 0
  for year in 1..=last_year {
    weeks = weeks_of(year)
    expect weeks.first == next and name(weeks.first) == "{year.zero_pad(4)}-W01"
    next = weeks.last + 1
  }

  expect next == all_time.last + 1
}
