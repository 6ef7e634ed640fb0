fn periods_of(season: Str, years: Str) -> Text? {
  periods = (try Season.read(season)).periods(try Years.read(years))
  periods.map(period => "{period}").join(" ")
}

test "a season includes both its ends, and one may stand alone" {
  expect periods_of("W23..W35", "1996..1997") == "1996-W23..1996-W35 1997-W23..1997-W35"
  expect periods_of(each("W23", "W23..W23"), each("2020", "2020..2020")) == "2020-W23"
}

test "a season that crosses the new year belongs to the year in which it starts" {
  expect periods_of("W48..W09", "2020") == "2020-W48..2021-W09"
  expect periods_of("W02..W01", "2019..2020") == "2019-W02..2020-W01 2020-W02..2021-W01"
}

test "W53 is the year's last week, and W52 leaves W53 out" {
  expect periods_of("W52..W53", "2019..2020") == "2019-W52 2020-W52..2020-W53"
  expect periods_of("W51..W52", "2020") == "2020-W51..2020-W52"
}

test "seasons reach both ends of the calendar" {
  expect periods_of("W01..W53", "0001") == "0001-W01..0001-W52"
  expect periods_of("W01..W53", "9999") == "9999-W01..9999-W52"
  expect periods_of("W52..W51", "9998") == "9998-W52..9999-W51"
}

test "a season or years that are written another way are refused" {
  expect Season.read(each("", "23", "W3", "w23", "W023", "W+3", "W00", "W54", "2020-W23")) is none
  expect Season.read(each("W23..", "..W35", "W23..35", "W23...W35", "W01..W02..W03")) is none
  expect Years.read(each("", "0000", "20", "10000", "+020", "2020..", "0000..2020")) is none
}

// Goes by the week's name alone. It's none if the week is in no year's season.
fn model_year(season: Season, week: Int) -> Int? {
  name = calendar.name(try calendar.Week.of(week))
  (year, number) = (try name[..4].to_int(), try name[6..].to_int())
  if season.first <= season.last {
    if season.first <= number <= season.last { year } else { none }
  } else if number >= season.first {
    year
  } else if number <= season.last {
    year - 1
  } else {
    none
  }
}

test "every season has just the weeks whose names fall in it" {
  // 2020 has 53 weeks, so seasons start in it, end in it, and miss it.
  years = Years { first: 2019, last: 2021 }
  for first in 1..=52 {
    for last in 1..=53 {
      season = Season { first, last }
      for at, period in season.periods(years) {
        for week in period.first - 1..=period.last + 1 {
          expect period.has(week) == (model_year(season, week) == years.first + at)
        }
      }
    }
  }
}
