// The same weeks of every year, such as W23..W35, and the years that they're asked about.
import ./calendar
import ./calendar { Period, Week, WeekNumber, Year }

// It includes both ends. W53 stands for the year's last week, so it can only be the end.
pub data Season { first: WeekNumber, last: WeekNumber }

// Consecutive years, including both ends.
pub data Years { first: Year, last: Year }

// If so, it belongs to the year in which it starts.
fn Season.crosses_new_year(self) -> Bool { @last < @first }

pub fn Season.can_start(self) -> Bool { @first <= 52 }

// Whether the last of the seasons ends within the calendar.
pub fn Season.fits(self, years: Years) -> Bool {
  years.last < calendar.last_year or not @crosses_new_year()
}

// Whether the week is in the season of `year`, going by its number in its own year.
spec fn Season.has(self, year: Year, week: Int) -> Bool {
  if @first <= @last {
    is_numbered(week, year, @first, @last)
  } else {
    is_numbered(week, year, @first, 53)
      or (year < calendar.last_year and is_numbered(week, year + 1, 1, @last))
  }
}

spec fn is_numbered(week: Int, year: Year, low: Int, high: Int) -> Bool {
  calendar.weeks_of(year).has(week) and low <= week - calendar.weeks_of(year).first + 1 <= high
}

// Its weeks in each of the years, in order.
pub fn Season.periods(self, years: Years) -> List<Period> {
  require @can_start(), @fits(years), years.first <= years.last
  claim result.size == years.last - years.first + 1
  claim every at, period in result {
    every week: Week { period.has(week) == @has(years.first + at, week) }
  }

  List.filled_by(years.last - years.first + 1, at => @period_in(years.first + at))
}

fn Season.period_in(self, year: Year) -> Period {
  starting = calendar.weeks_of(year)
  ending = if @crosses_new_year() { calendar.weeks_of(year + 1) } else { starting }
  Period { first: starting.first + @first - 1, last: min(ending.first + @last - 1, ending.last) }
}

pub Season is Shown {
  fn text(self) -> Text { "W{@first.zero_pad(2)}..W{@last.zero_pad(2)}" }
}

pub Season is FromText {
  misfit = "must be a week or two from W01 to W53, such as W23 or W23..W35"

  fn read(text: Str) -> Season? {
    (first, last) = text.cut_text("..")
    Season { first: try read_week(first), last: try read_week(last else first) }
  }
}

fn read_week(text: Str) -> WeekNumber? { calendar.parse_week_number(try text.strip_prefix("W")) }

pub Years is Shown {
  fn text(self) -> Text { "{@first.zero_pad(4)}..{@last.zero_pad(4)}" }
}

pub Years is FromText {
  misfit = "must be a year or two from 0001 to 9999, such as 2020 or 1996..2025"

  fn read(text: Str) -> Years? {
    (first, last) = text.cut_text("..")
    Years { first: try calendar.parse_year(first), last: try calendar.parse_year(last else first) }
  }
}
