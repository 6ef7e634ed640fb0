// ISO 8601 weeks, such as 2026-W05, and the numbers that stand for them.
import bytes { Bytes }
import time

// Weeks are counted from 0001-W01, so that neighbors differ by one even across a new year. The
// last is 9999-W52.
pub type Week = Int where 0 <= it <= 521_722

pub const last_year = 9999

pub type Year = Int where 1 <= it <= last_year

// A week's place in its year. Most years have no week 53.
pub type WeekNumber = Int where 1 <= it <= 53

// The day number of the Monday that begins week 0.
const first_monday = -719_162

// Returns none unless `text` is a week that exists, written as YYYY-Www.
pub fn parse(text: Str) -> Week? {
  (year_digits, some(week_digits)) = text.cut_text("-W") else return none
  year = weeks_of(try parse_year(year_digits))
  week = year.first + (try parse_week_number(week_digits)) - 1
  if week <= year.last { week } else { none }
}

pub fn parse_year(digits: Str) -> Year? {
  if digits.size == 4 { Year.of(try digits.parse_digits(10)) } else { none }
}

pub fn parse_week_number(digits: Str) -> WeekNumber? {
  if digits.size == 2 { WeekNumber.of(try digits.parse_digits(10)) } else { none }
}

// January 4 is always in a year's first week, and December 28 in its last.
pub fn weeks_of(year: Year) -> Period {
  Period {
    first: week_of(time.Date { year, month: 1, day: 4 }),
    last: week_of(time.Date { year, month: 12, day: 28 }),
  }
}

fn week_of(date: time.Date) -> Week { (date.day_number() - first_monday) / 7 }

pub fn name(week: Week) -> Text {
  (year, number) = monday(week).iso_week()
  "{year.zero_pad(4)}-W{number.zero_pad(2)}"
}

fn monday(week: Week) -> time.Date { time.Date.from_day_number(first_monday + 7 * week) }

// Consecutive weeks, including both ends.
pub data Period { first: Week, last: Week } where first <= last

pub Period is Bytes

pub const all_time = Period { first: 0, last: 521_722 }

pub fn Period.size(self) -> Int { @last - @first + 1 }

pub fn Period.has(self, week: Int) -> Bool { @first <= week <= @last }

pub spec fn Period.weeks(self) -> List<Int> { range_list(@first, @last + 1) }

pub Period is Shown {
  fn text(self) -> Text {
    if @first == @last { name(@first) } else { "{name(@first)}..{name(@last)}" }
  }
}

// A week as it's given on the command line.
pub data WeekName { week: Week }

pub WeekName is Shown {
  fn text(self) -> Text { name(@week) }
}

pub WeekName is FromText {
  misfit = "must be an ISO week, such as 2026-W05"

  fn read(text: Str) -> WeekName? { WeekName { week: try parse(text) } }
}
