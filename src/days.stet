// Days of the calendar, as the clerk types and reads them.
import time { Date }

// A count of days since 1 January 1970, so that counting backward is a subtraction.
pub type Day = time.DayNumber

const weekday_names = ["Mon", "Tue", "Wed", "Thu", "Fri", "Sat", "Sun"]

// The Thai calendar counts years from 543 BC. A typed year from 2400 on is taken to be in it.
const buddhist_era_offset = 543
const first_buddhist_year = 2400

// Returns text such as "Thu 7 Jan 2027".
pub fn text(day: Day) -> Text {
  date = Date.from_day_number(day)
  "{weekday_names[date.weekday() - 1]} {short_text(day)} {date.year}"
}

// Returns text such as "7 Jan".
pub fn short_text(day: Day) -> Text {
  date = Date.from_day_number(day)
  "{date.day} {time.month_names[date.month - 1].first_bytes(3)}"
}

// Returns text that `parse` reads back, such as "7/1/2027".
pub fn as_typed(day: Day) -> Text {
  date = Date.from_day_number(day)
  "{date.day}/{date.month}/{date.year}"
}

// Reads 14/2/2027, 14/2/2570, 2027-02-14, or +38 or -3 for days from today. With no year, 14/2 is
// the first such day in the twelve months that begin at `earliest`.
pub fn parse(typed: Str, today: Day, earliest: Day) -> Day? {
  if typed.starts_with("+") or typed.starts_with("-") {
    return Day.of(today + try i16.of(try typed.to_int()))
  }

  date = match typed.split_in(separators).list() {
    [year, month, day] if typed.has('-') => try date_of(year, month, day)
    [day, month, year] => try date_of(year, month, day)
    [day, month] if typed.has('/') => try next_date(month, day, Date.from_day_number(earliest))
    else => return none
  }

  date.day_number()
}

const separators = ascii_set("/-")

// A year needs all four digits, since 70 could be in either calendar.
fn date_of(year: Str, month: Str, day: Str) -> Date? {
  number = try year.parse_digits(10)
  western_year = if number >= first_buddhist_year { number - buddhist_era_offset } else { number }
  if not 1000 <= western_year < first_buddhist_year { return none }
  date_in(western_year, month, day)
}

fn next_date(month: Str, day: Str, earliest: Date) -> Date? {
  if date_in(earliest.year, month, day) is some(date) and date >= earliest { return date }
  date = try date_in(earliest.year + 1, month, day)
  if (date.month, date.day) < (earliest.month, earliest.day) { date } else { none }
}

fn date_in(year: Int, month: Str, day: Str) -> Date? {
  Date.of(year, try month.parse_digits(10), try day.parse_digits(10))
}
