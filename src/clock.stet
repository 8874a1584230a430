// Dates and times as a count sheet gives them: local, and to the minute.
import time

pub const minutes_per_hour = 60
pub const minutes_per_day = 1440

// Minutes since midnight.
pub type TimeOfDay = Int where 0 <= it < minutes_per_day

// A time on a particular day, in minutes since 1970 began.
pub type Minute = Int

// No minute from here on has a date.
pub const end_of_calendar: Minute =
  minute_at(time.Date { year: 9999, month: 12, day: 31 }, 0) + minutes_per_day

// From `start` up to `end`, which isn't included.
pub data Span { start: Minute, end: Minute }

pub fn minute_at(date: time.Date, time_of_day: TimeOfDay) -> Minute {
  claim date_of(result) == date and time_of(result) == time_of_day

  date.day_number() * minutes_per_day + time_of_day
}

// Days since 1970 began.
pub fn day_of(minute: Minute) -> Int {
  claim 1440 * result <= minute < 1440 * (result + 1)

  minute.floor_div(minutes_per_day)
}

pub fn date_of(minute: Minute) -> time.Date {
  claim result.day_number() == minute.floor_div(1440)

  time.Date.from_day_number(day_of(minute))
}

pub fn time_of(minute: Minute) -> TimeOfDay {
  claim 1440 * day_of(minute) + result == minute

  minute.floor_mod(minutes_per_day)
}

// Reads 07:15. Spreadsheets also write that as 7:15 or 07:15:00.
pub fn parse_time(text: Str) -> TimeOfDay? {
  padding = if text.find(':') == 1 { "0" } else { "" }
  parsed = try time.TimeOfDay.parse("{padding}{text}")
  if parsed.second != 0 or parsed.ms != 0 { return none }
  parsed.hour * minutes_per_hour + parsed.minute
}

fn time_text(minutes: Int) -> Text {
  "{(minutes / minutes_per_hour).zero_pad(2)}:{(minutes % minutes_per_hour).zero_pad(2)}"
}

// Just the times of day. A span that ends at midnight ends at 24:00.
pub fn Span.times(self, separator: Str = "-") -> Text {
  "{time_text(time_of(@start))}{separator}{time_text(time_of(@end - 1) + 1)}"
}

// Always has the date, and has both dates if the span runs past midnight.
pub fn Span.describe(self) -> Text {
  last_date = date_of(@end - 1)
  separator = if last_date == date_of(@start) { "-" } else { " to {last_date} " }
  "{date_of(@start)} {@times(separator)}"
}
