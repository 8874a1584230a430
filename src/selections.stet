// The hours that the user lets compete for the peak.
import time
import ./clock { Minute, Span, TimeOfDay, minutes_per_day, minutes_per_hour }

// A part of every day, which may run past midnight.
pub data Period { start: TimeOfDay, minutes: Int }
  where minutes_per_hour <= minutes <= minutes_per_day

pub Period is Shown {
  fn text(self) -> Text { Span { start: @start, end: @start + @minutes }.times() }
}

pub Period is FromText {
  misfit = "must be an hour or more, such as 07:00-09:00"

  fn read(text: Str) -> Period? {
    (from, some(to)) = text.cut('-') else return none
    start = try clock.parse_time(from)
    end = if to == "24:00" { 0 } else { try clock.parse_time(to) }
    minutes = if start < end { end - start } else { end + minutes_per_day - start }
    if minutes < minutes_per_hour { return none }
    Period { start, minutes }
  }
}

fn Period.contains(self, span: Span) -> Bool {
  clock.time_of(span.start - @start) + (span.end - span.start) <= @minutes
}

// With no dates, any date will do.
pub data Selection { period: Period? = none, dates: List<time.Date> = [] }

pub fn Selection.admits(self, span: Span) -> Bool {
  claim if span.end == span.start + 60 { result == @covers_hour(span.start) }
  claim if span.end == span.start + 1 { result == @covers_minute(span.start) }

  if @period is some(period) and not period.contains(span) { return false }
  @dates.is_empty() or [span.start, span.end - 1].all(minute => @dates.has(clock.date_of(minute)))
}

pub fn Selection.admits_part_of(self, span: Span) -> Bool {
  claim result == any minute in span.start..span.end { @covers_minute(minute) }

  for start in span.start..span.end {
    if @admits(Span { start, end: start + 1 }) { return true }
  }

  false
}

// The minute is within some day's period, and on a chosen date.
pub spec fn Selection.covers_minute(self, minute: Minute) -> Bool {
  opaque
  today = minute.floor_div(1440)
  is_in_period = if @period is some(period) {
    any day in today - 1..=today { 0 <= minute - (1440 * day + period.start) < period.minutes }
  } else {
    true
  }

  is_in_period and (@dates.is_empty() or any date in @dates { date.day_number() == today })
}

// The hour lies within one day's period, and each of its minutes is on a chosen date.
pub spec fn Selection.covers_hour(self, start: Minute) -> Bool {
  opaque
  is_in_period = if @period is some(period) {
    any day in start.floor_div(1440) - 1..=start.floor_div(1440) {
      opens = 1440 * day + period.start
      opens <= start and start + 60 <= opens + period.minutes
    }
  } else {
    true
  }

  is_in_period
    and (@dates.is_empty() or every minute in start..start + 60 {
      any date in @dates { date.day_number() == minute.floor_div(1440) }
    })
}

// Each phrase can follow the word "hours", as in "within 07:00-09:00".
pub fn Selection.phrases(self) -> List<Text> {
  var phrases = List<Text>()
  if @period is some(period) { phrases.push("within {period}") }
  if not @dates.is_empty() { phrases.push("on {@dates.map(date => "{date}").join(", ")}") }
  phrases
}

// Limits a statement about hours to the selected ones, since it may be false of the others.
pub fn Selection.qualify(self, statement: Str) -> Text {
  ([Text(statement)] + @phrases()).join(" ")
}
