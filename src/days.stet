// Tells the reader when a table combines counts from different days.
import time
import ./clock { Span }

// The days on which the spans were counted, in order. No span is longer than an hour.
fn counted_days(spans: [Span]) -> List<Int> {
  claim every span in spans {
    result.has(span.start.floor_div(1440)) and result.has((span.end - 1).floor_div(1440))
  }

  claim every day in result { is_touched(spans, day) }
  claim every late in 0..result.size {
    every early in 0..late { result[early] < result[late] }
  }

  var days = List<Int>()
  for span in spans {
    invariant every late in 0..days.size {
      every early in 0..late { days[early] != days[late] }
    }

    days.push_unique(clock.day_of(span.start))
    days.push_unique(clock.day_of(span.end - 1))
  }

  days.sorted()
}

// The notes for a table that adds up or compares the counts of these spans.
pub fn notes(spans: [Span]) -> List<Text> {
  // Counts from one day get no note, and others get one that names just their dates.
  claim result.is_empty() == are_on_one_day(spans)
  claim result.size <= 1 and are_disclosed(result, spans)

  days = counted_days(spans)
  if days.size <= 1 { return [] }
  dates = days.map(day => time.Date.from_day_number(day))
  prove are_dates_of(dates, spans)
  ["DIFFERENT DAYS: this table combines counts from {dates.map(date => "{date}").join(", ")}."]
}

// If the spans aren't all on one day, one of a table's notes says so, and names their dates.
pub spec fn are_disclosed(notes: [Text], spans: [Span]) -> Bool {
  are_on_one_day(spans) or any note in notes { names_dates_of(note, spans) }
}

pub spec fn are_on_one_day(spans: [Span]) -> Bool {
  every first in spans {
    every last in spans {
      first.start.floor_div(1440) == (last.end - 1).floor_div(1440)
    }
  }
}

spec fn names_dates_of(note: Text, spans: [Span]) -> Bool {
  opaque
  any dates: List<time.Date> {
    listed = dates.map(date => "{date}").join(", ")
    are_dates_of(dates, spans)
      and note == "DIFFERENT DAYS: this table combines counts from {listed}."
  }
}

// `dates` has each date on which a span begins or ends, once and in order, and no other.
spec fn are_dates_of(dates: [time.Date], spans: [Span]) -> Bool {
  days = dates.map(date => Int(date.day_number()))
  (every day in days { is_touched(spans, day) })
    and (every span in spans {
      days.has(span.start.floor_div(1440)) and days.has((span.end - 1).floor_div(1440))
    })
    and every late in 0..days.size {
      every early in 0..late { days[early] < days[late] }
    }
}

spec fn is_touched(spans: [Span], day: Int) -> Bool {
  any span in spans {
    day == span.start.floor_div(1440) or day == (span.end - 1).floor_div(1440)
  }
}
