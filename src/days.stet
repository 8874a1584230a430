// Tells the reader when a table combines counts from different days.
import time
import ./clock { Span }

// The days on which the spans were counted, in order. No span is longer than an hour.
fn counted_days(spans: [Span]) -> List<Int> {
  claim every span in spans {
    result.has(span.start.floor_div(1440)) and result.has((span.end - 1).floor_div(1440))
  }

  var days = List<Int>()
  for span in spans {
    days.push_unique(clock.day_of(span.start))
    days.push_unique(clock.day_of(span.end - 1))
  }

  days.sorted()
}

// The notes for a table that adds up or compares the counts of these spans.
pub fn notes(spans: [Span]) -> List<Text> {
  // A table only goes without a note if all of its counts begin and end on one day.
  claim if result.is_empty() {
    every first in spans {
      every last in spans {
        first.start.floor_div(1440) == (last.end - 1).floor_div(1440)
      }
    }
  }

  days = counted_days(spans)
  if days.size <= 1 { return [] }
  dates = days.map(day => "{time.Date.from_day_number(day)}")
  ["DIFFERENT DAYS: this table combines counts from {dates.join(", ")}."]
}
