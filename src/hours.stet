// The hours that a site has fully counted, and the busiest of them.
import ./clock { Minute, Span, minutes_per_hour }
import ./movements { Movement }
import ./turning { TurningTable }
import ./volumes { Equivalents }

pub type IntervalLength = Int where 1 <= it <= minutes_per_hour and minutes_per_hour % it == 0

// An interval in which every movement was counted.
pub data Interval { start: Minute, turns: TurningTable }

pub fn Interval.equivalents(self) -> Equivalents {
  claim result.units == @turns.hundredths()

  @turns.total().equivalents
}

// A site's fully counted intervals, in order of time. There may be gaps between them.
pub data Series { minutes: IntervalLength, intervals: List<Interval> }

// Each interval ends before any later one starts.
pub spec fn Series.is_in_order(self) -> Bool {
  every late in 0..@intervals.size {
    every early in 0..late { @intervals[early].start + @minutes <= @intervals[late].start }
  }
}

// An hour of a Series, which begins with the interval at position `first`.
pub data Hour { first: Size, start: Minute, equivalents: Equivalents }

pub fn Hour.span(self) -> Span { Span { start: @start, end: @start + minutes_per_hour } }

fn Series.per_hour(self) -> Size { minutes_per_hour / @minutes }

// Sixty minutes of intervals begin at `first`, and each starts as the one before it ends.
pub spec fn begins_full_hour(series: Series, first: Int) -> Bool {
  end = first + 60 / series.minutes
  0 <= first and end <= series.intervals.size and every at in first + 1..end {
    series.intervals[at].start == series.intervals[at - 1].start + series.minutes
  }
}

// The intervals of the hour that begins at `first`.
pub spec fn Series.hour_at(self, first: Int) -> [Interval] {
  if begins_full_hour(self, first) { @intervals[first..first + 60 / @minutes] } else { [] }
}

// That hour's car equivalents, in hundredths of a car.
pub spec fn Series.hundredths_at(self, first: Int) -> Int {
  @hour_at(first).sum(interval => interval.turns.hundredths())
}

pub spec fn Series.has_hour(self, hour: Hour) -> Bool {
  begins_full_hour(self, hour.first)
    and hour.start == @intervals[hour.first].start
    and hour.equivalents.units == @hundredths_at(hour.first)
}

// An hour has just the intervals that start within its sixty minutes, and the last ends with it.
pub proof fn hour_has_its_intervals(series: Series, first: Int) {
  require series.is_in_order(), begins_full_hour(series, first)

  spec start = series.intervals[first].start
  spec end = first + 60 / series.minutes
  claim series.intervals[end - 1].start + series.minutes == start + 60
  claim every at, interval in series.intervals {
    (first <= at < end) == (start <= interval.start < start + 60)
  }

  prove every at in first..end {
    series.intervals[at].start == start + (at - first) * series.minutes
  }
}

fn Series.hour_from(self, first: Size) -> Hour? {
  claim (result is not none) == begins_full_hour(self, first)
  claim if result is some(hour) {
    hour.first == first
      and @has_hour(hour)
      and @intervals_in(hour).size * @minutes == 60
      and hour.equivalents == @intervals_in(hour).sum(interval => interval.equivalents())
  }

  end = first + @per_hour()
  if end > @intervals.size { return none }
  for at in first + 1..end {
    if @intervals[at].start != @intervals[at - 1].start + @minutes { return none }
  }

  equivalents = @intervals[first..end].sum(interval => interval.equivalents())
  Hour { first, start: @intervals[first].start, equivalents }
}

pub fn Series.full_hours(self) -> List<Hour> {
  claim every hour in result { @hour_from(hour.first) == hour and @has_hour(hour) }
  claim every first in 0..@intervals.size {
    if begins_full_hour(self, first) {
      any hour in result { hour.first == first }
    }
  }

  claim every first in 0..@intervals.size {
    if @hour_from(first) is some(hour) { result.has(hour) }
  }

  claim every late in 0..result.size {
    every early in 0..late { result[early].first < result[late].first }
  }

  var hours = List<Hour>()
  for first in 0..@intervals.size {
    if @hour_from(first) is some(hour) { hours.push(hour) }
  }

  hours
}

pub fn busiest(hours: [Hour]) -> Hour? {
  claim (result is none) == hours.is_empty()
  claim if result is some(peak) {
    hours.has(peak) and every hour in hours {
      hour.equivalents < peak.equivalents
        or (hour.equivalents == peak.equivalents and peak.start <= hour.start)
    }
  }

  hours.min_by(hour => (-hour.equivalents, hour.start))
}

pub fn Series.intervals_in(self, hour: Hour) -> [Interval] {
  @intervals[hour.first..hour.first + @per_hour()]
}

pub fn Series.turns_in(self, hour: Hour) -> TurningTable {
  claim if @has_hour(hour) { is_sum_of(result, @hour_at(hour.first)) }

  // The table has just the traffic for which its hour was chosen.
  claim if @has_hour(hour) { result.hundredths() == hour.equivalents.units }

  var turns = TurningTable()
  intervals = @intervals_in(hour)
  for done, interval in intervals {
    invariant is_sum_of(turns, intervals[..done])
    invariant turns.hundredths() == intervals[..done].sum(each => each.turns.hundredths())

    turns.add_table(interval.turns)
  }

  turns
}

// Each movement has the traffic that made it in these intervals.
pub spec fn is_sum_of(turns: TurningTable, intervals: [Interval]) -> Bool {
  every movement: Movement {
    volumes.is_sum(
      turns.volume(movement),
      intervals.map(interval => interval.turns.volume(movement)),
    )
  }
}
