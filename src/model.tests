// Makes up surveys of the sample corridor, and works out their tables by brute force. It follows
// the spec and NOTES.md, and calls none of the program's code.
import random

// Times are in minutes since September 1 began. With `is_blank`, the trucks weren't counted.
pub data Row {
  site: Text,
  start: Int,
  minutes: Int,
  movement: Text,
  cars: Int,
  trucks: Int,
  bicycles: Int,
  is_blank: Bool,
}

const allowed: List<(Text, Text)> = [
  ("oak", "north,left north,straight north,right east,straight west,straight west,right"),
  ("elm", "east,left east,straight south,left south,right west,straight west,right"),
]

// Two nights of counting, each from 22:30.
const sessions = [1350, 4230]
const session_minutes = 150

pub fn survey(seed: u64) -> List<Row> {
  var rng = random.new(seed), rows = List<Row>()
  rarity = [1, 40][rng.below(2)]  // Where traffic is rare, hours often tie.
  for (site, movements) in allowed {
    minutes = [5, 15, 15, 30][rng.below(4)]
    for session in sessions {
      if rng.below(3) == 0 { continue }
      for step in 0..session_minutes / minutes {
        for movement in movements.words() {
          luck = rng.below(1500 / minutes)
          if luck == 0 { continue }
          limit = if rng.below(rarity) == 0 { 4 } else { 1 }
          rows.push(Row {
            site,
            start: session + step * minutes,
            minutes,
            movement,
            cars: rng.below(limit),
            trucks: rng.below(limit),
            bicycles: rng.below(limit),
            is_blank: luck == 1,
          })
        }
      }
    }
  }

  rng.shuffle(edit rows)
  rows
}

fn date(minute: Int) -> Text { "2026-09-0{1 + minute / 1440}" }

fn time(minute: Int) -> Text {
  "{(minute / 60 % 24).zero_pad(2)}:{(minute % 60).zero_pad(2)}"
}

pub fn Row.line(self) -> Text {
  trucks = if @is_blank { "" } else { "{@trucks}" }
  "{@site},{date(@start)},{time(@start)},{@minutes},{@movement},{@cars},{trucks},{@bicycles}\n"
}

data CountedHour { site: Text, start: Int, rows: List<Row> }

fn CountedHour.hundredths(self) -> Int {
  @rows.sum(row => 100 * row.cars + 230 * row.trucks + 25 * row.bicycles)
}

fn vehicles(rows: [Row]) -> Int { rows.sum(row => row.cars + row.trucks + row.bicycles) }

fn CountedHour.making(self, movements: Str) -> Int {
  vehicles(@rows.filter(row => movements.contains(row.movement)))
}

fn CountedHour.line(self) -> Text {
  end = @start + 60
  until = if end % 1440 == 0 {
    "-24:00"
  } else if date(end) == date(@start) {
    "-{time(end)}"
  } else {
    " to {date(end)} {time(end)}"
  }

  equivalents = "{@hundredths() / 100}.{(@hundredths() % 100).zero_pad(2)}"
  "{@site} {date(@start)} {time(@start)}{until} {vehicles(@rows)} {equivalents} "
}

// The hours in which each of the site's six movements was counted for sixty minutes.
fn counted_hours(rows: [Row], site: Str) -> List<CountedHour> {
  var found = List<CountedHour>()
  for session in sessions {
    for start in session..session + session_minutes by 5 {
      inside = rows.filter(row => {
        row.site == site
          and not row.is_blank
          and start <= row.start
          and row.start + row.minutes <= start + 60
      })

      if inside.sum(row => row.minutes) == 6 * 60 {
        found.push(CountedHour { site, start, rows: inside })
      }
    }
  }

  found
}

// `lines` has the beginnings of some of the report's lines, in order.
pub data Expected { lines: List<Text>, exit_code: Int, combines_days: Bool }

pub fn expected(rows: [Row]) -> Expected {
  at_oak = counted_hours(rows, "oak")
  at_elm = counted_hours(rows, "elm")
  var lines: List<Text> = [
    at_oak.max_by(hour => hour.hundredths())?.line() else "oak no fully counted hour",
    at_elm.max_by(hour => hour.hundredths())?.line() else "elm no fully counted hour",
    "Peak hour of the corridor",
  ]

  var pairs = List<(CountedHour, CountedHour)>()
  for time_of_day in 0..1440 by 5 {
    any_days = at_oak.filter(oak => oak.start % 1440 == time_of_day).flat_map(oak => {
      at_elm.filter(elm => elm.start % 1440 == time_of_day).map(elm => (oak, elm))
    })

    same_day = any_days.filter(((oak, elm)) => oak.start == elm.start)
    pairs += if same_day.is_empty() { any_days } else { same_day }
  }

  peak = pairs.min_by(
    ((oak, elm)) => (-oak.hundredths() - elm.hundredths(), min(oak.start, elm.start))
  ) else return Expected { lines, exit_code: 1, combines_days: false }
  (oak, elm) = peak
  lines += [
    oak.line(),
    elm.line(),
    "oak (east) elm (west) {oak.making("north,left west,straight")} {elm.making("west,straight west,right")} ",
    "elm (west) oak (east) {elm.making("east,straight south,left")} {oak.making("east,straight")} ",
  ]

  combines_days = oak.start != elm.start or date(oak.start) != date(oak.start + 59)
  Expected { lines, exit_code: 0, combines_days }
}
