import ./samples { at, series_of }

fn peak_start(start: Minute, cars: [Int?]) -> Minute? {
  busiest(series_of(start, 15, cars).full_hours())?.start
}

test "the peak hour needn't start on the hour" {
  expect peak_start(at(1, "07:00"), [1, 5, 5, 5, 5, 1]) == at(1, "07:15")
}

test "a tie goes to the earliest" {
  expect peak_start(at(1, "07:00"), [5, 1, 1, 1, 5]) == at(1, "07:00")
  expect peak_start(at(1, "07:00"), [0, 0, 0, 0, 0]) == at(1, "07:00")
}

test "an hour never bridges a gap, however busy it is" {
  expect peak_start(at(1, "07:00"), [90, 90, none, 90, 90, none, 1, 1, 1, 1]) == at(1, "08:30")
}

test "less than an hour of counts has no peak" {
  expect peak_start(at(1, "07:00"), []) is none
  expect peak_start(at(1, "07:00"), [9, 9, 9]) is none
}

test "an hour may cross midnight" {
  expect peak_start(at(1, "23:15"), [1, 5, 5, 5, 5]) == at(1, "23:30")
}

test "an hour's turning table has all of its traffic" (minutes: IntervalLength, seed: u8) {
  series = series_of(0, minutes, List.filled_by(62, position => some(position * seed % 17)))
  for hour in series.full_hours() {
    expect series.turns_in(hour).total().equivalents == hour.equivalents
  }
}
