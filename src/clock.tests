import ./samples { at }

test "times are read as spreadsheets write them" {
  expect parse_time(each("07:15", "7:15", "07:15:00")) == 435
  expect parse_time(each("", "715", "7:5", "24:00", "07:60", "07:15:30", "7:15 PM")) is none
}

test "a span names each day that it touches" {
  last_hour = Span { start: at(1, "23:00"), end: at(2, "00:00") }
  expect last_hour.describe() == "2026-09-01 23:00-24:00"

  overnight = Span { start: at(1, "23:30"), end: at(2, "00:30") }
  expect overnight.describe() == "2026-09-01 23:30 to 2026-09-02 00:30"
}

expect Span { start: -60, end: -30 }.describe() == "1969-12-31 23:00-23:30"
