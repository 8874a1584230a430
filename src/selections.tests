import ./samples { at }

fn admitted(selection: Selection, starts: [Str]) -> Text {
  starts
    .filter(start => selection.admits(Span { start: at(1, start), end: at(1, start) + 60 }))
    .join(" ")
}

test "a period reads back as it was written" {
  text = each("07:00-08:00", "22:00-02:00", "00:00-24:00", "18:00-24:00")
  expect Period.read(text).map(period => "{period}") == text
}

test "a period has room for an hour" {
  expect Period.read(each("07:00-07:59", "23:30-00:15", "07:00", "7-9", "")) is none
}

test "the whole hour must be within the period" {
  morning = Selection { period: Period.read("07:00-09:00") }
  expect admitted(morning, ["06:59", "07:00", "08:00", "08:01"]) == "07:00 08:00"

  night = Selection { period: Period.read("22:00-02:00") }
  expect admitted(night, ["21:45", "23:30", "01:00", "01:15", "12:00"]) == "23:30 01:00"
}

test "the whole hour must be on the chosen dates" {
  first = clock.date_of(at(1, "00:00"))
  second = clock.date_of(at(2, "00:00"))
  expect admitted(Selection { dates: [first] }, ["23:00", "23:15"]) == "23:00"
  expect admitted(Selection { dates: [second] }, ["23:00", "23:15"]) == ""
  expect admitted(Selection { dates: [first, second] }, ["23:00", "23:15"]) == "23:00 23:15"
}
