import ./samples { at }

fn hour(day: Int, start: Str) -> Span { Span { start: at(day, start), end: at(day, start) + 60 } }

expect notes([]).is_empty()
expect notes([hour(1, "00:00"), hour(1, "23:00")]).is_empty()

test "each day is named once, in order" {
  expect notes([hour(9, "07:00"), hour(1, "07:00"), hour(9, "07:00")])
    == ["DIFFERENT DAYS: this table combines counts from 2026-09-01, 2026-09-09."]
}

test "an hour that crosses midnight combines two days" {
  expect notes([hour(1, "23:01")])
    == ["DIFFERENT DAYS: this table combines counts from 2026-09-01, 2026-09-02."]
}
