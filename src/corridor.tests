import ./samples { at, series_of }

fn counted(day: Int, time: Str, cars: [Int?]) -> List<Hour> {
  series_of(at(day, time), 15, cars).full_hours()
}

fn steady(day: Int, time: Str, cars: Int) -> List<Hour> {
  counted(day, time, [cars, cars, cars, cars])
}

fn peak_starts(sites: [List<Hour>]) -> List<Minute> {
  peak = peak_hour(sites) else return []
  peak.hours.map(hour => hour.start)
}

test "the corridor's peak may be no site's own peak" {
  early = counted(1, "07:00", [10, 9, 5, 5, 9, 0])
  late = counted(1, "07:00", [0, 9, 5, 5, 9, 10])
  expect peak_starts([early, late]) == [at(1, "07:15"), at(1, "07:15")]
}

test "a gap at one site rules the hour out for all" {
  busy = counted(1, "07:00", [99, 1, 1, 1, 1])
  broken = counted(1, "07:00", [none, 1, 1, 1, 1])
  expect peak_starts([busy, broken]) == [at(1, "07:15"), at(1, "07:15")]
}

test "a tie goes to the earlier day, even if its hour is later in the day" {
  site = steady(1, "17:00", 5) + steady(2, "07:00", 5)
  expect peak_starts([site, site]) == [at(1, "17:00"), at(1, "17:00")]
}

test "days aren't mixed when one day covers every site" {
  twice = steady(1, "07:00", 99) + steady(2, "07:00", 1)
  expect peak_starts([twice, steady(2, "07:00", 1)]) == [at(2, "07:00"), at(2, "07:00")]
}

test "a site that was counted later joins the others' busiest day" {
  first = steady(1, "07:00", 6) + steady(2, "07:00", 5)
  second = steady(1, "07:00", 1) + steady(2, "07:00", 5)
  expect peak_starts([first, second, steady(9, "07:00", 1)])
    == [at(2, "07:00"), at(2, "07:00"), at(9, "07:00")]
}

test "a day that most sites share beats a busier one that fewer do" {
  twice = steady(1, "07:00", 99) + steady(2, "07:00", 1)
  expect peak_starts([twice, steady(2, "07:00", 1), steady(3, "07:00", 1)])
    == [at(2, "07:00"), at(2, "07:00"), at(3, "07:00")]
}

test "sites with no time of day in common have no peak" {
  expect peak_starts([steady(1, "07:00", 1), steady(1, "07:15", 1)]).is_empty()
  expect peak_starts([steady(1, "07:00", 1), []]).is_empty()
  expect peak_starts([]).is_empty()
}
