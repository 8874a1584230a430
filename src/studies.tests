import ./clock { Minute }
import ./samples { at, series_of, straight_road }

// An hour of even traffic from each start, with that many cars in each quarter.
fn steady(counted: [(Minute, Int)]) -> Series {
  intervals =
    counted.flat_map(((start, cars)) => series_of(start, 15, [cars, cars, cars, cars]).intervals)
  Series { minutes: 15, intervals }
}

// When the compared hour starts at each end of oak's link to elm, and then of elm's to quay.
fn compared_starts(oak: Series, elm: Series, quay: Series) -> List<(Minute, Minute)?> {
  layout = layouts.parse(straight_road(["oak", "elm", "quay"]))
  counted = [oak, elm, quay]
  sites = List.filled_by(3, site => SiteCounts {
    site: layout.sites[site],
    series: counted[site],
    gaps: [],
  })

  analyze(sites, layout.links, Selection {}).comparisons.map(comparison => {
    comparison.hours.map(pair => (pair.from.span.start, pair.to.span.start))
  })
}

test "a pair's peak may be neither site's own, and an uncounted site costs only its own link" {
  oak = series_of(at(1, "07:00"), 15, [10, 9, 5, 5, 9, 0])
  elm = series_of(at(1, "07:00"), 15, [0, 9, 5, 5, 9, 10])
  expect compared_starts(oak, elm, steady([])) == [(at(1, "07:15"), at(1, "07:15")), none]
}

test "a pair's tie goes to the earlier day, even if its hour is later in the day" {
  site = steady([(at(1, "17:00"), 5), (at(2, "07:00"), 5)])
  expect compared_starts(site, site, steady([]))[0] == (at(1, "17:00"), at(1, "17:00"))
}

test "each pair has its own hour, and only mixes days if it shares none at that time" {
  oak = steady([(at(1, "07:00"), 1), (at(2, "07:00"), 9)])
  elm = steady([(at(3, "07:00"), 1), (at(3, "16:00"), 1)])
  quay = steady([(at(1, "16:00"), 99), (at(3, "16:00"), 1)])
  expect compared_starts(oak, elm, quay)
    == [(at(2, "07:00"), at(3, "07:00")), (at(3, "16:00"), at(3, "16:00"))]
}

test "the corridor's peak is used if there is one, even where a pair has a busier hour" {
  site = steady([(at(1, "07:00"), 1), (at(2, "07:00"), 99), (at(2, "16:00"), 99)])
  quay = steady([(at(1, "07:00"), 1)])
  expect compared_starts(site, site, quay)[0] == (at(1, "07:00"), at(1, "07:00"))
}
