import ./movements { Movement }
import ./samples { at, refusal, straight_road }
import ./volumes { Equivalents, Volume }
import ./turning { TurningTable }

// The traffic going east at one site, from 07:00 on a day of September.
data Count { vehicles: Int, equivalents: Equivalents, day: Int }

fn cars(vehicles: Int, day: Int = 1) -> Count {
  Count { vehicles, equivalents: Equivalents(vehicles), day }
}

fn road() -> Layout { layouts.parse(straight_road(["oak", "elm", "quay"])) }

fn balanced(counts: [Count], named: [Text] = [], growth: Growth = 0) -> List<BalancedSite> {
  layout = road()
  hours = List.filled_by(counts.size, site => {
    count = counts[site]
    start = at(count.day, "07:00")
    var turns = TurningTable()
    turns.add(
      Movement { from: :west, turn: :straight },
      Volume { vehicles: count.vehicles, equivalents: count.equivalents },
    )
    SiteHour {
      site: layout.sites[site],
      span: Span { start, end: start + 60 },
      turns,
      profile: [0],
    }
  })

  balance(layout, named, hours, growth)?.sites else panic("there's a peak")
}

fn eastbound(sites: [BalancedSite]) -> List<Int> {
  sites.map(site => site.estimate.turns.leaving(:east).vehicles)
}

test "the held site's numbers are carried along the road, with the traffic or against it" {
  counts = [cars(10), cars(30), cars(20)]
  expect eastbound(balanced(counts)) == [30, 30, 30]
  expect eastbound(balanced(counts, ["oak"])) == [10, 10, 10]
  expect eastbound(balanced(counts, ["quay"])) == [20, 20, 20]
}

test "car equivalents choose the held site, and a tie goes to the layout's first" {
  trucks = Count { vehicles: 10, equivalents: 30, day: 1 }
  expect balanced([cars(20), trucks, cars(30)]).map(site => site.held) == ["elm", "elm", "elm"]
}

test "a site that can't be balanced passes on the numbers that it's left with" {
  expect eastbound(balanced([cars(30), cars(0), cars(20)])) == [30, 0, 0]
}

test "the held site is chosen from the counts, even if another grows past it" {
  trucks = Count { vehicles: 4, equivalents: 5.5, day: 1 }
  sites = balanced([cars(5), trucks, cars(5)], growth: 10)
  expect sites.map(site => site.held) == ["elm", "elm", "elm"] and eastbound(sites) == [4, 4, 4]
}

test "car equivalents scale from the count, and not from their rounded growth" {
  count = Count { vehicles: 3, equivalents: 4.3, day: 1 }
  elm = balanced([cars(6), count, cars(6)], growth: 33.3)[1].estimate
  expect growing.grow(elm.counted, 33.3).turns.total() == Volume { vehicles: 4, equivalents: 5.73 }
  expect elm.turns.total() == Volume { vehicles: 8, equivalents: 11.47 }
}

test "a site has the hours of those on the way to the held site, and not of those beyond it" {
  sites = balanced([cars(30, day: 1), cars(20, day: 2), cars(10, day: 3)])
  starts = [at(1, "07:00"), at(2, "07:00"), at(3, "07:00")]
  for position, site in sites {
    expect site.spans.map(span => span.start) == starts[..position + 1]
  }
}

test "with no peak there's nothing to balance, but a bad hold is still refused" {
  expect balance(road(), ["oak"], none, 0) is none
  expect refusal(() => { _ = balance(road(), ["oak", "quay"], none, 0) })
    == "--hold names oak and quay, which are in the same group"
}
