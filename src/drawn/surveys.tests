// Makes up surveys for the model: a corridor, its weights, its counts and the command's options.
// It calls none of the program's code.
import random { Rng }

pub const compass: List<Text> = ["north", "east", "south", "west"]

pub data Route { from: Text, turn: Text, to: Text }

pub const routes: List<Route> = [
  Route { from: "north", turn: "left", to: "east" },
  Route { from: "north", turn: "straight", to: "south" },
  Route { from: "north", turn: "right", to: "west" },
  Route { from: "east", turn: "left", to: "south" },
  Route { from: "east", turn: "straight", to: "west" },
  Route { from: "east", turn: "right", to: "north" },
  Route { from: "south", turn: "left", to: "west" },
  Route { from: "south", turn: "straight", to: "north" },
  Route { from: "south", turn: "right", to: "east" },
  Route { from: "west", turn: "left", to: "north" },
  Route { from: "west", turn: "straight", to: "east" },
  Route { from: "west", turn: "right", to: "south" },
]

// Times are in minutes since the first of these dates began.
pub const dates: List<Text> = ["2026-12-30", "2026-12-31", "2027-01-01", "2027-01-02"]

pub fn date(minute: Int) -> Text { dates[minute / 1440] }

pub fn time(minute: Int) -> Text {
  "{(minute / 60 % 24).zero_pad(2)}:{(minute % 60).zero_pad(2)}"
}

pub fn tenths(units: Int) -> Text { "{units / 10}.{units % 10}" }
pub fn hundredths(units: Int) -> Text { "{units / 100}.{(units % 100).zero_pad(2)}" }

// `weight` is in hundredths of a car.
pub data Class { name: Text, weight: Int, is_heavy: Bool }

// There's a count for each class, which is none for a blank.
pub data Row { route: Route, counts: List<Int?> }
pub data Interval { start: Int, rows: List<Row> }

// The intervals are in order of time.
pub data Site {
  id: Text,
  legs: List<Text>,
  entry_only: List<Text> = [],
  exit_only: List<Text> = [],
  banned: List<Route> = [],
  minutes: Int,
  intervals: List<Interval> = [],
}

pub fn Site.allows(self, route: Route) -> Bool {
  can_enter = @legs.has(route.from) and not @exit_only.has(route.from)
  can_leave = @legs.has(route.to) and not @entry_only.has(route.to)
  can_enter and can_leave and not @banned.has(route)
}

// `site` is a position among the survey's sites.
pub data End { site: Int, leg: Text }

// `period` is a start and an end, which may be past midnight. `tolerance` and `growth` are in
// tenths of a percent. `driveways` has the positions of the links that have them.
pub data Survey {
  sites: List<Site>,
  links: List<(End, End)>,
  classes: List<Class>,
  period: (Int, Int)? = none,
  dates: List<Text> = [],
  tolerance: Int?,
  own_peaks: Bool = false,
  driveways: List<Int>,
  balance: Bool,
  holds: List<Text>,
  growth: Int? = none,
}

fn pick<T: Copy>(edit rng: Rng, choices: [T]) -> T { choices[rng.below(choices.size)] }
fn one_in(edit rng: Rng, chances: Int) -> Bool { rng.below(chances) == 0 }

// The surveys with seeds below this have all of the hard cases, as variety.tests checks.
pub const standard_count = 250
pub const network_count = 400

pub fn draw(seed: u64) -> Survey {
  var rng = random.new(seed)
  classes = draw_classes(edit rng)

  // Counting starts at the same times on each of three days, and from 22:30 it passes midnight.
  times: List<Int> = pick(edit rng, [[420], [1350], [420, 1350]])
  traffic = pick(edit rng, Traffic.all)
  var sites = List<Site>()
  for id in ["oak", "elm", "ash", "fir"].first_items(pick(edit rng, [1, 2, 3, 3, 4, 4])) {
    var site = draw_site(edit rng, id)
    usual_day = if one_in(edit rng, 30) { none } else { some(rng.below(3)) }
    for day in 0..3 {
      if usual_day != day and not one_in(edit rng, 3) { continue }
      for time_of_day in times {
        late = if one_in(edit rng, 30) { 5 } else { 0 }
        site.intervals += draw_session(edit rng, site, 1440 * day + time_of_day + late, traffic)
      }
    }

    sites.push(site)
  }

  period_start = times[0] + pick(edit rng, [-60, 0, 15, 30])
  period = (period_start, period_start + pick(edit rng, [60, 90, 120, 1440]))
  chosen_dates = dates.filter(_ => not one_in(edit rng, 4))
  links = draw_links(edit rng, sites)
  Survey {
    sites,
    links,
    classes,
    period: if one_in(edit rng, 3) { period } else { none },
    dates: if one_in(edit rng, 3) { chosen_dates } else { [] },
    tolerance: pick(edit rng, [none, some(0), some(333), some(500), some(1000)]),
    own_peaks: one_in(edit rng, 3),
    driveways: draw_driveways(edit rng, links.size),
    balance: one_in(edit rng, 2),
    holds: [],
  }
}

// A survey in which each site's counting pauses once, with a period that opens or closes near one
// end of a pause.
pub fn draw_patchy(seed: u64) -> Survey {
  var rng = random.new(~seed), survey = draw(seed), edges = List<Int>()
  for edit site in survey.sites {
    if site.intervals.is_empty() { continue }
    resumed = rng.below(site.intervals.size)
    pause = pick(edit rng, [0, 1, 30, 60, 61, 120])
    edges += [site.intervals[resumed].start, site.intervals[resumed].start + pause]
    for edit interval in site.intervals[resumed..] { interval.start += pause }
  }

  if not edges.is_empty() and not one_in(edit rng, 4) {
    edge = pick(edit rng, edges) + pick(edit rng, [-1, 0, 1])
    opens = (edge - pick(edit rng, [0, 180])) % 1440
    survey.period = (opens, opens + 180)
  }

  survey
}

// A survey to balance. It has more sites and fewer counts, and its links may branch or form loops.
pub fn draw_network(seed: u64) -> Survey {
  var rng = random.new(seed)
  classes = draw_classes(edit rng)
  time_of_day = pick(edit rng, [420, 420, 1350])
  traffic = pick(edit rng, Traffic.all)
  var sites = List<Site>()
  for id in ["oak", "elm", "ash", "fir", "yew", "bay", "box"].first_items(1 + rng.below(7)) {
    var site = Site { ..draw_site(edit rng, id), minutes: 60 }
    day = pick(edit rng, [0, 0, 0, 1, 2])
    site.intervals = draw_session(edit rng, site, 1440 * day + time_of_day, traffic)
    sites.push(site)
  }

  var links = List<(End, End)>()
  for site in 1..sites.size {
    try_link(edit rng, edit links, sites, site)
    if one_in(edit rng, 10) { try_link(edit rng, edit links, sites, site) }
  }

  rng.shuffle(edit links)
  var holds = List.filled_by(pick(edit rng, [0, 0, 0, 1, 1, 2]), _ => pick(edit rng, sites).id)
  if one_in(edit rng, 25) { holds.push("gum") }
  Survey {
    sites,
    links,
    classes,
    tolerance: pick(edit rng, [none, some(0), some(333), some(500), some(1000)]),
    driveways: draw_driveways(edit rng, links.size),
    balance: true,
    holds,
  }
}

pub fn draw_growing_network(seed: u64) -> Survey {
  var rng = random.new(~seed)
  any_growth = rng.below(1001)
  Survey {
    ..draw_network(seed),
    growth: pick(edit rng, [0, 1, 100, 500, 1000, any_growth, any_growth]),
  }
}

// Links a site to any earlier one, if both have a leg that's free.
fn try_link(edit rng: Rng, edit links: List<(End, End)>, sites: [Site], later: Int) {
  var ends = List<End>()
  for site in [rng.below(later), later] {
    free = sites[site].legs
      .map(leg => End { site, leg })
      .filter(end => links.all(link => link.0 != end and link.1 != end))
    if free.is_empty() { return }
    ends.push(pick(edit rng, free))
  }

  rng.shuffle(edit ends)
  links.push((ends[0], ends[1]))
}

fn draw_driveways(edit rng: Rng, links: Size) -> List<Int> {
  List.filled_by(links, link => Int(link)).filter(_ => one_in(edit rng, 4))
}

fn draw_classes(edit rng: Rng) -> List<Class> {
  [
    Class { name: "car", weight: 100, is_heavy: false },
    Class { name: "truck", weight: pick(edit rng, [100, 230, 10000]), is_heavy: true },
    Class { name: "bicycle", weight: pick(edit rng, [0, 25]), is_heavy: one_in(edit rng, 5) },
  ]
}

fn draw_site(edit rng: Rng, id: Str) -> Site {
  loop {
    legs = compass.filter(_ => not one_in(edit rng, 4))
    site = Site {
      id,
      legs,
      entry_only: legs.filter(_ => one_in(edit rng, 8)),
      exit_only: legs.filter(_ => one_in(edit rng, 8)),
      banned: routes.filter(
        route => legs.has(route.from) and legs.has(route.to) and one_in(edit rng, 8)
      ),
      minutes: pick(edit rng, [3, 5, 5, 10, 12, 15, 15, 15, 15, 20, 30, 60]),
    }

    if routes.any(route => site.allows(route)) { return site }
  }
}

// Most sites are linked to the one before them, by any legs that are free.
fn draw_links(edit rng: Rng, sites: [Site]) -> List<(End, End)> {
  var links = List<(End, End)>(), used = List<End>()
  for site in 1..sites.size {
    if one_in(edit rng, 4) { continue }
    free =
      sites[site - 1].legs.map(leg => End { site: site - 1, leg }).filter(end => not used.has(end))
    earlier = pick(edit rng, free)
    later = End { site, leg: pick(edit rng, sites[site].legs) }
    used.push(later)
    links.push(if one_in(edit rng, 2) { (earlier, later) } else { (later, earlier) })
  }

  links
}

// One in `rarity` rows has any vehicles. Where traffic is rare, hours and days often tie.
table Traffic | rarity: Int | most: Int {
  rare        | 150         | 1
  light       | 8           | 2
  steady      | 1           | 30
  extreme     | 2           | 100_000
}

// Two hours of counts, with a few blanks, lost rows and lost intervals.
fn draw_session(edit rng: Rng, site: Site, first: Int, traffic: Traffic) -> List<Interval> {
  var intervals = List<Interval>()
  for start in first..first + 120 by site.minutes {
    mishap_odds = 4000 / site.minutes
    var rows = List<Row>()
    for route in routes {
      is_allowed = site.allows(route)
      is_written = if is_allowed { not one_in(edit rng, mishap_odds) } else { one_in(edit rng, 20) }
      if not is_written { continue }

      is_possible = site.legs.has(route.from) and site.legs.has(route.to)
      has_traffic = is_possible and one_in(edit rng, traffic.rarity)
      most = if has_traffic { traffic.most } else { 0 }
      var counts = List.filled_by(3, _ => some(rng.below(most + 1)))
      if one_in(edit rng, if is_allowed { mishap_odds } else { 3 }) { counts[rng.below(3)] = none }
      rows.push(Row { route, counts })
    }

    if not rows.is_empty() and not one_in(edit rng, mishap_odds / 4) {
      intervals.push(Interval { start, rows })
    }
  }

  intervals
}

fn quoted(names: [Text]) -> Text { names.map(name => "\"{name}\"").join(", ") }

fn Site.json(self) -> Text {
  legs = @legs.map(leg => "\"{leg}\": \"{leg.upper_ascii()} Street\"")
  banned = @banned.map(route => "\{\"from\": \"{route.from}\", \"turn\": \"{route.turn}\"}")
  """
    \{"id": "{@id}", "name": "The {@id}", "legs": \{{legs.join(", ")}}, "banned": [{banned.join(", ")}],
     "entry_only": [{quoted(@entry_only)}], "exit_only": [{quoted(@exit_only)}]}
    """
}

fn Survey.end_json(self, end: End) -> Text {
  "\{\"site\": \"{@sites[end.site].id}\", \"leg\": \"{end.leg}\"}"
}

fn Survey.link_json(self, link: Int) -> Text {
  (from, to) = @links[link]
  more = if @driveways.has(link) { `, "driveways": true` } else { "" }
  "\{\"from\": {@end_json(from)}, \"to\": {@end_json(to)}{more}}"
}

// The counts are shuffled, and split between two files.
pub fn Survey.files(self) -> List<(Text, Text)> {
  sites = @sites.map(site => site.json()).join(", ")
  links = List.filled_by(@links.size, link => @link_json(link))
  weights = @classes.map(class => {
    "{class.name},{hundredths(class.weight)},{if class.is_heavy { "yes" } else { "no" }}\n"
  })

  var lines = List<Text>()
  for site in @sites {
    for interval in site.intervals {
      when = "{date(interval.start)},{time(interval.start)},{site.minutes}"
      for row in interval.rows {
        counts = row.counts.map(count => count.map(known => "{known}") else "")
        lines.push("{site.id},{when},{row.route.from},{row.route.turn},{counts.join(",")}\n")
      }
    }
  }

  var rng = random.new(0)
  rng.shuffle(edit lines)
  header = "site,date,start,minutes,from,turn,car,truck,bicycle\n"
  [
    (
      "layout.json",
      "\{\"corridor\": \"Mill\", \"sites\": [{sites}], \"links\": [{links.join(", ")}]}",
    ),
    ("weights.csv", "class,weight,heavy\n{weights.join("")}"),
    ("first.csv", header + lines[..lines.size / 2].join("")),
    ("second.csv", header + lines[lines.size / 2..].join("")),
  ]
}

pub fn Survey.arguments(self) -> Text {
  var arguments = "--layout layout.json --weights weights.csv first.csv second.csv"
  if @period is some((start, end)) { arguments.add(" --period {time(start)}-{time(end)}") }
  for chosen in @dates { arguments.add(" --date {chosen}") }
  if @tolerance is some(units) { arguments.add(" --tolerance {tenths(units)}") }
  if @own_peaks { arguments.add(" --own-peaks") }
  if @balance { arguments.add(" --balance") }
  for id in @holds { arguments.add(" --hold {id}") }
  if @growth is some(units) { arguments.add(" --growth {tenths(units)}") }
  arguments
}
