// Works out a survey's tables by brute force, in whole numbers. It follows the spec, README.md and
// NOTES.md, and calls none of the program's code.
import ./surveys { End, Interval, Route, Row, Site, Survey, date, hundredths, routes, tenths, time }

// Cells are separated by bars, and the first row has the headings.
pub data Table { title: Text, notes: List<Text> = [], rows: List<Text> = [] }

pub data Expected { tables: List<Table>, exit_code: Int }

pub fn expected(survey: Survey) -> Expected {
  if refusal(survey) is not none { return Expected { tables: [], exit_code: 2 } }

  competing = survey.sites.map(site => competing_hours(survey, site))
  own_peaks = competing.map(hours => hours.min_by(hour => (-hour.equivalents(), hour.start)))
  peak = corridor_peak(competing)

  var tables: List<Table> = [
    introduction(survey),
    own_peak_table(survey, own_peaks),
    corridor_table(survey, peak),
    neighbor_table(survey, competing, peak),
  ]

  if peak is some(hours) and not survey.own_peaks {
    tables += hours.map(hour => turning_table(hour, "The corridor's peak hour"))
  } else {
    for own in own_peaks {
      if own is some(hour) { tables.push(turning_table(hour, "The site's own peak hour")) }
    }
  }

  if survey.balance { tables += balance_tables(survey, peak) }
  tables.push(coverage_table(survey))
  Expected { tables, exit_code: if peak is none { 1 } else { 0 } }
}

// What one row adds to an hour, `offset` minutes into it. Equivalents are in hundredths of a car.
// A correction comes from balancing or growth, and not from a row.
pub data Flow {
  offset: Int,
  route: Route,
  vehicles: Int,
  heavy: Int,
  equivalents: Int,
  is_correction: Bool = false,
}

pub data Hour { site: Site, start: Int, flows: List<Flow> }

fn vehicles(flows: [Flow]) -> Int { flows.sum(flow => flow.vehicles) }
fn equivalents(flows: [Flow]) -> Int { flows.sum(flow => flow.equivalents) }
pub fn Hour.equivalents(self) -> Int { equivalents(@flows) }
fn Hour.making(self, route: Route) -> List<Flow> { @flows.filter(flow => flow.route == route) }
fn Hour.entering(self, leg: Str) -> List<Flow> { @flows.filter(flow => flow.route.from == leg) }
fn Hour.leaving(self, leg: Str) -> List<Flow> { @flows.filter(flow => flow.route.to == leg) }

fn missing(site: Site, interval: Interval) -> List<Route> {
  counted = interval.rows.filter(row => not row.counts.has(none)).map(row => row.route)
  routes.filter(route => site.allows(route) and not counted.has(route))
}

fn weigh(survey: Survey, row: Row, offset: Int) -> Flow {
  var flow = Flow { offset, route: row.route, vehicles: 0, heavy: 0, equivalents: 0 }
  for position, class in survey.classes {
    count = row.counts[position] else 0
    flow.vehicles += count
    flow.equivalents += count * class.weight
    if class.is_heavy { flow.heavy += count }
  }

  flow
}

fn is_selected(survey: Survey, start: Int, end: Int) -> Bool {
  is_on_dates = survey.dates.has(date(start)) and survey.dates.has(date(end - 1))
  if not survey.dates.is_empty() and not is_on_dates { return false }
  (opens, closes) = survey.period else return true
  [-1, 0, 1, 2, 3].any(day => 1440 * day + opens <= start and end <= 1440 * day + closes)
}

pub fn competing_hours(survey: Survey, site: Site) -> List<Hour> {
  full = site.intervals.filter(interval => missing(site, interval).is_empty())
  var hours = List<Hour>()
  for start in full.map(interval => interval.start) {
    var flows = List<Flow>(), counted_minutes = 0
    for interval in full {
      if interval.start < start or interval.start + site.minutes > start + 60 { continue }
      counted_minutes += site.minutes
      flows += interval.rows.map(row => weigh(survey, row, interval.start - start))
    }

    if counted_minutes == 60 and is_selected(survey, start, start + 60) {
      hours.push(Hour { site: Site { ..site, intervals: [] }, start, flows })
    }
  }

  hours
}

// At each time of day, the days are ranked, and hand their hours to the sites that have none yet.
pub fn corridor_peak(competing: [List<Hour>]) -> List<Hour>? {
  var candidates = List<List<Hour>>()
  for time_of_day in Set.of(competing[0].map(hour => hour.start % 1440)) {
    by_day = List.filled_by(surveys.dates.size, day => {
      competing.flat_map(hours => hours.filter(hour => hour.start == 1440 * day + time_of_day))
    })

    // The sort is stable, so the earlier of two days that tie stays first.
    ranked = by_day.sorted_by(hours => (-hours.size, -hours.sum(hour => hour.equivalents())))
    offered = ranked.flat_map(hours => hours)
    chosen = competing.filter_map(hours => {
      id = (try hours.first()).site.id
      offered.first_where(hour => hour.site.id == id)
    })

    if chosen.size == competing.size { candidates.push(chosen) }
  }

  candidates.min_by(hours => {
    (-hours.sum(hour => hour.equivalents()), hours.map(hour => hour.start).sorted()[0])
  })
}

fn rounded(numerator: Int, denominator: Int) -> Int {
  numerator / denominator + Int(2 * (numerator % denominator) >= denominator)
}

fn percent(part: Int, whole: Int) -> Text {
  if whole == 0 { "-" } else { "{tenths(rounded(1000 * part, whole))}%" }
}

fn heavy_share(flows: [Flow]) -> Text { percent(flows.sum(flow => flow.heavy), vehicles(flows)) }

fn end_time(end: Int) -> Text {
  if end % 1440 == 0 { "24:00" } else { time(end) }
}

fn dated(start: Int, end: Int) -> Text {
  until = if date(end - 1) == date(start) { "-" } else { " to {date(end - 1)} " }
  "{date(start)} {time(start)}{until}{end_time(end)}"
}

fn day_notes(hours: [Hour]) -> List<Text> {
  touched = surveys.dates.filter(day => {
    hours.any(hour => date(hour.start) == day or date(hour.start + 59) == day)
  })

  if touched.size <= 1 { return [] }
  ["DIFFERENT DAYS: this table combines counts from {touched.join(", ")}."]
}

fn introduction(survey: Survey) -> Table {
  classes = survey.classes.map(class => {
    "{class.name} {hundredths(class.weight)}{if class.is_heavy { " (heavy)" } else { "" }}"
  })

  var notes: List<Text> = ["Car equivalents: {classes.join(", ")}."]
  if survey.period is some((start, end)) {
    notes.push("Only hours within {time(start)}-{end_time(end)} are considered.")
  }

  if not survey.dates.is_empty() {
    notes.push("Only hours on {survey.dates.join(", ")} are considered.")
  }

  Table { title: "Mill", notes }
}

// The peak hour factor and the busiest part.
fn peaking(hours: [Hour]) -> Text {
  var step = 1
  while hours.any(hour => step % hour.site.minutes != 0) { step += 1 }
  length = if 15 % step == 0 { 15 } else { step }

  flows = hours.flat_map(hour => hour.flows)
  var most = 0, start = 0
  for offset in 0..=60 - length by step {
    traffic = equivalents(flows.filter(flow => offset <= flow.offset < offset + length))
    if traffic > most { (most, start) = (traffic, hours[0].start + offset) }
  }

  if most == 0 or length == 60 { return "-|-" }
  factor = rounded(100 * equivalents(flows) * length, most * 60)
  mark = if length == 15 { "" } else { " ({length} min)" }
  "{hundredths(factor)}{mark}|{time(start)}-{end_time(start + length)}"
}

const peak_headings = "Site|Hour|Vehicles|Car equiv.|Heavy|PHF|Busiest part"

fn traffic_cells(hours: [Hour]) -> Text {
  flows = hours.flat_map(hour => hour.flows)
  "{vehicles(flows)}|{hundredths(equivalents(flows))}|{heavy_share(flows)}|{peaking(hours)}"
}

fn peak_row(hour: Hour) -> Text {
  "{hour.site.id}|{dated(hour.start, hour.start + 60)}|{traffic_cells([hour])}"
}

fn limits(survey: Survey) -> Text {
  var text = ""
  if survey.period is some((start, end)) { text.add(" within {time(start)}-{end_time(end)}") }
  if not survey.dates.is_empty() { text.add(" on {survey.dates.join(", ")}") }
  text
}

fn own_peak_table(survey: Survey, peaks: [Hour?]) -> Table {
  var rows: List<Text> = [peak_headings]
  for position, site in survey.sites {
    rows.push(peaks[position].map(peak_row) else "{site.id}|no fully counted hour{limits(survey)}")
  }

  notes = day_notes(peaks.filter_map(peak => peak)) + gap_notes(survey)
  Table { title: "Peak hour of each site", notes, rows }
}

fn corridor_table(survey: Survey, peak: List<Hour>?) -> Table {
  title = "Peak hour of the corridor"
  hours = peak else return Table {
    title,
    notes: ["There's none: no hour of the day is fully counted at every site{limits(survey)}."],
  }

  start = hours[0].start
  is_mixed = hours.any(hour => hour.start != start)
  when = if is_mixed {
    "mixed days {time(start)}-{end_time(start + 60)}"
  } else {
    dated(start, start + 60)
  }

  sum = "Sum of sites|{when}|{traffic_cells(hours)}"
  notes = day_notes(hours) + gap_notes(survey)
  Table { title, notes, rows: [peak_headings] + hours.map(peak_row) + [sum] }
}

// The hour that would be the corridor's if a link's two sites were the only ones.
pub fn pair_peak(one: End, other: End, competing: [List<Hour>]) -> List<Hour>? {
  corridor_peak([competing[one.site], competing[other.site]])
}

fn neighbor_table(survey: Survey, competing: [List<Hour>], peak: List<Hour>?) -> Table {
  title = "Mismatches between neighbors"
  if survey.links.is_empty() { return Table { title, notes: ["No two sites are linked."] } }

  tolerance = survey.tolerance else 50
  var rows = List<Text>(), compared = List<Hour>()
  for (one, other) in survey.links {
    pair: List<Hour>? = if peak is some(hours) {
      [hours[one.site], hours[other.site]]
    } else {
      pair_peak(one, other, competing)
    }

    for sending, (from, to) in [(one, other), (other, one)] {
      ends = "{survey.sites[from.site].id} ({from.leg})|{survey.sites[to.site].id} ({to.leg})"
      if pair is some(hours) {
        sender = hours[sending]
        receiver = hours[1 - sending]
        counted = counted_cell(sender.start, receiver.start, with_times: peak is none)
        rows.push("{ends}|{flow_cells(from, to, sender, receiver, tolerance)}|{counted}")
        compared.push(sender)
      } else {
        rows.push("{ends}|-|-|-|-|not compared|no common hour{limits(survey)}")
      }
    }
  }

  var notes = List<Text>()
  if compared.size > 0 {
    whose = if peak is none { "each pair's own" } else { "the corridor's" }
    flagged = "{rows.count(row => row.contains("MISMATCH"))} of {compared.size}"
    summary = "{flagged} differ by more than {tenths(tolerance)}% of the larger count"
    notes.push("Vehicles in {whose} peak hour: {summary}.")
  }

  skipped = rows.count(row => row.contains("not compared"))
  if skipped > 0 {
    notes.push("{skipped} of {rows.size} could not be compared.")
  }

  Table {
    title,
    notes: notes + day_notes(compared),
    rows: ["From|To|Sent|Received|Difference|Share|Verdict|Counted"] + rows,
  }
}

fn counted_cell(sent: Int, received: Int, with_times: Bool) -> Text {
  starts: List<Int> = if date(sent) == date(received) { [sent] } else { [sent, received] }
  starts.map(start => if with_times { dated(start, start + 60) } else { date(start) }).join(" vs ")
}

fn flow_cells(from: End, to: End, sender: Hour, receiver: Hour, tolerance: Int) -> Text {
  sent = vehicles(sender.leaving(from.leg))
  received = vehicles(receiver.entering(to.leg))
  larger = max(sent, received)
  gap = larger - min(sent, received)
  sign = if received > sent { "+" } else if received < sent { "-" } else { "" }
  verdict = if 1000 * gap > tolerance * larger { "MISMATCH" } else { "ok" }
  "{sent}|{received}|{sign}{gap}|{percent(gap, larger)}|{verdict}"
}

const turning_headings = "Measure|Leg|Left|Straight|Right|Entering|Leaving"

fn prohibited_notes(hour: Hour) -> List<Text> {
  var notes = List<Text>()
  for route in routes {
    made = vehicles(hour.making(route))
    if made > 0 and not hour.site.allows(route) {
      notes.push("Includes {made} going {route.turn} from {route.from}, which is prohibited.")
    }
  }

  notes
}

fn turning_table(hour: Hour, which_hour: Str) -> Table {
  notes = ["{which_hour}, {dated(hour.start, hour.start + 60)}."]
    + day_notes([hour])
    + prohibited_notes(hour)
  rows = [turning_headings]
    + turning_rows(hour, "Vehicles", flows => "{vehicles(flows)}")
    + turning_rows(hour, "Car equiv.", flows => hundredths(equivalents(flows)))
    + turning_rows(hour, "Heavy share", heavy_share)
  Table { title: "Turns at {hour.site.id}: The {hour.site.id}", notes, rows }
}

fn turning_rows(hour: Hour, measure: Str, cell: fn([Flow]) -> Text) -> List<Text> {
  by_leg = hour.site.legs.map(leg => {
    turns = routes.filter(route => route.from == leg).map(route => {
      flows = hour.making(route)
      if hour.site.allows(route) or vehicles(flows) > 0 { cell(flows) } else { "-" }
    })

    "{measure}|{leg}|{turns.join("|")}|{cell(hour.entering(leg))}|{cell(hour.leaving(leg))}"
  })

  by_leg + ["{measure}|all||||{cell(hour.flows)}|{cell(hour.flows)}"]
}

// One direction of a link.
pub data Hop { link: Int, from: End, to: End }

pub fn hops(survey: Survey) -> List<Hop> {
  var all = List<Hop>()
  for link, (one, other) in survey.links {
    all += [Hop { link, from: one, to: other }, Hop { link, from: other, to: one }]
  }

  all
}

// Every way from one site to another that passes no driveways, and uses no link twice.
pub fn ways(survey: Survey, from: Int, to: Int, so_far: List<Hop> = []) -> List<List<Hop>> {
  var found: List<List<Hop>> = if from == to { [so_far] } else { [] }
  for hop in hops(survey) {
    is_closed = survey.driveways.has(hop.link) or so_far.any(taken => taken.link == hop.link)
    if hop.from.site == from and not is_closed {
      found += ways(survey, hop.to.site, to, so_far + [hop])
    }
  }

  found
}

pub fn positions(survey: Survey) -> List<Int> {
  List.filled_by(survey.sites.size, site => Int(site))
}

fn group_of(survey: Survey, site: Int) -> List<Int> {
  positions(survey).filter(other => not ways(survey, site, other).is_empty())
}

fn named_in_group(survey: Survey, site: Int) -> List<Int> {
  group_of(survey, site).filter(other => survey.holds.has(survey.sites[other].id))
}

pub type Refusal = unknown_hold | has_loop | two_holds

pub fn refusal(survey: Survey) -> Refusal? {
  if not survey.balance { return none }
  if survey.holds.any(id => survey.sites.all(site => site.id != id)) { return :unknown_hold }
  if positions(survey).any(site => ways(survey, site, site).size > 1) { return :has_loop }
  if positions(survey).any(site => named_in_group(survey, site).size > 1) { return :two_holds }
  none
}

fn held_for(survey: Survey, peak: [Hour], site: Int) -> Int {
  by_traffic = group_of(survey, site).sorted_by(other => (-peak[other].equivalents(), other))
  (named_in_group(survey, site) + by_traffic)[0]
}

// The way to a site from the one that's held.
pub fn way_to(survey: Survey, peak: [Hour], site: Int) -> List<Hop> {
  ways(survey, held_for(survey, peak, site), site)[0]
}

// Balancing keeps an hour's flows, and adds these to bring the routes to the total.
fn corrections(hour: Hour, direction: [Route], total: Int) -> List<Flow> {
  allowed = direction.filter(route => hour.site.allows(route))
  prohibited = direction.filter(route => not hour.site.allows(route))
  rest = total - prohibited.sum(route => vehicles(hour.making(route)))
  counts = allowed.map(route => vehicles(hour.making(route)))
  if rest < 0 or counts.all(count => count == 0) { return [] }

  fractions = counts.map(count => rest * count % counts.sum())
  spare = fractions.sum() / counts.sum()
  var flows = List<Flow>()
  for at, route in allowed {
    ahead = fractions[..at].count(other => other >= fractions[at])
      + fractions[at + 1..].count(other => other > fractions[at])
    share = rest * counts[at] / counts.sum() + Int(ahead < spare)
    if share != counts[at] { flows.push(correction(hour, route, share)) }
  }

  flows
}

// Car equivalents are taken from the real count, whatever has been corrected since.
fn correction(hour: Hour, route: Route, wanted: Int) -> Flow {
  so_far = hour.making(route)
  count = so_far.filter(flow => not flow.is_correction)
  Flow {
    offset: 0,
    route,
    vehicles: wanted - vehicles(so_far),
    heavy: 0,
    equivalents: rounded(equivalents(count) * wanted, vehicles(count)) - equivalents(so_far),
    is_correction: true,
  }
}

fn grown_hour(survey: Survey, counted: Hour) -> Hour {
  var flows = counted.flows
  for route in routes.filter(route => counted.site.allows(route)) {
    count = vehicles(counted.making(route))
    grown = rounded(count * (1000 + (survey.growth else 0)), 1000)
    if grown != count { flows.push(correction(counted, route, grown)) }
  }

  Hour { ..counted, flows }
}

fn balanced_hour(survey: Survey, peak: [Hour], site: Int) -> Hour {
  var hour = grown_hour(survey, peak[held_for(survey, peak, site)])
  for hop in way_to(survey, peak, site) {
    sent = vehicles(hour.leaving(hop.from.leg))
    received = vehicles(hour.entering(hop.from.leg))
    grown = grown_hour(survey, peak[hop.to.site])
    flows = grown.flows
      + corrections(grown, routes.filter(route => route.from == hop.to.leg), sent)
      + corrections(grown, routes.filter(route => route.to == hop.to.leg), received)
    hour = Hour { ..grown, flows }
  }

  hour
}

fn growth_percent(survey: Survey) -> Text? {
  if survey.growth is some(units) and units > 0 { "{tenths(units)}%" } else { none }
}

fn signed(number: Int) -> Text { "{if number > 0 { "+" } else { "" }}{number}" }

fn balance_row(survey: Survey, peak: [Hour], hop: Hop) -> Text {
  (from, to) = (hop.from, hop.to)
  sent = vehicles(balanced_hour(survey, peak, from.site).leaving(from.leg))
  received = vehicles(balanced_hour(survey, peak, to.site).entering(to.leg))
  counts = [vehicles(peak[from.site].leaving(from.leg)), vehicles(peak[to.site].entering(to.leg))]
  tolerance = survey.tolerance else 50
  verdict = if survey.driveways.has(hop.link) {
    "driveways"
  } else if sent != received {
    "NOT BALANCED"
  } else if survey.growth is not none {
    ungrown = balance_row(Survey { ..survey, growth: none }, peak, hop)
    if ungrown.ends_with("|balanced") { "balanced" } else { "LARGE CHANGE" }
  } else if counts.any(count => 1000 * (count - sent).abs() > tolerance * max(count, sent)) {
    "LARGE CHANGE"
  } else {
    "balanced"
  }

  ends = "{survey.sites[from.site].id} ({from.leg})|{survey.sites[to.site].id} ({to.leg})"
  "{ends}|{sent}|{received}|{signed(received - sent)}|{verdict}"
}

fn balanced_turning_table(survey: Survey, peak: [Hour], site: Int) -> Table {
  hour = balanced_hour(survey, peak, site)
  held = peak[held_for(survey, peak, site)]
  passed = way_to(survey, peak, site).map(hop => peak[hop.to.site])
  origin = if growth_percent(survey) is some(growth) {
    source = if passed.is_empty() { "Held" } else { "Balanced from {held.site.id}" }
    "{source}, and grown by {growth}. These are not counts."
  } else if passed.is_empty() {
    "Held as counted."
  } else {
    "Balanced from {held.site.id}. These are not counts."
  }

  notes = ["The corridor's peak hour, {dated(hour.start, hour.start + 60)}.", origin]
    + day_notes([held] + passed)
    + prohibited_notes(peak[site])
  rows = [turning_headings]
    + turning_rows(hour, "Vehicles", flows => "{vehicles(flows)}")
    + turning_rows(
      hour,
      "Change",
      flows => signed(vehicles(flows.filter(flow => flow.is_correction))),
    )
    + turning_rows(hour, "Car equiv.", flows => hundredths(equivalents(flows)))
  Table { title: "Balanced turns at {hour.site.id}: The {hour.site.id}", notes, rows }
}

fn balance_tables(survey: Survey, peak: List<Hour>?) -> List<Table> {
  title = "Balance between neighbors"
  hours = peak else return [Table { title, notes: ["There's no corridor peak hour to balance."] }]
  turns = positions(survey).map(site => balanced_turning_table(survey, hours, site))
  if survey.links.is_empty() {
    return [Table { title, notes: ["No two sites are linked."] }] + turns
  }

  var notes = day_notes(hops(survey).map(hop => hours[hop.to.site]))
  if growth_percent(survey) is some(growth) { notes.insert(0, "Grown by {growth}.") }
  rows = hops(survey).map(hop => balance_row(survey, hours, hop))
  [Table { title, notes, rows: ["From|To|Sent|Received|Difference|Verdict"] + rows }] + turns
}

fn status(site: Site, interval: Interval) -> Text {
  lacking = missing(site, interval).map(route => "{route.turn} from {route.from}")
  if lacking.is_empty() { "fully counted" } else { "left out: lacks {lacking.join(", ")}" }
}

// A line of "What was counted".
pub data Line { start: Int, end: Int, status: Text }

pub fn coverage_lines(site: Site) -> List<Line> {
  var lines = List<Line>(), first = 0
  for at, interval in site.intervals {
    end = interval.start + site.minutes
    following = site.intervals.get(at + 1)
    goes_on =
      following is some(next) and next.start == end and status(site, next) == status(site, interval)
    if goes_on { continue }
    lines.push(Line { start: site.intervals[first].start, end, status: status(site, interval) })
    first = at + 1
    if following is some(next) and next.start - end is 1..=60 {
      lines.push(Line { start: end, end: next.start, status: "left out: no rows" })
    }
  }

  lines
}

fn coverage_table(survey: Survey) -> Table {
  var rows: List<Text> = ["Site|Interval|Time|Status"]
  for site in survey.sites {
    if site.intervals.is_empty() { rows.push("{site.id}|||no counts") }
    for line in coverage_lines(site) {
      rows.push("{site.id}|{site.minutes} min|{dated(line.start, line.end)}|{line.status}")
    }
  }

  Table { title: "What was counted", rows }
}

// How many of the minutes that the site left out are allowed by the options.
pub fn missed_minutes(survey: Survey, site: Site) -> Int {
  var missed = 0
  for line in coverage_lines(site).filter(line => line.status.starts_with("left out")) {
    for minute in line.start..line.end { missed += Int(is_selected(survey, minute, minute + 1)) }
  }

  missed
}

fn gap_notes(survey: Survey) -> List<Text> {
  ids = survey.sites.filter(site => missed_minutes(survey, site) > 0).map(site => site.id)
  if ids.is_empty() { return [] }
  ["GAPS: a busier hour may have been missed at {ids.join(", ")}. See \"What was counted\"."]
}
