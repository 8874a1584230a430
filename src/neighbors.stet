// Compares what one site sends along a street with what its neighbor receives.
import ./clock { Span }
import ./days
import ./layouts { LinkEnd }
import ./sections { Section, no_value, numbers, percent_cell, signed_cell, words }
import ./selections { Selection }
import ./studies { Comparison, Pair, SiteHour, Study }
import ./volumes { Percent }

pub const no_links = "No two sites are linked."

// A share of the larger of two counts.
pub type Tolerance = Percent where 0 <= it <= 100

// Whose peak hour the neighbors are compared in.
table Basis | phrase: Str {
  corridor  | "the corridor's peak hour"
  pair      | "each pair's own peak hour"
}

// One direction of a link. `flow` is none if its sites have no hour in common.
data Direction { from: LinkEnd, to: LinkEnd, flow: Flow? }

// The vehicles that each end counted.
data Flow { sent: Int, received: Int, sent_in: Span, received_in: Span }

pub fn is_mismatch(sent: Int, received: Int, tolerance: Tolerance) -> Bool {
  require sent >= 0, received >= 0

  claim result == disagree(sent, received, tolerance)

  // Nobody is sent to recount sites that agree, and traffic can't all vanish unnoticed.
  claim if sent == received { not result }
  claim if sent > 0 and received == 0 and tolerance < 100 { result }

  Percent(100) * (received - sent).abs() > tolerance * max(sent, received)
}

fn direction_between(from: LinkEnd, to: LinkEnd, hours: Pair?) -> Direction {
  claim is_direction(result, from, to, hours?.from, hours?.to)

  flow = hours.map(pair => Flow {
    sent: pair.from.turns.leaving(from.leg).vehicles,
    received: pair.to.turns.entering(to.leg).vehicles,
    sent_in: pair.from.span,
    received_in: pair.to.span,
  })

  Direction { from, to, flow }
}

fn both_ways(comparisons: [Comparison]) -> List<Direction> {
  claim are_directions_of(result, comparisons)

  var directions = List<Direction>()
  for done, comparison in comparisons {
    invariant are_directions_of(directions, comparisons[..done])

    link = comparison.link
    reversed = comparison.hours.map(pair => Pair { from: pair.to, to: pair.from })
    directions.push(direction_between(link.from, link.to, comparison.hours))
    directions.push(direction_between(link.to, link.from, reversed))
  }

  directions
}

pub fn section(study: Study, selection: Selection, tolerance: Tolerance) -> Section {
  // The table owns up to the days of every hour that it compares.
  claim any spans: List<Span> {
    are_compared(spans, study.comparisons) and days.are_disclosed(result.notes, spans)
  }

  // Each link has a row for each direction. If it has an hour, they give both ends' counts and the
  // verdict on them.
  claim any directions: List<Direction> {
    are_directions_of(directions, study.comparisons)
      and result.rows.size == directions.size
      and every at, direction in directions { is_row_for(result.rows[at], direction, tolerance) }
  }

  title = "Mismatches between neighbors"
  directions = both_ways(study.comparisons)
  if directions.is_empty() { return Section { title, notes: [no_links] } }

  basis: Basis = if study.corridor_peak is none { :pair } else { :corridor }
  pairs = study.comparisons.filter_map(comparison => comparison.hours)
  spans = pairs.flat_map(pair => [pair.from.span, pair.to.span])
  prove are_compared(spans, study.comparisons)
  Section {
    title,
    notes: summary(directions, basis, tolerance) + days.notes(spans),
    columns: [
      words("From"),
      words("To"),
      numbers("Sent"),
      numbers("Received"),
      numbers("Difference"),
      numbers("Share"),
      words("Verdict"),
      words("Counted"),
    ],
    rows: directions.map(direction => direction.row(basis, selection, tolerance)),
  }
}

fn summary(directions: [Direction], basis: Basis, tolerance: Tolerance) -> List<Text> {
  var notes = List<Text>()
  flows = directions.filter_map(direction => direction.flow)
  if not flows.is_empty() {
    flagged = flows.count(flow => is_mismatch(flow.sent, flow.received, tolerance))
    finding = "{flagged} of {flows.size} differ by more than {tolerance}% of the larger count"
    notes.push("Vehicles in {basis.phrase}: {finding}.")
  }

  if flows.size < directions.size {
    notes.push("{directions.size - flows.size} of {directions.size} could not be compared.")
  }

  notes
}

fn Direction.row(self, basis: Basis, selection: Selection, tolerance: Tolerance) -> List<Text> {
  claim is_row_for(result, self, tolerance)

  from = @from.describe()
  to = @to.describe()
  flow = @flow else {
    reason = selection.qualify("no common hour")
    return [from, to, no_value, no_value, no_value, no_value, "not compared", reason]
  }

  gained = flow.received - flow.sent
  [
    from,
    to,
    "{flow.sent}",
    "{flow.received}",
    signed_cell(gained),
    percent_cell(Percent.from_ratio(100 * gained.abs(), max(flow.sent, flow.received), :half_up)),
    if is_mismatch(flow.sent, flow.received, tolerance) { "MISMATCH" } else { "ok" },
    flow.when_counted(basis),
  ]
}

fn Flow.when_counted(self, basis: Basis) -> Text {
  sent = basis.describe(@sent_in)
  received = basis.describe(@received_in)
  if sent == received { sent } else { "{sent} vs {received}" }
}

// The corridor's table already gives its time of day, but no other table gives a pair's.
fn Basis.describe(self, hour: Span) -> Text {
  match self {
    :corridor => "{clock.date_of(hour.start)}"
    :pair => hour.describe()
  }
}

// One count falls short of the other by more than the tolerance.
pub spec fn disagree(sent: Int, received: Int, tolerance: Tolerance) -> Bool {
  1000 * sent < (1000 - tolerance.units) * received
    or 1000 * received < (1000 - tolerance.units) * sent
}

spec fn is_row_for(row: [Text], direction: Direction, tolerance: Tolerance) -> Bool {
  opaque
  row is [from, to, sent, received, difference, share, verdict, _]
    and from == "{direction.from.site} ({direction.from.leg.name})"
    and to == "{direction.to.site} ({direction.to.leg.name})"
    and if direction.flow is some(flow) {
      sent == "{flow.sent}"
        and received == "{flow.received}"
        and verdict == if disagree(flow.sent, flow.received, tolerance) { "MISMATCH" } else { "ok" }
    } else {
      sent == "-"
        and received == "-"
        and difference == "-"
        and share == "-"
        and verdict == "not compared"
    }
}

// If the two ends have hours, `direction` has what left by one's leg, and what entered by the
// other's.
spec fn is_direction(
  direction: Direction,
  from: LinkEnd,
  to: LinkEnd,
  from_hour: SiteHour?,
  to_hour: SiteHour?,
) -> Bool {
  direction.from == from
    and direction.to == to
    and if from_hour is some(sender) and to_hour is some(receiver) {
      direction.flow is some(flow)
        and flow.sent == sender.turns.leaving(from.leg).vehicles
        and flow.received == receiver.turns.entering(to.leg).vehicles
        and flow.sent_in == sender.span
        and flow.received_in == receiver.span
    } else {
      direction.flow is none
    }
}

spec fn are_directions_of(directions: [Direction], comparisons: [Comparison]) -> Bool {
  directions.size == 2 * comparisons.size and every at, comparison in comparisons {
    link = comparison.link
    pair = comparison.hours
    is_direction(directions[2 * at], link.from, link.to, pair?.from, pair?.to)
      and is_direction(directions[2 * at + 1], link.to, link.from, pair?.to, pair?.from)
  }
}

// `spans` has the hour of each end of each link that's compared, and no other.
spec fn are_compared(spans: [Span], comparisons: [Comparison]) -> Bool {
  every span: Span {
    spans.has(span) == any comparison in comparisons {
      comparison.hours is some(pair) and (pair.from.span == span or pair.to.span == span)
    }
  }
}

test "a difference of exactly the tolerance isn't a mismatch" {
  expect not is_mismatch(1000, 950, 5) and not is_mismatch(950, 1000, 5)
  expect is_mismatch(1000, 949, 5) and is_mismatch(949, 1000, 5)
  expect is_mismatch(1000, 999, 0) and not is_mismatch(0, 0, 0)
}

test "a share is rounded half up, but only after the verdict" {
  end = LinkEnd { site: "oak", leg: :east }
  hour = Span { start: 0, end: 60 }
  (sent, received, tolerance, share, verdict) =
    each((16, 15, Percent(6.3), "6.3%", "ok"), (10000, 9499, Percent(5), "5.0%", "MISMATCH"))
  flow = Flow { sent, received, sent_in: hour, received_in: hour }
  row = Direction { from: end, to: end, flow }.row(:corridor, Selection {}, tolerance)
  expect row[5] == share and row[6] == verdict
}
