// Compares what one site sends along a street with what its neighbor receives.
import ./clock { Span }
import ./days
import ./layouts { Link, LinkEnd }
import ./sections { Section, numbers, percent_cell, words }
import ./studies { SiteHour }
import ./volumes { Percent }

// A share of the larger of two counts.
pub type Tolerance = Percent where 0 <= it <= 100

// One direction of a link, with the vehicles that each end counted.
data Flow { from: LinkEnd, to: LinkEnd, sent: Int, received: Int, sent_in: Span, received_in: Span }

fn is_mismatch(sent: Int, received: Int, tolerance: Tolerance) -> Bool {
  require sent >= 0, received >= 0

  claim result == disagree(sent, received, tolerance)

  // Nobody is sent to recount sites that agree, and traffic can't all vanish unnoticed.
  claim if sent == received { not result }
  claim if sent > 0 and received == 0 and tolerance < 100 { result }

  Percent(100) * (received - sent).abs() > tolerance * max(sent, received)
}

fn flow_between(from: LinkEnd, to: LinkEnd, hours: [SiteHour]) -> Flow {
  claim is_flow(result, from, to, hours)

  sender = hours.first_where(hour => hour.site.id == from.site) else panic("links join sites")
  receiver = hours.first_where(hour => hour.site.id == to.site) else panic("links join sites")
  Flow {
    from,
    to,
    sent: sender.turns.leaving(from.leg).vehicles,
    received: receiver.turns.entering(to.leg).vehicles,
    sent_in: sender.span,
    received_in: receiver.span,
  }
}

// `hours` has each site's traffic in the corridor's peak hour.
pub fn section(links: [Link], hours: [SiteHour], tolerance: Tolerance) -> Section {
  // The table owns up to the days of every hour that it compares.
  claim any spans: List<Span> {
    are_compared(spans, links, hours) and days.are_disclosed(result.notes, spans)
  }

  // Each link has a row for each direction, with both ends' counts and the verdict on them.
  claim result.rows.size == 2 * links.size and every at, link in links {
    (any flow: Flow {
      is_flow(flow, link.from, link.to, hours) and is_row_for(result.rows[2 * at], flow, tolerance)
    })
      and any flow: Flow {
        is_flow(flow, link.to, link.from, hours)
          and is_row_for(result.rows[2 * at + 1], flow, tolerance)
      }
  }

  title = "Mismatches between neighbors"
  var flows = List<Flow>()
  for done, link in links {
    invariant flows.size == 2 * done and every at in 0..done {
      is_flow(flows[2 * at], links[at].from, links[at].to, hours)
        and is_flow(flows[2 * at + 1], links[at].to, links[at].from, hours)
    }

    flows.push(flow_between(link.from, link.to, hours))
    flows.push(flow_between(link.to, link.from, hours))
  }

  if flows.is_empty() {
    return Section { title, notes: ["No two sites are linked."] }
  }

  spans = flows.flat_map(flow => [flow.sent_in, flow.received_in])
  prove are_compared(spans, links, hours)
  flagged = flows.count(flow => is_mismatch(flow.sent, flow.received, tolerance))
  summary = "{flagged} of {flows.size} differ by more than {tolerance}% of the larger count"
  Section {
    title,
    notes: ["Vehicles in the corridor's peak hour: {summary}."] + days.notes(spans),
    columns: [
      words("From"),
      words("To"),
      numbers("Sent"),
      numbers("Received"),
      numbers("Difference"),
      numbers("Share"),
      words("Verdict"),
      words("Counted"),
    ],
    rows: flows.map(flow => flow.row(tolerance)),
  }
}

fn Flow.row(self, tolerance: Tolerance) -> List<Text> {
  claim is_row_for(result, self, tolerance)

  gained = @received - @sent
  sent_on = clock.date_of(@sent_in.start)
  received_on = clock.date_of(@received_in.start)
  [
    "{@from.site} ({@from.leg.name})",
    "{@to.site} ({@to.leg.name})",
    "{@sent}",
    "{@received}",
    if gained > 0 { "+{gained}" } else { "{gained}" },
    percent_cell(Percent.from_ratio(100 * gained.abs(), max(@sent, @received), :half_up)),
    if is_mismatch(@sent, @received, tolerance) { "MISMATCH" } else { "ok" },
    if sent_on == received_on { "{sent_on}" } else { "{sent_on} vs {received_on}" },
  ]
}

// One count falls short of the other by more than the tolerance.
spec fn disagree(sent: Int, received: Int, tolerance: Tolerance) -> Bool {
  1000 * sent < (1000 - tolerance.units) * received
    or 1000 * received < (1000 - tolerance.units) * sent
}

spec fn is_row_for(row: [Text], flow: Flow, tolerance: Tolerance) -> Bool {
  opaque
  row is [from, to, sent, received, _, _, verdict, _]
    and from == "{flow.from.site} ({flow.from.leg.name})"
    and to == "{flow.to.site} ({flow.to.leg.name})"
    and sent == "{flow.sent}"
    and received == "{flow.received}"
    and verdict == if disagree(flow.sent, flow.received, tolerance) { "MISMATCH" } else { "ok" }
}

spec fn hour_of(end: LinkEnd, hours: [SiteHour]) -> SiteHour? {
  hours.first_where(hour => hour.site.id == end.site)
}

// `flow` has what left by one end's leg, and what entered by the other's.
spec fn is_flow(flow: Flow, from: LinkEnd, to: LinkEnd, hours: [SiteHour]) -> Bool {
  hour_of(from, hours) is some(sender)
    and hour_of(to, hours) is some(receiver)
    and flow.from == from
    and flow.to == to
    and flow.sent == sender.turns.leaving(from.leg).vehicles
    and flow.received == receiver.turns.entering(to.leg).vehicles
    and flow.sent_in == sender.span
    and flow.received_in == receiver.span
}

// `spans` has the hour of each site that's in a link, and no other.
spec fn are_compared(spans: [Span], links: [Link], hours: [SiteHour]) -> Bool {
  every span: Span {
    spans.has(span) == any link in links {
      hour_of(link.from, hours)?.span == span or hour_of(link.to, hours)?.span == span
    }
  }
}

test "a difference of exactly the tolerance isn't a mismatch" {
  expect not is_mismatch(1000, 950, 5) and not is_mismatch(950, 1000, 5)
  expect is_mismatch(1000, 949, 5) and is_mismatch(949, 1000, 5)
  expect is_mismatch(1000, 999, 0) and not is_mismatch(0, 0, 0)
}

test "a share is rounded half up, but only after the verdict" {
  end = LinkEnd { site: "oak", leg: :east }
  hour = Span { start: 0, end: 60 }
  flow = Flow { from: end, to: end, sent: 16, received: 15, sent_in: hour, received_in: hour }
  expect flow.row(6.3)[5..7] == ["6.3%", "ok"]
  expect Flow { ..flow, sent: 10000, received: 9499 }.row(5)[5..7] == ["5.0%", "MISMATCH"]
}
