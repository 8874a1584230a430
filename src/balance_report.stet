// Lays out the corridor's peak hour after any growth and balancing.
import ./balancing { Balance, BalancedSite }
import ./clock { Span }
import ./days
import ./estimates { Estimate }
import ./layouts { Link, LinkEnd }
import ./neighbors { Tolerance, is_mismatch }
import ./sections { Section, numbers, signed_cell, words }
import ./turning_report

const title = "Balance between neighbors"

// The vehicles in one direction of a link after balancing, and what each end counted.
data Flow { sent: Int, received: Int, sender_count: Int, receiver_count: Int }

// `balanced` is none if the corridor has no peak hour.
pub fn tables(balanced: Balance?, links: [Link], tolerance: Tolerance) -> List<Section> {
  claim if balanced is some(balance) {
    result.size == balance.sites.size + 1
      and is_links_table(result[0], balance, links, tolerance)
      and every at, site in balance.sites {
        turning_report.is_balanced_table_for(result[at + 1], site, balance.growth)
      }
  } else {
    result.size == 1 and result[0].rows.is_empty()
  }

  balance =
    balanced else return [Section { title, notes: ["There's no corridor peak hour to balance."] }]

  shown = [links_table(balance, links, tolerance)] + turning_report.balanced_sections(balance)
  prove is_links_table(shown[0], balance, links, tolerance)

  shown
}

fn links_table(balance: Balance, links: [Link], tolerance: Tolerance) -> Section {
  claim is_links_table(result, balance, links, tolerance)

  if links.is_empty() { return Section { title, notes: [neighbors.no_links] } }

  spans = linked_spans(balance.sites, links)
  growth_notes: List<Text> = if balance.growth > 0 { ["Grown by {balance.growth}%."] } else { [] }
  Section {
    title,
    notes: growth_notes + days.notes(spans),
    columns: [
      words("From"),
      words("To"),
      numbers("Sent"),
      numbers("Received"),
      numbers("Difference"),
      words("Verdict"),
    ],
    rows: link_rows(balance, links, tolerance),
  }
}

fn linked_spans(sites: [BalancedSite], links: [Link]) -> List<Span> {
  claim are_linked(result, sites, links)

  linked = sites.filter(site => links.any(link => link.joins(site.id())))
  linked.map(site => site.estimate.counted.span)
}

fn link_rows(balance: Balance, links: [Link], tolerance: Tolerance) -> List<List<Text>> {
  claim are_rows_for(result, balance, links, tolerance)

  var rows = List<List<Text>>()
  for done, link in links {
    invariant are_rows_for(rows, balance, links[..done], tolerance)

    rows.push(direction_row(link, balance, tolerance))
    rows.push(direction_row(link.reversed(), balance, tolerance))
  }

  rows
}

fn site_at(end: LinkEnd, sites: [BalancedSite]) -> read BalancedSite {
  sites.first_where(site => site.id() == end.site) else panic("links join sites")
}

// The vehicles that go from `link.from` to `link.to`.
fn flow_along(link: Link, sites: [BalancedSite]) -> Flow {
  sender = site_at(link.from, sites).estimate
  receiver = site_at(link.to, sites).estimate
  Flow {
    sent: sender.turns.leaving(link.from.leg).vehicles,
    received: receiver.turns.entering(link.to.leg).vehicles,
    sender_count: sender.counted.turns.leaving(link.from.leg).vehicles,
    receiver_count: receiver.counted.turns.entering(link.to.leg).vehicles,
  }
}

fn Flow.ends_differ(self) -> Bool { @sent != @received }

fn Flow.is_far_from_a_count(self, tolerance: Tolerance) -> Bool {
  is_mismatch(@sender_count, @sent, tolerance) or is_mismatch(@receiver_count, @received, tolerance)
}

fn direction_row(link: Link, balance: Balance, tolerance: Tolerance) -> List<Text> {
  claim is_row_for(result, link.from, link.to, link.driveways, balance, tolerance)

  shown = flow_along(link, balance.sites)

  // Growth itself isn't a large change, but ends that only agree because of it are.
  ungrown = flow_along(link, balance.ungrown_for_verdict)
  is_large = ungrown.ends_differ() or ungrown.is_far_from_a_count(tolerance)
  [
    link.from.describe(),
    link.to.describe(),
    "{shown.sent}",
    "{shown.received}",
    signed_cell(shown.received - shown.sent),
    verdict(link.driveways, shown.ends_differ(), is_large),
  ]
}

table verdict(has_driveways: Bool, ends_differ: Bool, is_large: Bool) -> Str {
  true | _    | _    => "driveways"
  _    | true | _    => "NOT BALANCED"
  _    | _    | true => "LARGE CHANGE"
  _    | _    | _    => "balanced"
}

// Each link has a row for each direction, and the table owns up to any growth and to the days of
// the linked sites.
spec fn is_links_table(
  shown: Section,
  balance: Balance,
  links: [Link],
  tolerance: Tolerance,
) -> Bool {
  opaque
  tells_of_growth =
    balance.growth == 0 or links.is_empty() or shown.notes.first() == "Grown by {balance.growth}%."
  are_rows_for(shown.rows, balance, links, tolerance)
    and tells_of_growth
    and any spans: List<Span> {
      are_linked(spans, balance.sites, links) and days.are_disclosed(shown.notes, spans)
    }
}

spec fn are_linked(spans: [Span], sites: [BalancedSite], links: [Link]) -> Bool {
  every span: Span {
    spans.has(span) == any site in sites {
      id = site.estimate.counted.site.id
      site.estimate.counted.span == span
        and any link in links { link.from.site == id or link.to.site == id }
    }
  }
}

spec fn are_rows_for(
  rows: [List<Text>],
  balance: Balance,
  links: [Link],
  tolerance: Tolerance,
) -> Bool {
  rows.size == 2 * links.size and every at, link in links {
    is_row_for(rows[2 * at], link.from, link.to, link.driveways, balance, tolerance)
      and is_row_for(rows[2 * at + 1], link.to, link.from, link.driveways, balance, tolerance)
  }
}

// The row has the numbers of both sites' balanced turns, and the first verdict that applies.
spec fn is_row_for(
  row: [Text],
  from: LinkEnd,
  to: LinkEnd,
  has_driveways: Bool,
  balance: Balance,
  tolerance: Tolerance,
) -> Bool {
  opaque
  sender = estimate_at(from, balance.sites) else return false
  receiver = estimate_at(to, balance.sites) else return false
  sent = sender.turns.leaving(from.leg).vehicles
  received = receiver.turns.entering(to.leg).vehicles
  row is [from_cell, to_cell, sent_cell, received_cell, _, verdict_cell]
    and from_cell == "{from.site} ({from.leg.name})"
    and to_cell == "{to.site} ({to.leg.name})"
    and sent_cell == "{sent}"
    and received_cell == "{received}"
    and verdict_cell
      == if has_driveways {
        "driveways"
      } else if sent != received {
        "NOT BALANCED"
      } else if is_balanced(from, to, balance.ungrown_for_verdict, tolerance) {
        "balanced"
      } else {
        "LARGE CHANGE"
      }
}

// The ends agree, and each is within the tolerance of its count.
spec fn is_balanced(
  from: LinkEnd,
  to: LinkEnd,
  sites: [BalancedSite],
  tolerance: Tolerance,
) -> Bool {
  sender = estimate_at(from, sites) else return false
  receiver = estimate_at(to, sites) else return false
  sent = sender.turns.leaving(from.leg).vehicles
  received = receiver.turns.entering(to.leg).vehicles
  sender_count = sender.counted.turns.leaving(from.leg).vehicles
  receiver_count = receiver.counted.turns.entering(to.leg).vehicles
  sent == received
    and not neighbors.disagree(sender_count, sent, tolerance)
    and not neighbors.disagree(receiver_count, received, tolerance)
}

spec fn estimate_at(end: LinkEnd, sites: [BalancedSite]) -> Estimate? {
  sites.first_where(site => site.estimate.counted.site.id == end.site)?.estimate
}
