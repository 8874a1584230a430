// Lays out the corridor's peak hour after any growth and balancing.
import ./balancing { Balance, BalancedSite }
import ./clock { Span }
import ./days
import ./layouts { Link, LinkEnd }
import ./neighbors { Tolerance, is_mismatch }
import ./sections { Section, numbers, signed_cell, words }
import ./turning_report

const title = "Balance between neighbors"

// `balanced` is none if the corridor has no peak hour.
pub fn tables(balanced: Balance?, links: [Link], tolerance: Tolerance) -> List<Section> {
  claim if balanced is some(balance) {
    result.size == balance.sites.size + 1
      and is_links_table(result[0], balance, links, tolerance)
      and every at, site in balance.sites {
        turning_report.is_balanced_table_for(result[at + 1], site, balance.growth)
      }
  } else {
    result.size == 1 and result[0].rows.is_empty()
  }

  balance =
    balanced else return [Section { title, notes: ["There's no corridor peak hour to balance."] }]

  turns = balance.sites.map(site => turning_report.balanced_section(site, balance.growth))
  shown = [links_table(balance, links, tolerance)] + turns
  prove is_links_table(shown[0], balance, links, tolerance)
  prove every at, site in balance.sites {
    turning_report.is_balanced_table_for(shown[at + 1], site, balance.growth)
  }

  shown
}

fn links_table(balance: Balance, links: [Link], tolerance: Tolerance) -> Section {
  claim is_links_table(result, balance, links, tolerance)

  if links.is_empty() { return Section { title, notes: [neighbors.no_links] } }

  spans = linked_spans(balance.sites, links)
  growth_notes: List<Text> = if balance.growth > 0 { ["Grown by {balance.growth}%."] } else { [] }
  Section {
    title,
    notes: growth_notes + days.notes(spans),
    columns: [
      words("From"),
      words("To"),
      numbers("Sent"),
      numbers("Received"),
      numbers("Difference"),
      words("Verdict"),
    ],
    rows: link_rows(balance, links, tolerance),
  }
}

fn linked_spans(sites: [BalancedSite], links: [Link]) -> List<Span> {
  claim are_linked(result, sites, links)

  linked = sites.filter(site => links.any(link => link.joins(site.id())))
  linked.map(site => site.estimate.counted.span)
}

fn link_rows(balance: Balance, links: [Link], tolerance: Tolerance) -> List<List<Text>> {
  claim are_rows_for(result, balance, links, tolerance)

  var rows = List<List<Text>>()
  for done, link in links {
    invariant are_rows_for(rows, balance, links[..done], tolerance)

    rows.push(direction_row(link, balance, tolerance))
    rows.push(direction_row(link.reversed(), balance, tolerance))
  }

  rows
}

fn site_at(end: LinkEnd, sites: [BalancedSite]) -> read BalancedSite {
  sites.first_where(site => site.id() == end.site) else panic("links join sites")
}

// The row for the vehicles that go from `link.from` to `link.to`.
fn direction_row(link: Link, balance: Balance, tolerance: Tolerance) -> List<Text> {
  claim is_row_for(result, link.from, link.to, link.driveways, balance, tolerance)

  sent = site_at(link.from, balance.sites).estimate.turns.leaving(link.from.leg).vehicles
  received = site_at(link.to, balance.sites).estimate.turns.entering(link.to.leg).vehicles
  is_large = not is_near_counts(link, balance.ungrown_for_verdict, tolerance)
  [
    link.from.describe(),
    link.to.describe(),
    "{sent}",
    "{received}",
    signed_cell(received - sent),
    verdict(link.driveways, sent != received, is_large),
  ]
}

// Whether the direction's ends agree, and are within the tolerance of both counts.
fn is_near_counts(link: Link, sites: [BalancedSite], tolerance: Tolerance) -> Bool {
  sender = site_at(link.from, sites)
  receiver = site_at(link.to, sites)
  sent = sender.estimate.turns.leaving(link.from.leg).vehicles
  received = receiver.estimate.turns.entering(link.to.leg).vehicles
  counts = [
    sender.estimate.counted.turns.leaving(link.from.leg).vehicles,
    receiver.estimate.counted.turns.entering(link.to.leg).vehicles,
  ]

  sent == received and not counts.any(count => is_mismatch(count, sent, tolerance))
}

table verdict(has_driveways: Bool, ends_differ: Bool, is_large: Bool) -> Str {
  true | _    | _    => "driveways"
  _    | true | _    => "NOT BALANCED"
  _    | _    | true => "LARGE CHANGE"
  _    | _    | _    => "balanced"
}

// Each link has a row for each direction, and the table owns up to any growth and to the days of
// the linked sites.
spec fn is_links_table(
  shown: Section,
  balance: Balance,
  links: [Link],
  tolerance: Tolerance,
) -> Bool {
  opaque
  tells_of_growth =
    balance.growth == 0 or links.is_empty() or shown.notes.first() == "Grown by {balance.growth}%."
  are_rows_for(shown.rows, balance, links, tolerance)
    and tells_of_growth
    and any spans: List<Span> {
      are_linked(spans, balance.sites, links) and days.are_disclosed(shown.notes, spans)
    }
}

spec fn are_linked(spans: [Span], sites: [BalancedSite], links: [Link]) -> Bool {
  every span: Span {
    spans.has(span) == any site in sites {
      id = site.id()
      site.estimate.counted.span == span
        and any link in links { link.from.site == id or link.to.site == id }
    }
  }
}

spec fn are_rows_for(
  rows: [List<Text>],
  balance: Balance,
  links: [Link],
  tolerance: Tolerance,
) -> Bool {
  rows.size == 2 * links.size and every at, link in links {
    is_row_for(rows[2 * at], link.from, link.to, link.driveways, balance, tolerance)
      and is_row_for(rows[2 * at + 1], link.to, link.from, link.driveways, balance, tolerance)
  }
}

// The row has the numbers of both sites' balanced turns, and the first verdict that applies.
spec fn is_row_for(
  row: [Text],
  from: LinkEnd,
  to: LinkEnd,
  has_driveways: Bool,
  balance: Balance,
  tolerance: Tolerance,
) -> Bool {
  opaque
  sender = balance.sites.first_where(site => site.id() == from.site) else return false
  receiver = balance.sites.first_where(site => site.id() == to.site) else return false
  sent = sender.estimate.turns.leaving(from.leg).vehicles
  received = receiver.estimate.turns.entering(to.leg).vehicles
  row is [from_cell, to_cell, sent_cell, received_cell, _, verdict_cell]
    and from_cell == "{from.site} ({from.leg.name})"
    and to_cell == "{to.site} ({to.leg.name})"
    and sent_cell == "{sent}"
    and received_cell == "{received}"
    and verdict_cell
      == if has_driveways {
        "driveways"
      } else if sent != received {
        "NOT BALANCED"
      } else if is_balanced(from, to, balance.ungrown_for_verdict, tolerance) {
        "balanced"
      } else {
        "LARGE CHANGE"
      }
}

spec fn is_balanced(
  from: LinkEnd,
  to: LinkEnd,
  sites: [BalancedSite],
  tolerance: Tolerance,
) -> Bool {
  sender = sites.first_where(site => site.id() == from.site) else return false
  receiver = sites.first_where(site => site.id() == to.site) else return false
  sent = sender.estimate.turns.leaving(from.leg).vehicles
  received = receiver.estimate.turns.entering(to.leg).vehicles
  sender_count = sender.estimate.counted.turns.leaving(from.leg).vehicles
  receiver_count = receiver.estimate.counted.turns.entering(to.leg).vehicles
  sent == received
    and not neighbors.disagree(sender_count, sent, tolerance)
    and not neighbors.disagree(receiver_count, received, tolerance)
}
