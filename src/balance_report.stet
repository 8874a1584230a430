// Lays out the corridor's peak hour after any growth and balancing.
import ./balancing { BalancedSite }
import ./clock { Span }
import ./days
import ./growing { Growth }
import ./layouts { Link, LinkEnd }
import ./neighbors { Tolerance, is_mismatch }
import ./sections { Section, numbers, signed_cell, words }
import ./turning_report

const title = "Balance between neighbors"

// `balanced` is none if the corridor has no peak hour.
pub fn tables(
  balanced: List<BalancedSite>?,
  links: [Link],
  tolerance: Tolerance,
  growth: Growth,
) -> List<Section> {
  claim if balanced is some(sites) {
    result.size == sites.size + 1
      and is_links_table(result[0], sites, links, tolerance, growth)
      and every at, site in sites {
        turning_report.is_balanced_table_for(result[at + 1], site, growth)
      }
  } else {
    result.size == 1 and result[0].rows.is_empty()
  }

  sites =
    balanced else return [Section { title, notes: ["There's no corridor peak hour to balance."] }]

  turns = sites.map(site => turning_report.balanced_section(site, growth))
  shown = [links_table(sites, links, tolerance, growth)] + turns
  prove is_links_table(shown[0], sites, links, tolerance, growth)
  prove every at, site in sites {
    turning_report.is_balanced_table_for(shown[at + 1], site, growth)
  }

  shown
}

fn links_table(
  sites: [BalancedSite],
  links: [Link],
  tolerance: Tolerance,
  growth: Growth,
) -> Section {
  claim is_links_table(result, sites, links, tolerance, growth)

  if links.is_empty() { return Section { title, notes: [neighbors.no_links] } }

  spans = linked_spans(sites, links)
  growth_notes: List<Text> = if growth > 0 { ["Grown by {growth}%."] } else { [] }
  Section {
    title,
    notes: growth_notes + days.notes(spans),
    columns: [
      words("From"),
      words("To"),
      numbers("Sent"),
      numbers("Received"),
      numbers("Difference"),
      words("Verdict"),
    ],
    rows: link_rows(sites, links, tolerance),
  }
}

fn linked_spans(sites: [BalancedSite], links: [Link]) -> List<Span> {
  claim are_linked(result, sites, links)

  linked = sites.filter(site => links.any(link => link.joins(site.counted.site.id)))
  linked.map(site => site.counted.span)
}

fn link_rows(sites: [BalancedSite], links: [Link], tolerance: Tolerance) -> List<List<Text>> {
  claim are_rows_for(result, sites, links, tolerance)

  var rows = List<List<Text>>()
  for done, link in links {
    invariant are_rows_for(rows, sites, links[..done], tolerance)

    rows.push(direction_row(link, sites, tolerance))
    rows.push(direction_row(link.reversed(), sites, tolerance))
  }

  rows
}

fn site_at(end: LinkEnd, sites: [BalancedSite]) -> read BalancedSite {
  sites.first_where(site => site.counted.site.id == end.site) else panic("links join sites")
}

// The row for the vehicles that go from `link.from` to `link.to`.
fn direction_row(link: Link, sites: [BalancedSite], tolerance: Tolerance) -> List<Text> {
  claim is_row_for(result, link.from, link.to, link.driveways, sites, tolerance)

  sender = site_at(link.from, sites)
  receiver = site_at(link.to, sites)
  sent = sender.turns.leaving(link.from.leg).vehicles
  received = receiver.turns.entering(link.to.leg).vehicles

  // The counts are grown too, so that growth itself isn't a large change.
  counts = [
    sender.grown.leaving(link.from.leg).vehicles,
    receiver.grown.entering(link.to.leg).vehicles,
  ]

  is_large = counts.any(count => is_mismatch(count, sent, tolerance))
  [
    link.from.describe(),
    link.to.describe(),
    "{sent}",
    "{received}",
    signed_cell(received - sent),
    verdict(link.driveways, sent != received, is_large),
  ]
}

table verdict(has_driveways: Bool, ends_differ: Bool, is_large: Bool) -> Str {
  true | _    | _    => "driveways"
  _    | true | _    => "NOT BALANCED"
  _    | _    | true => "LARGE CHANGE"
  _    | _    | _    => "balanced"
}

// Each link has a row for each direction, and the table owns up to any growth and to the days of
// the linked sites.
spec fn is_links_table(
  shown: Section,
  sites: [BalancedSite],
  links: [Link],
  tolerance: Tolerance,
  growth: Growth,
) -> Bool {
  opaque
  tells_of_growth = growth == 0 or links.is_empty() or shown.notes.first() == "Grown by {growth}%."
  are_rows_for(shown.rows, sites, links, tolerance) and tells_of_growth and any spans: List<Span> {
    are_linked(spans, sites, links) and days.are_disclosed(shown.notes, spans)
  }
}

spec fn are_linked(spans: [Span], sites: [BalancedSite], links: [Link]) -> Bool {
  every span: Span {
    spans.has(span) == any site in sites {
      id = site.counted.site.id
      site.counted.span == span and any link in links { link.from.site == id or link.to.site == id }
    }
  }
}

spec fn are_rows_for(
  rows: [List<Text>],
  sites: [BalancedSite],
  links: [Link],
  tolerance: Tolerance,
) -> Bool {
  rows.size == 2 * links.size and every at, link in links {
    is_row_for(rows[2 * at], link.from, link.to, link.driveways, sites, tolerance)
      and is_row_for(rows[2 * at + 1], link.to, link.from, link.driveways, sites, tolerance)
  }
}

// The row has the numbers of both sites' balanced turns, and the first verdict that applies.
spec fn is_row_for(
  row: [Text],
  from: LinkEnd,
  to: LinkEnd,
  has_driveways: Bool,
  sites: [BalancedSite],
  tolerance: Tolerance,
) -> Bool {
  opaque
  sender = sites.first_where(site => site.counted.site.id == from.site) else return false
  receiver = sites.first_where(site => site.counted.site.id == to.site) else return false
  sent = sender.turns.leaving(from.leg).vehicles
  received = receiver.turns.entering(to.leg).vehicles
  sender_count = sender.grown.leaving(from.leg).vehicles
  receiver_count = receiver.grown.entering(to.leg).vehicles
  is_large = neighbors.disagree(sender_count, sent, tolerance)
    or neighbors.disagree(receiver_count, received, tolerance)
  row is [from_cell, to_cell, sent_cell, received_cell, _, verdict_cell]
    and from_cell == "{from.site} ({from.leg.name})"
    and to_cell == "{to.site} ({to.leg.name})"
    and sent_cell == "{sent}"
    and received_cell == "{received}"
    and verdict_cell
      == if has_driveways {
        "driveways"
      } else if sent != received {
        "NOT BALANCED"
      } else if is_large {
        "LARGE CHANGE"
      } else {
        "balanced"
      }
}
