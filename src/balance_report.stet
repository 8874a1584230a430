// Lays out the corridor's peak hour after balancing.
import ./balancing { BalancedSite }
import ./days
import ./layouts { Link, LinkEnd }
import ./neighbors { Tolerance, is_mismatch }
import ./sections { Section, numbers, signed_cell, words }
import ./turning_report

const title = "Balance between neighbors"

// `balanced` is none if the corridor has no peak hour.
pub fn tables(balanced: List<BalancedSite>?, links: [Link], tolerance: Tolerance) -> List<Section> {
  sites =
    balanced else return [Section { title, notes: ["There's no corridor peak hour to balance."] }]

  [links_table(sites, links, tolerance)] + sites.map(turning_report.balanced_section)
}

fn links_table(sites: [BalancedSite], links: [Link], tolerance: Tolerance) -> Section {
  if links.is_empty() { return Section { title, notes: [neighbors.no_links] } }

  directions = links.flat_map(link => [link, link.reversed()])
  Section {
    title,
    notes: days.notes(directions.map(link => site_at(link.from, sites).counted.span)),
    columns: [
      words("From"),
      words("To"),
      numbers("Sent"),
      numbers("Received"),
      numbers("Difference"),
      words("Verdict"),
    ],
    rows: directions.map(link => direction_row(link, sites, tolerance)),
  }
}

fn site_at(end: LinkEnd, sites: [BalancedSite]) -> read BalancedSite {
  sites.first_where(site => site.counted.site.id == end.site) else panic("links join sites")
}

// The row for the vehicles that go from `link.from` to `link.to`.
fn direction_row(link: Link, sites: [BalancedSite], tolerance: Tolerance) -> List<Text> {
  sender = site_at(link.from, sites)
  receiver = site_at(link.to, sites)
  sent = sender.turns.leaving(link.from.leg).vehicles
  received = receiver.turns.entering(link.to.leg).vehicles
  counts = [
    sender.counted.turns.leaving(link.from.leg).vehicles,
    receiver.counted.turns.entering(link.to.leg).vehicles,
  ]

  is_large = counts.any(count => is_mismatch(count, sent, tolerance))
  [
    link.from.describe(),
    link.to.describe(),
    "{sent}",
    "{received}",
    signed_cell(received - sent),
    verdict(link.driveways, sent != received, is_large),
  ]
}

table verdict(has_driveways: Bool, ends_differ: Bool, is_large: Bool) -> Str {
  true | _    | _    => "driveways"
  _    | true | _    => "NOT BALANCED"
  _    | _    | true => "LARGE CHANGE"
  _    | _    | _    => "balanced"
}
