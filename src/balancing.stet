// Adjusts the corridor's peak hour, so that each site receives what its neighbor sends.
import ./clock { Span }
import ./groups { Plan }
import ./layouts { Layout, Link, LinkEnd }
import ./scaling { Target }
import ./studies { SiteHour }
import ./turning { TurningTable }

// `turns` are the site's after balancing, and `held` is the id of its group's held site. `spans`
// has the hours of this site, the held site and all between them.
pub data BalancedSite { counted: SiteHour, turns: TurningTable, held: Text, spans: List<Span> }

// Returns none if there's no peak, but still refuses a loop or a bad choice of sites to hold.
pub fn balance(layout: Layout, named: [Text], peak: List<SiteHour>?) -> List<BalancedSite>? {
  hours = peak else {
    _ = groups.plan(layout.links, named, layout.sites.map(site => Text(site.id)))
    return none
  }

  carry_out(groups.plan(layout.links, named, busiest_first(hours)), hours)
}

// The sort is stable, so a tie goes to the layout's first.
fn busiest_first(hours: [SiteHour]) -> List<Text> {
  hours.sorted_by(hour => -hour.turns.total().equivalents).map(hour => Text(hour.site.id))
}

fn carry_out(plan: Plan, hours: [SiteHour]) -> List<BalancedSite> {
  var sites = hours.map(hour => BalancedSite {
    counted: hour,
    turns: hour.turns,
    held: plan.held[hour.site.id],
    spans: [hour.span],
  })

  for link in plan.outward {
    to = position_of(link.to, hours)
    sites[to] = sites[to].fitted_to(sites[position_of(link.from, hours)], link)
  }

  sites
}

fn position_of(end: LinkEnd, hours: [SiteHour]) -> Size {
  hours.find_where(hour => hour.site.id == end.site) else panic("links join sites")
}

// The link leads from the neighbor to this site.
fn BalancedSite.fitted_to(self, neighbor: BalancedSite, link: Link) -> BalancedSite {
  target = Target {
    leg: link.to.leg,
    entering: neighbor.turns.leaving(link.from.leg).vehicles,
    leaving: neighbor.turns.entering(link.from.leg).vehicles,
  }

  var spans = neighbor.spans
  spans.push_unique(@counted.span)
  BalancedSite { ..self, turns: scaling.fit_leg(@counted.site, @counted.turns, target), spans }
}
