// Adjusts the corridor's peak hour, so that each site receives what its neighbor sends.
part proofs/balancing

import ./clock { Span }
import ./groups { Plan }
import ./growing { Growth }
import ./layouts { Layout, Link, LinkEnd }
import ./scaling { Target }
import ./studies { SiteHour }
import ./turning { TurningTable }

// `grown` has the site's counts after any growth, and `turns` has those after balancing. `held` is
// the id of its group's held site. `spans` has the hours of this site, the held site and all
// between them.
pub data BalancedSite {
  counted: SiteHour,
  grown: TurningTable,
  turns: TurningTable,
  held: Text,
  spans: List<Span>,
}

// `ungrown` has the same sites as they'd be balanced without growth.
pub data Balance { sites: List<BalancedSite>, ungrown: List<BalancedSite> }

// Returns none if there's no peak, but still refuses a loop or a bad choice of sites to hold.
pub fn balance(layout: Layout, named: [Text], peak: List<SiteHour>?, growth: Growth) -> Balance? {
  claim if succeeds { (result is none) == (peak is none) }

  // Nothing changes that mustn't, and each group holds its named site, or else its busiest.
  claim if succeeds and result is some(balanced) and peak is some(hours) {
    are_safe(balanced.sites, hours, growth)
      and are_safe(balanced.ungrown, hours, 0)
      and every site in balanced.sites { has_right_holder(site, named, hours) }
  }

  // Growth doesn't change which sites are held.
  claim if succeeds and result is some(balanced) {
    balanced.ungrown.size == balanced.sites.size
      and every at, site in balanced.sites { site.held == balanced.ungrown[at].held }
  }

  // One end of each link without driveways is fitted to the other's final numbers.
  claim if succeeds
      and result is some(balanced)
      and peak is some(hours)
      and start_at_sites(layout.links, hours) {
    are_followed(layout.links, balanced.sites, hours)
      and are_followed(layout.links, balanced.ungrown, hours)
  }

  hours = peak else {
    _ = groups.plan(layout.links, named, layout.sites.map(site => Text(site.id)))
    return none
  }

  ranked = busiest_first(hours)
  plan = groups.plan(layout.links, named, ranked)
  sites = carry_out(plan, hours, growth)
  ungrown = carry_out(plan, hours, 0)
  prove every link: Link {
    if plan.outward.has(link) {
      is_followed(link, sites, hours) and is_followed(link, ungrown, hours)
    }
  }

  Balance { sites, ungrown }
}

// The sort is stable, so a tie goes to the layout's first.
fn busiest_first(hours: [SiteHour]) -> List<Text> {
  claim every hour in hours {
    any at in 0..result.size {
      result[at] == hour.site.id and every id in result[..at + 1] { is_as_busy(id, hour, hours) }
    }
  }

  totals = hours.map(hour => (Text(hour.site.id), hour.turns.total().equivalents.units))
  sorted = totals.sorted_by(((_, traffic)) => -traffic)
  prove every late in 0..sorted.size {
    every early in 0..late { sorted[early].1 >= sorted[late].1 }
  }

  prove every total in sorted {
    any hour in hours {
      total.0 == hour.site.id and total.1 == hour.turns.hundredths()
    }
  }

  prove every hour in hours {
    any total in sorted {
      total.0 == hour.site.id and total.1 == hour.turns.hundredths()
    }
  }

  sorted.map(((id, _)) => id)
}

fn carry_out(plan: Plan, hours: [SiteHour], growth: Growth) -> List<BalancedSite> {
  proved require plan.is_sound()

  claim are_safe(result, hours, growth)
  claim every site in result { plan.held.get(site.counted.site.id) == site.held }
  claim every link in plan.outward { is_followed(link, result, hours) }

  var sites = hours.map(hour => {
    grown = growing.grow(hour, growth)
    BalancedSite {
      counted: hour,
      grown,
      turns: grown,
      held: plan.held[hour.site.id],
      spans: [hour.span],
    }
  })

  for done, link in plan.outward {
    invariant are_safe(sites, hours, growth)
    invariant every site in sites { plan.held.get(site.counted.site.id) == site.held }
    invariant every early in 0..done { is_followed(plan.outward[early], sites, hours) }

    from = position_of(link.from, hours)
    to = position_of(link.to, hours)
    spec before = sites
    sites[to] = sites[to].fitted_to(sites[from], link)
    prove from != to
    prove is_followed(link, sites, hours)
    prove every early in 0..done { is_followed(plan.outward[early], sites, hours) } by {
      stays_followed(plan.outward[early], before, sites, hours, to)
    }
  }

  sites
}

fn position_of(end: LinkEnd, hours: [SiteHour]) -> Size {
  hours.find_where(hour => hour.site.id == end.site) else panic("links join sites")
}

// The link leads from the neighbor to this site.
fn BalancedSite.fitted_to(self, neighbor: BalancedSite, link: Link) -> BalancedSite {
  proved require scaling.does_no_harm(@grown, @counted.site, @counted.turns)

  claim result.counted == @counted and result.grown == @grown and result.held == @held
  claim scaling.does_no_harm(result.turns, @counted.site, @counted.turns)
  claim result.follows(neighbor, link) and result.spans.has(@counted.span)

  target = Target {
    leg: link.to.leg,
    entering: neighbor.turns.leaving(link.from.leg).vehicles,
    leaving: neighbor.turns.entering(link.from.leg).vehicles,
  }

  var spans = neighbor.spans
  spans.push_unique(@counted.span)
  turns = scaling.fit_leg(@counted.site, @counted.turns, @grown, target)
  BalancedSite { ..self, turns, spans }
}

// Each site has its own counts, and only changes as it may. One that's held only grows.
spec fn are_safe(sites: [BalancedSite], hours: [SiteHour], growth: Growth) -> Bool {
  sites.size == hours.size and every at, site in sites {
    hour = hours[at]
    site.counted == hour
      and site.spans.has(hour.span)
      and growing.is_grown(site.grown, hour, growth)
      and scaling.does_no_harm(site.grown, hour.site, hour.turns)
      and scaling.does_no_harm(site.turns, hour.site, hour.turns)
      and if site.held == hour.site.id { site.turns == site.grown and site.spans == [hour.span] }
  }
}

spec fn has_right_holder(site: BalancedSite, named: [Text], hours: [SiteHour]) -> Bool {
  if named.has(site.counted.site.id) {
    site.held == site.counted.site.id
  } else {
    named.has(site.held) or is_as_busy(site.held, site.counted, hours)
  }
}

spec fn is_as_busy(id: Text, other: SiteHour, hours: [SiteHour]) -> Bool {
  opaque
  any hour in hours {
    hour.site.id == id and hour.turns.hundredths() >= other.turns.hundredths()
  }
}

// A layout is refused if a link names an unknown site.
spec fn start_at_sites(links: [Link], hours: [SiteHour]) -> Bool {
  every link in links {
    any hour in hours { hour.site.id == link.from.site }
  }
}

spec fn are_followed(links: [Link], sites: [BalancedSite], hours: [SiteHour]) -> Bool {
  opaque
  every link in links {
    link.driveways or is_followed(link, sites, hours) or is_followed(link.reversed(), sites, hours)
  }
}

// The link's sites have the same held site, and the one that it leads to follows the other.
spec fn is_followed(link: Link, sites: [BalancedSite], hours: [SiteHour]) -> Bool {
  opaque
  from = hours.find_where(hour => hour.site.id == link.from.site) else return false
  to = hours.find_where(hour => hour.site.id == link.to.site) else return false
  sites.size == hours.size
    and sites[to].held == sites[from].held
    and sites[to].follows(sites[from], link)
}

// The site is fitted to what its neighbor sends and receives, and depends on the same hours, as
// well as its own.
spec fn BalancedSite.follows(self, neighbor: BalancedSite, link: Link) -> Bool {
  opaque
  sent = scaling.vehicles_in(neighbor.turns, movement => movement.exit() == link.from.leg)
  received = scaling.vehicles_in(neighbor.turns, movement => movement.from == link.from.leg)
  scaling.is_fitted(@turns, @counted.site, @counted.turns, @grown, link.to.leg, sent, received)
    and every span: Span {
      @spans.has(span) == (span == @counted.span or neighbor.spans.has(span))
    }
}
