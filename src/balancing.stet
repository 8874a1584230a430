// Adjusts the corridor's peak hour, so that each site receives what its neighbor sends.
part proofs/balancing

import ./clock { Span }
import ./estimates { Estimate }
import ./groups { Plan }
import ./growing { Growth }
import ./layouts { Layout, Link, LinkEnd }
import ./scaling { Target }
import ./studies { SiteHour }

// `held` is the id of the group's held site. `spans` has the hours of this site, the held site and
// all between them.
pub data BalancedSite { estimate: Estimate, held: Text, spans: List<Span> }

pub fn BalancedSite.id(self) -> Str { @estimate.counted.site.id }

// `sites` are grown by `growth`, and then balanced. `ungrown_for_verdict` has the same sites as
// they'd be balanced without growth. Those are never shown, and only decide if a change is large.
pub data Balance {
  growth: Growth,
  sites: List<BalancedSite>,
  ungrown_for_verdict: List<BalancedSite>,
}

// Returns none if there's no peak, but still refuses a loop or a bad choice of sites to hold.
pub fn balance(layout: Layout, named: [Text], peak: List<SiteHour>?, growth: Growth) -> Balance? {
  claim if succeeds { (result is none) == (peak is none) }

  // Nothing changes that mustn't, and each group holds its named site, or else its busiest.
  claim if succeeds and result is some(balanced) and peak is some(hours) {
    balanced.growth == growth
      and are_safe(balanced.sites, hours, growth)
      and are_safe(balanced.ungrown_for_verdict, hours, 0)
      and every site in balanced.sites { has_right_holder(site, named, hours) }
  }

  // Growth doesn't change which sites are held.
  claim if succeeds and result is some(balanced) {
    balanced.ungrown_for_verdict.size == balanced.sites.size
      and every at, site in balanced.sites { site.held == balanced.ungrown_for_verdict[at].held }
  }

  // One end of each link without driveways is fitted to the other's final numbers.
  claim if succeeds
      and result is some(balanced)
      and peak is some(hours)
      and start_at_sites(layout.links, hours) {
    are_followed(layout.links, balanced.sites, hours, growth)
      and are_followed(layout.links, balanced.ungrown_for_verdict, hours, 0)
  }

  hours = peak else {
    _ = groups.plan(layout.links, named, layout.sites.map(site => Text(site.id)))
    return none
  }

  ranked = busiest_first(hours)
  plan = groups.plan(layout.links, named, ranked)
  sites = carry_out(plan, hours, growth)
  ungrown = carry_out(plan, hours, 0)
  prove every link: Link {
    if plan.outward.has(link) {
      is_followed(link, sites, hours, growth) and is_followed(link, ungrown, hours, 0)
    }
  }

  Balance { growth, sites, ungrown_for_verdict: ungrown }
}

// The sort is stable, so a tie goes to the layout's first.
fn busiest_first(hours: [SiteHour]) -> List<Text> {
  claim every hour in hours {
    any at in 0..result.size {
      result[at] == hour.site.id and every id in result[..at + 1] { is_as_busy(id, hour, hours) }
    }
  }

  totals = hours.map(hour => (Text(hour.site.id), hour.turns.total().equivalents.units))
  sorted = totals.sorted_by(((_, traffic)) => -traffic)
  prove every late in 0..sorted.size {
    every early in 0..late { sorted[early].1 >= sorted[late].1 }
  }

  prove every total in sorted {
    any hour in hours {
      total.0 == hour.site.id and total.1 == hour.turns.hundredths()
    }
  }

  prove every hour in hours {
    any total in sorted {
      total.0 == hour.site.id and total.1 == hour.turns.hundredths()
    }
  }

  sorted.map(((id, _)) => id)
}

fn carry_out(plan: Plan, hours: [SiteHour], growth: Growth) -> List<BalancedSite> {
  proved require plan.is_sound()

  claim are_safe(result, hours, growth)
  claim every site in result { plan.held.get(site.estimate.counted.site.id) == site.held }
  claim every link in plan.outward { is_followed(link, result, hours, growth) }

  var sites = hours.map(hour => BalancedSite {
    estimate: growing.grow(hour, growth),
    held: plan.held[hour.site.id],
    spans: [hour.span],
  })

  for done, link in plan.outward {
    invariant are_safe(sites, hours, growth)
    invariant every site in sites { plan.held.get(site.estimate.counted.site.id) == site.held }
    invariant every early in 0..done { is_followed(plan.outward[early], sites, hours, growth) }

    // Each site is fitted just once, so that it starts from its grown counts.
    invariant every site in sites {
      growing.is_grown(site.estimate, growth)
        or any early in 0..done { plan.outward[early].to.site == site.estimate.counted.site.id }
    }

    from = position_of(link.from, hours)
    to = position_of(link.to, hours)
    spec before = sites
    sites[to] = sites[to].fitted_to(sites[from], link)
    prove from != to
    prove is_followed(link, sites, hours, growth)
    prove every early in 0..done { is_followed(plan.outward[early], sites, hours, growth) } by {
      stays_followed(plan.outward[early], before, sites, hours, growth, to)
    }
  }

  sites
}

fn position_of(end: LinkEnd, hours: [SiteHour]) -> Size {
  hours.find_where(hour => hour.site.id == end.site) else panic("links join sites")
}

// The link leads from the neighbor to this site.
fn BalancedSite.fitted_to(self, neighbor: BalancedSite, link: Link) -> BalancedSite {
  claim result.estimate.counted == @estimate.counted and result.held == @held
  claim result.spans.has(@estimate.counted.span)
  claim every growth: Growth {
    if growing.is_grown(@estimate, growth) { result.follows(neighbor, link, growth) }
  }

  target = Target {
    leg: link.to.leg,
    entering: neighbor.estimate.turns.leaving(link.from.leg).vehicles,
    leaving: neighbor.estimate.turns.entering(link.from.leg).vehicles,
  }

  var spans = neighbor.spans
  spans.push_unique(@estimate.counted.span)
  BalancedSite { estimate: scaling.fit_leg(@estimate, target), held: @held, spans }
}

// Each site has an estimate from its own counts, which can only change as it may. One that's held
// only grows.
spec fn are_safe(sites: [BalancedSite], hours: [SiteHour], growth: Growth) -> Bool {
  sites.size == hours.size and every at, site in sites {
    hour = hours[at]
    site.estimate.counted == hour
      and site.spans.has(hour.span)
      and if site.held == hour.site.id {
        growing.is_grown(site.estimate, growth) and site.spans == [hour.span]
      }
  }
}

spec fn has_right_holder(site: BalancedSite, named: [Text], hours: [SiteHour]) -> Bool {
  counted = site.estimate.counted
  if named.has(counted.site.id) {
    site.held == counted.site.id
  } else {
    named.has(site.held) or is_as_busy(site.held, counted, hours)
  }
}

spec fn is_as_busy(id: Text, other: SiteHour, hours: [SiteHour]) -> Bool {
  opaque
  any hour in hours {
    hour.site.id == id and hour.turns.hundredths() >= other.turns.hundredths()
  }
}

// A layout is refused if a link names an unknown site.
spec fn start_at_sites(links: [Link], hours: [SiteHour]) -> Bool {
  every link in links {
    any hour in hours { hour.site.id == link.from.site }
  }
}

spec fn are_followed(
  links: [Link],
  sites: [BalancedSite],
  hours: [SiteHour],
  growth: Growth,
) -> Bool {
  opaque
  every link in links {
    link.driveways
      or is_followed(link, sites, hours, growth)
      or is_followed(link.reversed(), sites, hours, growth)
  }
}

// The link's sites have the same held site, and the one that it leads to follows the other.
spec fn is_followed(link: Link, sites: [BalancedSite], hours: [SiteHour], growth: Growth) -> Bool {
  opaque
  from = hours.find_where(hour => hour.site.id == link.from.site) else return false
  to = hours.find_where(hour => hour.site.id == link.to.site) else return false
  sites.size == hours.size
    and sites[to].held == sites[from].held
    and sites[to].follows(sites[from], link, growth)
}

// The site is grown, and then fitted to what its neighbor sends and receives. It depends on the
// same hours, as well as its own.
spec fn BalancedSite.follows(self, neighbor: BalancedSite, link: Link, growth: Growth) -> Bool {
  opaque
  turns = neighbor.estimate.turns
  sent = scaling.vehicles_in(turns, movement => movement.exit() == link.from.leg)
  received = scaling.vehicles_in(turns, movement => movement.from == link.from.leg)
  (any grown: Estimate {
    growing.is_grown(grown, growth)
      and scaling.is_fitted(grown, @estimate, link.to.leg, sent, received)
  })
    and every span: Span {
      @spans.has(span) == (span == @estimate.counted.span or neighbor.spans.has(span))
    }
}
