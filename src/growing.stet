// Grows a site's movements to a design year.
import ./balancing { BalancedSite }
import ./movements { Leg, Movement, all_movements }
import ./scaling
import ./studies { SiteHour }
import ./turning { TurningTable }
import ./volumes { Percent, Volume }

// The total growth up to that year.
pub type Growth = Percent where 0 <= it <= 100

// Links aren't balanced again, so their ends can come to differ.
pub fn grow_sites(sites: [BalancedSite], growth: Growth) -> List<BalancedSite> {
  claim are_grown(result, sites, growth)

  sites.map(site => BalancedSite { ..site, turns: grow(site.turns, site.counted, growth) })
}

// What the site's turns would grow to without balancing.
pub fn grow_counts(counted: SiteHour, growth: Growth) -> TurningTable {
  claim every leg: Leg {
    result.entering(leg).vehicles == grown_entering(leg, counted, growth)
  }

  claim every leg: Leg {
    result.leaving(leg).vehicles == grown_leaving(leg, counted, growth)
  }

  grown = grow(counted.turns, counted, growth)
  prove every movement: Movement {
    grown.volume(movement).vehicles == grown_count(movement, counted, growth)
  }

  grown
}

// `turns` are the site's in the hour that was `counted`, either before balancing or after it.
fn grow(turns: TurningTable, counted: SiteHour, growth: Growth) -> TurningTable {
  claim is_grown(result, turns, counted, growth)

  // Nobody plans for more illegal turns, or for traffic where none was counted.
  claim if scaling.does_no_harm(turns, counted.site, counted.turns) {
    scaling.does_no_harm(result, counted.site, counted.turns)
  }

  var grown = TurningTable()
  for done, movement in all_movements {
    invariant every position, each in all_movements {
      if position < done {
        has_grown(each, grown.volume(each), turns.volume(each), counted, growth)
      } else {
        grown.volume(each) == Volume {}
      }
    }

    volume = turns.volume(movement)
    count = counted.turns.volume(movement)
    can_grow = counted.site.allows(movement) and count.vehicles > 0
    grown.add(movement, if can_grow { grow_volume(volume, count, growth) } else { volume })
  }

  grown
}

// It's the count that's scaled, so that car equivalents are rounded just once.
fn grow_volume(volume: Volume, count: Volume, growth: Growth) -> Volume {
  claim if volume.vehicles >= 0 { result.vehicles == grown_vehicles(volume.vehicles, growth) }
  claim volumes.is_scaled(result, count)

  // Traffic never shrinks or more than doubles, and it isn't grown unless that's asked for.
  claim if volume.vehicles >= 0 { volume.vehicles <= result.vehicles <= 2 * volume.vehicles }
  claim if growth == 0 { result.vehicles == volume.vehicles }

  vehicles =
    volume.vehicles.mul_div(1000 + growth.units, 1000, :half_up) else panic("counts are limited")
  count.scaled_to(vehicles)
}

// Each site's turns have grown, and all else is as it was, including which site is held.
pub spec fn are_grown(grown: [BalancedSite], sites: [BalancedSite], growth: Growth) -> Bool {
  opaque
  grown.size == sites.size and every at, site in sites {
    grown[at] == BalancedSite { ..site, turns: grown[at].turns }
      and is_grown(grown[at].turns, site.turns, site.counted, growth)
  }
}

spec fn is_grown(
  grown: TurningTable,
  turns: TurningTable,
  counted: SiteHour,
  growth: Growth,
) -> Bool {
  opaque
  every movement: Movement {
    has_grown(movement, grown.volume(movement), turns.volume(movement), counted, growth)
  }
}

spec fn has_grown(
  movement: Movement,
  after: Volume,
  before: Volume,
  counted: SiteHour,
  growth: Growth,
) -> Bool {
  count = counted.turns.volume(movement)
  if counted.site.allows(movement) and count.vehicles > 0 {
    volumes.is_scaled(after, count)
      and if before.vehicles >= 0 { after.vehicles == grown_vehicles(before.vehicles, growth) }
  } else {
    after == before
  }
}

// A leg's counts are grown a movement at a time, and then added up.
pub spec fn grown_entering(leg: Leg, counted: SiteHour, growth: Growth) -> Int {
  opaque
  all_movements.sum(movement => if movement.from == leg {
    grown_count(movement, counted, growth)
  } else {
    0
  })
}

pub spec fn grown_leaving(leg: Leg, counted: SiteHour, growth: Growth) -> Int {
  opaque
  all_movements.sum(movement => if movement.exit() == leg {
    grown_count(movement, counted, growth)
  } else {
    0
  })
}

spec fn grown_count(movement: Movement, counted: SiteHour, growth: Growth) -> Int {
  opaque
  count = counted.turns.volume(movement).vehicles
  if counted.site.allows(movement) and count > 0 { grown_vehicles(count, growth) } else { count }
}

// The added vehicles are rounded to the nearest whole one, and a half goes up.
spec fn grown_vehicles(vehicles: Int, growth: Growth) -> Int {
  vehicles + (vehicles * growth.units + 500).floor_div(1000)
}
