// Grows a site's movements to a design year.
import ./balancing { BalancedSite }
import ./movements { Movement, all_movements }
import ./studies { SiteHour }
import ./turning { TurningTable }
import ./volumes { Percent, Volume }

// The total growth up to that year.
pub type Growth = Percent where 0 <= it <= 100

// Links aren't balanced again, so their ends can come to differ.
pub fn grow_sites(sites: [BalancedSite], growth: Growth) -> List<BalancedSite> {
  sites.map(site => BalancedSite { ..site, turns: grow(site.turns, site.counted, growth) })
}

// `turns` are the site's in the hour that was `counted`, either before balancing or after it.
pub fn grow(turns: TurningTable, counted: SiteHour, growth: Growth) -> TurningTable {
  var grown = TurningTable()
  for movement in all_movements {
    volume = turns.volume(movement)
    count = counted.turns.volume(movement)
    can_grow = counted.site.allows(movement) and count.vehicles > 0
    grown.add(movement, if can_grow { grow_volume(volume, count, growth) } else { volume })
  }

  grown
}

// It's the count that's scaled, so that car equivalents are rounded just once.
fn grow_volume(volume: Volume, count: Volume, growth: Growth) -> Volume {
  vehicles =
    volume.vehicles.mul_div(1000 + growth.units, 1000, :half_up) else panic("counts are limited")
  count.scaled_to(vehicles)
}

// Each site's turns have grown, and all else is as it was, including which site is held.
pub spec fn are_grown(grown: [BalancedSite], sites: [BalancedSite], growth: Growth) -> Bool {
  grown.size == sites.size and every at, site in sites {
    grown[at] == BalancedSite { ..site, turns: grown[at].turns }
      and is_grown(grown[at].turns, site.turns, site.counted, growth)
  }
}

spec fn is_grown(
  grown: TurningTable,
  turns: TurningTable,
  counted: SiteHour,
  growth: Growth,
) -> Bool {
  opaque
  every movement: Movement {
    count = counted.turns.volume(movement)
    before = turns.volume(movement)
    after = grown.volume(movement)
    if counted.site.allows(movement) and count.vehicles > 0 {
      after.vehicles == grown_vehicles(before.vehicles, growth) and volumes.is_scaled(after, count)
    } else {
      after == before
    }
  }
}

// The vehicles that were counted making these movements, once each movement has grown.
pub spec fn grown_count(
  counted: SiteHour,
  growth: Growth,
  is_included: fn(Movement) -> Bool,
) -> Int {
  all_movements.sum(movement => {
    count = counted.turns.volume(movement).vehicles
    if not is_included(movement) {
      0
    } else if counted.site.allows(movement) and count > 0 {
      grown_vehicles(count, growth)
    } else {
      count
    }
  })
}

// The added vehicles are rounded to the nearest whole one, and a half goes up.
spec fn grown_vehicles(vehicles: Int, growth: Growth) -> Int {
  vehicles + (vehicles * growth.units + 500).floor_div(1000)
}
