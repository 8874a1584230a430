// Grows a site's movements to a design year.
import ./movements { Leg, Movement, all_movements }
import ./scaling
import ./studies { SiteHour }
import ./turning { TurningTable }
import ./volumes { Percent, Volume }

// The total growth up to that year.
pub type Growth = Percent where 0 <= it <= 100

pub fn grow(counted: SiteHour, growth: Growth) -> TurningTable {
  claim is_grown(result, counted, growth)

  // Nobody plans for more illegal turns, or for traffic where none was counted.
  claim scaling.does_no_harm(result, counted.site, counted.turns)

  var grown = TurningTable()
  for done, movement in all_movements {
    invariant every position, each in all_movements {
      if position < done {
        has_grown(each, grown.volume(each), counted, growth)
      } else {
        grown.volume(each) == Volume {}
      }
    }

    count = counted.turns.volume(movement)
    can_grow = counted.site.allows(movement) and count.vehicles > 0
    grown.add(movement, if can_grow { grow_volume(count, growth) } else { count })
  }

  grown
}

fn grow_volume(count: Volume, growth: Growth) -> Volume {
  claim result.vehicles == grown_vehicles(count.vehicles, growth)
  claim volumes.is_scaled(result, count)

  // Traffic never shrinks or more than doubles, and it isn't grown unless that's asked for.
  claim count.vehicles <= result.vehicles <= 2 * count.vehicles
  claim if growth == 0 { result == count }

  vehicles =
    count.vehicles.mul_div(1000 + growth.units, 1000, :half_up) else panic("counts are limited")
  count.scaled_to(vehicles)
}

pub spec fn is_grown(grown: TurningTable, counted: SiteHour, growth: Growth) -> Bool {
  opaque
  every movement: Movement { has_grown(movement, grown.volume(movement), counted, growth) }
}

spec fn has_grown(movement: Movement, after: Volume, counted: SiteHour, growth: Growth) -> Bool {
  count = counted.turns.volume(movement)
  if growth > 0 and counted.site.allows(movement) and count.vehicles > 0 {
    volumes.is_scaled(after, count) and after.vehicles == grown_vehicles(count.vehicles, growth)
  } else {
    after == count
  }
}

// The added vehicles are rounded to the nearest whole one, and a half goes up.
spec fn grown_vehicles(vehicles: Int, growth: Growth) -> Int {
  vehicles + (vehicles * growth.units + 500).floor_div(1000)
}
