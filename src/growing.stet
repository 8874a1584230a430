// Grows a site's movements to a design year.
import ./estimates { Estimate }
import ./movements { Movement, all_movements }
import ./studies { SiteHour }
import ./volumes { Percent }

// The total growth up to that year.
pub type Growth = Percent where 0 <= it <= 100

pub fn grow(counted: SiteHour, growth: Growth) -> Estimate {
  claim result.counted == counted and is_grown(result, growth)

  vehicles = all_movements.map(movement => {
    count = counted.turns.volume(movement).vehicles
    if counted.site.allows(movement) and count > 0 { some(grow_count(count, growth)) } else { none }
  })

  Estimate(counted).with_vehicles(vehicles)
}

fn grow_count(count: Int, growth: Growth) -> Int {
  proved require count > 0

  claim result == grown_vehicles(count, growth)

  // Traffic never shrinks or more than doubles, and it isn't grown unless that's asked for.
  claim count <= result <= 2 * count
  claim if growth == 0 { result == count }

  count.mul_div(1000 + growth.units, 1000, :half_up) else panic("counts are limited")
}

// The estimate has its counts after this growth, and no other change.
pub spec fn is_grown(estimate: Estimate, growth: Growth) -> Bool {
  opaque
  every movement: Movement {
    count = estimate.counted.turns.volume(movement)
    after = estimate.turns.volume(movement)
    if growth > 0 and estimate.counted.site.allows(movement) and count.vehicles > 0 {
      volumes.is_scaled(after, count) and after.vehicles == grown_vehicles(count.vehicles, growth)
    } else {
      after == count
    }
  }
}

// The added vehicles are rounded to the nearest whole one, and a half goes up.
spec fn grown_vehicles(vehicles: Int, growth: Growth) -> Int {
  vehicles + (vehicles * growth.units + 500).floor_div(1000)
}
