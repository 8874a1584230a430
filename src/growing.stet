// Grows a site's movements to a design year.
import ./movements { all_movements }
import ./studies { SiteHour }
import ./turning { TurningTable }
import ./volumes { Percent, Volume }

// The total growth up to that year.
pub type Growth = Percent where 0 <= it <= 100

// `turns` are the site's in the hour that was `counted`, either before balancing or after it.
pub fn grow(turns: TurningTable, counted: SiteHour, growth: Growth) -> TurningTable {
  var grown = TurningTable()
  for movement in all_movements {
    volume = turns.volume(movement)
    count = counted.turns.volume(movement)
    can_grow = counted.site.allows(movement) and count.vehicles > 0
    grown.add(movement, if can_grow { grow_volume(volume, count, growth) } else { volume })
  }

  grown
}

// It's the count that's scaled, so that car equivalents are rounded just once.
fn grow_volume(volume: Volume, count: Volume, growth: Growth) -> Volume {
  vehicles =
    volume.vehicles.mul_div(1000 + growth.units, 1000, :half_up) else panic("counts are limited")
  count.scaled_to(vehicles)
}
