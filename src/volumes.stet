// Amounts of traffic.

// Car equivalents. They're exact, so that a table's cells always add up to its totals.
pub type Equivalents = Decimal(2)

pub type Percent = Decimal(1)

// `heavy` is the part of `vehicles` that's heavy.
pub data Volume { vehicles: Int = 0, heavy: Int = 0, equivalents: Equivalents = 0 }

pub fn Volume.plus(self, other: Volume) -> Volume {
  claim is_sum(result, [self, other])

  Volume {
    vehicles: @vehicles + other.vehicles,
    heavy: @heavy + other.heavy,
    equivalents: @equivalents + other.equivalents,
  }
}

pub spec fn is_sum(total: Volume, parts: [Volume]) -> Bool {
  total.vehicles == parts.sum(part => part.vehicles)
    and total.heavy == parts.sum(part => part.heavy)
    and total.equivalents == parts.sum(part => part.equivalents)
}

pub fn add_up(parts: [Volume]) -> Volume {
  claim is_sum(result, parts)

  var total = Volume {}
  for part in parts { total = total.plus(part) }
  total
}

// The same mix of traffic, with this many vehicles.
pub fn Volume.scaled_to(self, vehicles: Int) -> Volume {
  require @vehicles > 0

  claim result.vehicles == vehicles and is_scaled(result, self)

  Volume {
    vehicles,
    heavy: @heavy.mul_div(vehicles, @vehicles, :half_up) else panic("it's part of the vehicles"),
    equivalents: @equivalents.mul_div(vehicles, @vehicles, :half_up)
      else panic("counts and weights are limited"),
  }
}

// The car equivalents are in proportion to the vehicles, to the nearest hundredth, and a half
// rounds up.
pub spec fn is_scaled(after: Volume, before: Volume) -> Bool {
  opaque
  exact = before.equivalents.units * after.vehicles
  rounded = after.equivalents.units
  if before.equivalents >= 0 and after.vehicles >= 0 {
    rounded >= 0
      and (2 * rounded - 1) * before.vehicles <= 2 * exact < (2 * rounded + 1) * before.vehicles
  }
}

// Returns none if there's no traffic to take a share of.
pub fn Volume.heavy_share(self) -> Percent? {
  // It's the nearest tenth of a percent, and a half rounds up.
  claim if @vehicles == 0 { result is none }
  claim if 0 <= @heavy <= @vehicles and @vehicles > 0 {
    result is some(share)
      and (2 * share.units - 1) * @vehicles <= 2000 * @heavy < (2 * share.units + 1) * @vehicles
  }

  Percent.from_ratio(100 * @heavy, @vehicles, :half_up)
}

expect Volume { vehicles: 16, heavy: 1 }.heavy_share() == 6.3
expect Volume {}.heavy_share() is none
expect Volume { vehicles: 2, equivalents: 1.25 }.scaled_to(1).equivalents == 0.63
expect Volume { vehicles: 3, equivalents: 4.3 }.scaled_to(4).equivalents == 5.73
