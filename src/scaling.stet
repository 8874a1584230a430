// Scales a site's movements, so that a given number of vehicles enter and leave by one of its legs.
part proofs/scaling

import ./layouts { Site }
import ./movements { Leg, Movement, all_movements }
import ./turning { TurningTable }
import ./volumes { Volume }

type Vehicles = Decimal(0)

// One direction of a leg.
type Stream = entering(Leg) | leaving(Leg)

fn Stream.has(self, movement: Movement) -> Bool {
  match self {
    :entering(leg) => movement.from == leg
    :leaving(leg) => movement.exit() == leg
  }
}

fn Stream.vehicles(self, turns: TurningTable) -> Int {
  claim result == vehicles_in(turns, movement => @has(movement))

  match self {
    :entering(leg) => turns.entering(leg).vehicles
    :leaving(leg) => turns.leaving(leg).vehicles
  }
}

// The vehicles that should enter and leave by a leg.
pub data Target { leg: Leg, entering: Int, leaving: Int }

// The movements start from `grown`, and share in proportion to it. Their car equivalents are scaled
// from `counted`, so that they're rounded just once.
pub fn fit_leg(
  site: Site,
  counted: TurningTable,
  grown: TurningTable,
  target: Target,
) -> TurningTable {
  proved require does_no_harm(grown, site, counted)

  claim is_fitted(result, site, counted, grown, target.leg, target.entering, target.leaving)
  claim does_no_harm(result, site, counted)

  // There are no U-turns, so the two directions share no movement.
  halfway = fit_stream(site, counted, grown, :entering(target.leg), target.entering)
  fitted = fit_stream(site, counted, halfway, :leaving(target.leg), target.leaving)
  proof ignores_other_movements(
    site,
    counted,
    :entering(target.leg),
    target.entering,
    (grown, halfway),
    (grown, fitted),
  )
  proof ignores_other_movements(
    site,
    counted,
    :leaving(target.leg),
    target.leaving,
    (halfway, fitted),
    (grown, fitted),
  )
  fitted
}

// Changes nothing if the allowed movements can't make up the total.
fn fit_stream(
  site: Site,
  counted: TurningTable,
  grown: TurningTable,
  stream: Stream,
  total: Int,
) -> TurningTable {
  proved require does_no_harm(grown, site, counted)

  claim is_shared_out(result, site, counted, grown, stream, total)
  claim every movement: Movement {
    if not stream.has(movement) { result.volume(movement) == grown.volume(movement) }
  }

  claim does_no_harm(result, site, counted)

  weights = allowed_counts(site, grown, stream)
  prohibited = stream.vehicles(grown) - weights.sum()
  prove prohibited
    == vehicles_in(grown, movement => stream.has(movement) and not site.allows(movement))
  shares = share_out(total - prohibited, weights) else return grown
  fitted = with_shares(counted, grown, weights, shares)
  prove every at, movement in all_movements {
    if stream.has(movement) and site.allows(movement) {
      fitted.volume(movement).vehicles == shares[at]
    } else {
      shares[at] == 0 and fitted.volume(movement) == grown.volume(movement)
    }
  }

  prove vehicles_in(fitted, movement => stream.has(movement)) == total
  fitted
}

// These are in the turning table's order, which is what breaks a tie for a spare vehicle.
fn allowed_counts(site: Site, grown: TurningTable, stream: Stream) -> List<Int> {
  claim result.size == 12 and every at, movement in all_movements {
    result[at]
      == if stream.has(movement) and site.allows(movement) {
        grown.volume(movement).vehicles
      } else {
        0
      }
  }

  claim result.sum()
    == vehicles_in(grown, movement => stream.has(movement) and site.allows(movement))

  all_movements.map(movement => {
    if stream.has(movement) and site.allows(movement) { grown.volume(movement).vehicles } else { 0 }
  })
}

// Rounds down, and then gives the spare vehicles to the largest fractions.
fn share_out(rest: Int, weights: [Int]) -> List<Int>? {
  spec whole = weights.sum()
  claim (result is not none) == (rest >= 0 and whole > 0 and weights.all(weight => weight >= 0))
  claim if result is some(shares) {
    shares.size == weights.size and shares.sum() == rest and every at, share in shares {
      (share - 1) * whole < rest * weights[at] < (share + 1) * whole
        and share >= 0
        and (weights[at] > 0 or share == 0)
    }
  }

  if rest < 0 { return none }
  shares = try Vehicles.units(rest).split_by_weights(weights)
  shares.map(share => share.units)
}

// Each movement that has a weight is scaled to its share.
fn with_shares(
  counted: TurningTable,
  grown: TurningTable,
  weights: [Int],
  shares: [Int],
) -> TurningTable {
  proved require weights.size == 12, shares.size == 12
  claim every at, movement in all_movements {
    takes_share(
      result.volume(movement),
      grown.volume(movement),
      counted.volume(movement),
      weights[at],
      shares[at],
    )
  }

  var fitted = TurningTable()
  for at, movement in all_movements {
    invariant every position, each in all_movements {
      if position < at {
        takes_share(
          fitted.volume(each),
          grown.volume(each),
          counted.volume(each),
          weights[position],
          shares[position],
        )
      } else {
        fitted.volume(each) == Volume {}
      }
    }

    count = counted.volume(movement)
    volume = if weights[at] > 0 { count.scaled_to(shares[at]) } else { grown.volume(movement) }
    fitted.add(movement, volume)
  }

  fitted
}

spec fn takes_share(after: Volume, before: Volume, count: Volume, weight: Int, share: Int) -> Bool {
  if weight > 0 {
    after.vehicles == share and volumes.is_scaled(after, count)
  } else {
    after == before
  }
}

// Prohibited movements and those that were counted as zero don't change, and none becomes negative.
pub spec fn does_no_harm(fitted: TurningTable, site: Site, counted: TurningTable) -> Bool {
  opaque
  every movement: Movement {
    before = counted.volume(movement)
    after = fitted.volume(movement)
    (if not site.allows(movement) or before.vehicles == 0 { after == before })
      and (if before.vehicles >= 0 { after.vehicles >= 0 })
      and (if before.equivalents >= 0 { after.equivalents >= 0 })
  }
}

// Both directions of the leg share out their totals, and no other movement changes.
pub spec fn is_fitted(
  fitted: TurningTable,
  site: Site,
  counted: TurningTable,
  grown: TurningTable,
  leg: Leg,
  entering: Int,
  leaving: Int,
) -> Bool {
  opaque
  is_shared_out(fitted, site, counted, grown, :entering(leg), entering)
    and is_shared_out(fitted, site, counted, grown, :leaving(leg), leaving)
    and every movement: Movement {
      if movement.from != leg and movement.exit() != leg {
        fitted.volume(movement) == grown.volume(movement)
      }
    }
}

// The allowed movements share what the prohibited ones leave of the total, each to within a vehicle
// of its proportion. If they can't, the stream is left as it was.
spec fn is_shared_out(
  fitted: TurningTable,
  site: Site,
  counted: TurningTable,
  grown: TurningTable,
  stream: Stream,
  total: Int,
) -> Bool {
  opaque
  allowed = vehicles_in(grown, movement => stream.has(movement) and site.allows(movement))
  rest = total - vehicles_in(grown, movement => stream.has(movement) and not site.allows(movement))
  if rest < 0 or allowed == 0 {
    every movement in all_movements {
      if stream.has(movement) { fitted.volume(movement) == grown.volume(movement) }
    }
  } else if every movement in all_movements {
    if stream.has(movement) { grown.volume(movement).vehicles >= 0 }
  } {
    vehicles_in(fitted, movement => stream.has(movement)) == total
      and every movement in all_movements {
        if stream.has(movement) and site.allows(movement) {
          is_share(
            fitted.volume(movement),
            grown.volume(movement),
            counted.volume(movement),
            rest,
            allowed,
          )
        }
      }
  } else {
    true
  }
}

spec fn is_share(after: Volume, before: Volume, count: Volume, rest: Int, allowed: Int) -> Bool {
  opaque
  (after.vehicles - 1) * allowed < rest * before.vehicles < (after.vehicles + 1) * allowed
    and (before.vehicles == 0 or volumes.is_scaled(after, count))
}

pub spec fn vehicles_in(turns: TurningTable, is_included: fn(Movement) -> Bool) -> Int {
  all_movements.sum(movement => if is_included(movement) {
    turns.volume(movement).vehicles
  } else {
    0
  })
}
