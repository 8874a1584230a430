// Scales a site's movements, so that a given number of vehicles enter and leave by one of its legs.
part proofs/scaling

import ./estimates { Estimate }
import ./movements { Leg, Movement, all_movements }
import ./turning { TurningTable }
import ./volumes

type Vehicles = Decimal(0)

// One direction of a leg.
type Stream = entering(Leg) | leaving(Leg)

fn Stream.has(self, movement: Movement) -> Bool {
  match self {
    :entering(leg) => movement.from == leg
    :leaving(leg) => movement.exit() == leg
  }
}

fn Stream.vehicles(self, turns: TurningTable) -> Int {
  claim result == vehicles_in(turns, movement => @has(movement))

  match self {
    :entering(leg) => turns.entering(leg).vehicles
    :leaving(leg) => turns.leaving(leg).vehicles
  }
}

// The vehicles that should enter and leave by a leg.
pub data Target { leg: Leg, entering: Int, leaving: Int }

pub fn fit_leg(before: Estimate, target: Target) -> Estimate {
  claim is_fitted(before, result, target.leg, target.entering, target.leaving)

  // There are no U-turns, so the two directions share no movement.
  entering = Stream.entering(target.leg)
  leaving = Stream.leaving(target.leg)
  halfway = fit_stream(before, entering, target.entering)
  after = fit_stream(halfway, leaving, target.leaving)
  proof ignores_other_movements((before, halfway), (before, after), entering, target.entering)
  proof ignores_other_movements((halfway, after), (before, after), leaving, target.leaving)
  after
}

// Changes nothing if the allowed movements can't make up the total.
fn fit_stream(before: Estimate, stream: Stream, total: Int) -> Estimate {
  claim result.counted == before.counted and is_shared_out(before, result, stream, total)
  claim every movement: Movement {
    if not stream.has(movement) {
      result.turns.volume(movement) == before.turns.volume(movement)
    }
  }

  allowed = allowed_vehicles(before, stream)
  prohibited = stream.vehicles(before.turns) - allowed.sum()
  prove prohibited == prohibited_in(before, stream)
  shares = share_out(total - prohibited, allowed) else return before
  vehicles =
    List.filled_by(shares.size, at => if allowed[at] > 0 { some(shares[at]) } else { none })
  after = before.with_vehicles(vehicles)
  proof shares_add_up(before, after, stream, shares)
  after
}

// The vehicles of the stream's allowed movements, and 0 for all others. They're in the turning
// table's order, which is what breaks a tie for a spare vehicle.
fn allowed_vehicles(estimate: Estimate, stream: Stream) -> List<Int> {
  claim result.size == 12 and every at, movement in all_movements {
    result[at]
      == if stream.has(movement) and estimate.counted.site.allows(movement) {
        estimate.turns.volume(movement).vehicles
      } else {
        0
      }
  }

  claim result.sum() == allowed_in(estimate, stream)

  all_movements.map(movement => {
    is_included = stream.has(movement) and estimate.counted.site.allows(movement)
    if is_included { estimate.turns.volume(movement).vehicles } else { 0 }
  })
}

// Rounds down, and then gives the spare vehicles to the largest fractions.
fn share_out(rest: Int, proportions: [Int]) -> List<Int>? {
  spec whole = proportions.sum()
  claim (result is not none) == (rest >= 0 and whole > 0 and proportions.all(part => part >= 0))
  claim if result is some(shares) {
    shares.size == proportions.size and shares.sum() == rest and every at, share in shares {
      (share - 1) * whole < rest * proportions[at] < (share + 1) * whole
        and share >= 0
        and (proportions[at] > 0 or share == 0)
    }
  }

  if rest < 0 { return none }
  shares = try Vehicles.units(rest).split_by_weights(proportions)
  shares.map(share => share.units)
}

// Both directions of the leg share out their totals, and nothing else changes.
pub spec fn is_fitted(
  before: Estimate,
  after: Estimate,
  leg: Leg,
  entering: Int,
  leaving: Int,
) -> Bool {
  opaque
  after.counted == before.counted
    and is_shared_out(before, after, :entering(leg), entering)
    and is_shared_out(before, after, :leaving(leg), leaving)
    and every movement: Movement {
      if movement.from != leg and movement.exit() != leg {
        after.turns.volume(movement) == before.turns.volume(movement)
      }
    }
}

// The allowed movements share what the prohibited ones leave of the total, each to within a vehicle
// of its proportion. If they can't, the stream is left as it was.
spec fn is_shared_out(before: Estimate, after: Estimate, stream: Stream, total: Int) -> Bool {
  opaque
  allowed = allowed_in(before, stream)
  rest = total - prohibited_in(before, stream)
  if rest < 0 or allowed == 0 {
    every movement in all_movements {
      if stream.has(movement) {
        after.turns.volume(movement) == before.turns.volume(movement)
      }
    }
  } else if every movement in all_movements {
    if stream.has(movement) { before.turns.volume(movement).vehicles >= 0 }
  } {
    vehicles_in(after.turns, movement => stream.has(movement)) == total
      and every movement in all_movements {
        if stream.has(movement) and before.counted.site.allows(movement) {
          is_share(before, after, movement, rest, allowed)
        }
      }
  } else {
    true
  }
}

spec fn is_share(
  before: Estimate,
  after: Estimate,
  movement: Movement,
  rest: Int,
  allowed: Int,
) -> Bool {
  opaque
  had = before.turns.volume(movement).vehicles
  share = after.turns.volume(movement)
  (share.vehicles - 1) * allowed < rest * had < (share.vehicles + 1) * allowed
    and (had == 0 or volumes.is_scaled(share, before.counted.turns.volume(movement)))
}

spec fn allowed_in(estimate: Estimate, stream: Stream) -> Int {
  site = estimate.counted.site
  vehicles_in(estimate.turns, movement => stream.has(movement) and site.allows(movement))
}

spec fn prohibited_in(estimate: Estimate, stream: Stream) -> Int {
  site = estimate.counted.site
  vehicles_in(estimate.turns, movement => stream.has(movement) and not site.allows(movement))
}

pub spec fn vehicles_in(turns: TurningTable, is_included: fn(Movement) -> Bool) -> Int {
  all_movements.sum(movement => if is_included(movement) {
    turns.volume(movement).vehicles
  } else {
    0
  })
}
