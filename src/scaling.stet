// Scales a site's movements, so that a given number of vehicles enter and leave by one of its legs.
import ./layouts { Site }
import ./movements { Leg, Movement, all_movements }
import ./turning { TurningTable }

type Vehicles = Decimal(0)

// One direction of a leg.
type Stream = entering(Leg) | leaving(Leg)

fn Stream.has(self, movement: Movement) -> Bool {
  match self {
    :entering(leg) => movement.from == leg
    :leaving(leg) => movement.exit() == leg
  }
}

fn Stream.vehicles(self, turns: TurningTable) -> Int {
  match self {
    :entering(leg) => turns.entering(leg).vehicles
    :leaving(leg) => turns.leaving(leg).vehicles
  }
}

// The vehicles that should enter and leave by a leg.
pub data Target { leg: Leg, entering: Int, leaving: Int }

pub fn fit_leg(site: Site, counted: TurningTable, target: Target) -> TurningTable {
  // There are no U-turns, so the two directions share no movement.
  halfway = fit_stream(site, counted, :entering(target.leg), target.entering)
  fit_stream(site, halfway, :leaving(target.leg), target.leaving)
}

// Changes nothing if the allowed movements can't make up the total.
fn fit_stream(site: Site, counted: TurningTable, stream: Stream, total: Int) -> TurningTable {
  // These are in the turning table's order, which is what breaks a tie for a spare vehicle.
  weights = all_movements.map(movement => {
    if stream.has(movement) and site.allows(movement) {
      counted.volume(movement).vehicles
    } else {
      0
    }
  })

  prohibited = stream.vehicles(counted) - weights.sum()
  if total < prohibited { return counted }
  shares = Vehicles.units(total - prohibited).split_by_weights(weights) else return counted

  var fitted = TurningTable()
  for at, movement in all_movements {
    volume = counted.volume(movement)
    fitted.add(movement, if weights[at] > 0 { volume.scaled_to(shares[at].units) } else { volume })
  }

  fitted
}
