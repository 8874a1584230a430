// The traffic that made each movement at one intersection, over some span of time.
import ./layouts { Site }
import ./movements { Leg, Movement, all_movements }
import ./volumes { Volume }

pub type TurningTable { cells: [[Volume; 3]; 4] }

pub fn TurningTable.new() -> TurningTable {
  claim every movement: Movement { result.volume(movement) == Volume {} }

  TurningTable { cells: [[Volume {}; 3]; 4] }
}

pub fn TurningTable.volume(self, movement: Movement) -> Volume {
  @cells[Int(movement.from)][Int(movement.turn)]
}

pub fn TurningTable.add(edit self, movement: Movement, more: Volume) {
  claim @volume(movement) == (old self).volume(movement).plus(more)
  claim every other: Movement {
    if other != movement { @volume(other) == (old self).volume(other) }
  }

  @cells[Int(movement.from)][Int(movement.turn)] = @volume(movement).plus(more)
}

pub fn TurningTable.add_table(edit self, other: TurningTable) {
  claim every movement: Movement {
    volumes.is_sum(@volume(movement), [(old self).volume(movement), other.volume(movement)])
  }

  claim @hundredths() == (old self).hundredths() + other.hundredths()

  for done, movement in all_movements {
    invariant every position, each in all_movements {
      added = if position < done { other.volume(each) } else { Volume {} }
      volumes.is_sum(@volume(each), [(old self).volume(each), added])
    }

    @add(movement, other.volume(movement))
  }
}

pub fn TurningTable.entering(self, leg: Leg) -> Volume {
  claim @has_sum(result, movement => movement.from == leg)

  @volume(Movement { from: leg, turn: :left })
    .plus(@volume(Movement { from: leg, turn: :straight }))
    .plus(@volume(Movement { from: leg, turn: :right }))
}

pub fn TurningTable.leaving(self, leg: Leg) -> Volume {
  claim @has_sum(result, movement => movement.exit() == leg)

  @volume(Movement.toward(leg, :left))
    .plus(@volume(Movement.toward(leg, :straight)))
    .plus(@volume(Movement.toward(leg, :right)))
}

pub fn TurningTable.total(self) -> Volume {
  // All that enters the intersection leaves it.
  claim result == @total_leaving()
  claim @has_total(result)

  @entering(:north).plus(@entering(:east)).plus(@entering(:south)).plus(@entering(:west))
}

pub fn TurningTable.total_leaving(self) -> Volume {
  claim @has_total(result)

  @leaving(:north).plus(@leaving(:east)).plus(@leaving(:south)).plus(@leaving(:west))
}

// Turns to be shown at a site, whether they were counted or estimated.
pub data SiteTurns { site: read Site, turns: TurningTable }

// Returns none for a movement that isn't allowed, and that nobody made.
pub fn SiteTurns.volume(self, movement: Movement) -> Volume? {
  volume = @turns.volume(movement)
  if @site.allows(movement) or volume.vehicles > 0 { volume } else { none }
}

// `sum` is the traffic of just the movements that are included, each taken once.
spec fn TurningTable.has_sum(self, sum: Volume, is_included: fn(Movement) -> Bool) -> Bool {
  parts =
    all_movements.map(movement => if is_included(movement) { @volume(movement) } else { Volume {} })
  volumes.is_sum(sum, parts)
}

pub spec fn TurningTable.has_total(self, total: Volume) -> Bool {
  total.vehicles == all_movements.sum(movement => @volume(movement).vehicles)
    and total.heavy == all_movements.sum(movement => @volume(movement).heavy)
    and total.equivalents.units == @hundredths()
}

// All of the table's car equivalents, in hundredths of a car.
pub spec fn TurningTable.hundredths(self) -> Int {
  all_movements.sum(movement => @volume(movement).equivalents.units)
}
