// The traffic that made each movement at one intersection, over some span of time.
import ./movements { Leg, Movement }
import ./volumes { Volume }

pub type TurningTable { cells: [[Volume; 3]; 4] }

pub fn TurningTable.new() -> TurningTable { TurningTable { cells: [[Volume {}; 3]; 4] } }

pub fn TurningTable.volume(self, movement: Movement) -> Volume {
  @cells[Int(movement.from)][Int(movement.turn)]
}

pub fn TurningTable.add(edit self, movement: Movement, more: Volume) {
  claim @volume(movement) == (old self).volume(movement).plus(more)
  claim every other: Movement {
    if other != movement { @volume(other) == (old self).volume(other) }
  }

  @cells[Int(movement.from)][Int(movement.turn)] = @volume(movement).plus(more)
}

pub fn TurningTable.entering(self, leg: Leg) -> Volume {
  @volume(Movement { from: leg, turn: :left })
    .plus(@volume(Movement { from: leg, turn: :straight }))
    .plus(@volume(Movement { from: leg, turn: :right }))
}

pub fn TurningTable.leaving(self, leg: Leg) -> Volume {
  @volume(Movement.toward(leg, :left))
    .plus(@volume(Movement.toward(leg, :straight)))
    .plus(@volume(Movement.toward(leg, :right)))
}

pub fn TurningTable.total(self) -> Volume {
  // All that enters the intersection leaves it.
  claim result == @total_leaving()

  @entering(:north).plus(@entering(:east)).plus(@entering(:south)).plus(@entering(:west))
}

pub fn TurningTable.total_leaving(self) -> Volume {
  @leaving(:north).plus(@leaving(:east)).plus(@leaving(:south)).plus(@leaving(:west))
}
