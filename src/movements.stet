// The ways through an intersection.

// A street that meets the intersection, named for the side that it's on. The order is clockwise.
pub type Leg = north | east | south | west

// `legs_clockwise` is how far around the intersection a turn's exit is from its entry.
pub table Turn | legs_clockwise: Int {
  left         | 1
  straight     | 2
  right        | 3
}

pub data Movement { from: Leg, turn: Turn }

pub const all_movements: List<Movement> =
  Leg.all.flat_map(from => Turn.all.map(turn => Movement { from, turn }))

claim every movement: Movement { all_movements.count_of(movement) == 1 }

// The leg by which the movement leaves the intersection.
pub fn Movement.exit(self) -> Leg {
  // A driver arrives facing away from their leg, steers, and leaves by the leg that they now face.
  claim bearing(result) == (bearing(@from) + 180 + steering(@turn)) % 360
  claim result != @from

  Leg.all[(Int(@from) + @turn.legs_clockwise) % 4]
}

// The one movement that leaves by `exit` after making `turn`.
pub fn Movement.toward(exit: Leg, turn: Turn) -> Movement {
  claim every other: Movement {
    (other == result) == (other.exit() == exit and other.turn == turn)
  }

  Movement { from: Leg.all[(Int(exit) + 4 - turn.legs_clockwise) % 4], turn }
}

pub fn Movement.describe(self) -> Text { "{@turn.name} from {@from.name}" }

spec fn bearing(leg: Leg) -> Int {
  match leg {
    :north => 0
    :east => 90
    :south => 180
    :west => 270
  }
}

spec fn steering(turn: Turn) -> Int {
  match turn {
    :left => -90
    :straight => 0
    :right => 90
  }
}

expect Movement { from: :south, turn: :left }.exit() == :west
expect Movement { from: :west, turn: :straight }.exit() == :east
expect Movement { from: :north, turn: :right }.exit() == :west
expect Set.of(all_movements).size == 12
