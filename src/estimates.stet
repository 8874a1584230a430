// A site's turns as growth and balancing change them, beside the hour that was counted.
import ./movements { Movement, all_movements }
import ./studies { SiteHour }
import ./turning { TurningTable }
import ./volumes { Volume }

// Each change makes a new estimate, which shares `counted` with the last.
pub type Estimate { pub readonly counted: Frozen<SiteHour>, pub readonly turns: TurningTable }
  // Nobody plans for more illegal turns, or for traffic where none was counted.
  claim does_no_harm(@turns, @counted)

pub fn Estimate.new(counted: SiteHour) -> Estimate {
  claim result.counted == counted and result.turns == counted.turns

  Estimate { counted: Frozen.of(counted), turns: counted.turns }
}

// `vehicles` has a new number for each of `all_movements`, or none to leave it alone. Car
// equivalents are always scaled from the count, so that they're rounded just once.
pub fn Estimate.with_vehicles(self, vehicles: [Int?]) -> Estimate {
  proved require vehicles.size == 12
  proved require every at, movement in all_movements {
    if vehicles[at] is some(number) { number >= 0 and may_change(movement, @counted) }
  }

  claim result.counted == @counted
  claim every at, movement in all_movements {
    @becomes(movement, vehicles[at], result.turns.volume(movement))
  }

  var turns = TurningTable()
  for done, movement in all_movements {
    invariant every at, each in all_movements {
      if at < done {
        @becomes(each, vehicles[at], turns.volume(each))
      } else {
        turns.volume(each) == Volume {}
      }
    }

    turns.add(movement, match vehicles[done] {
      some(number) => @counted.turns.volume(movement).scaled_to(number)
      none => @turns.volume(movement)
    })
  }

  Estimate { counted: @counted, turns }
}

pub spec fn Estimate.becomes(self, movement: Movement, vehicles: Int?, after: Volume) -> Bool {
  number = vehicles else return after == @turns.volume(movement)
  count = @counted.turns.volume(movement)
  after.vehicles == number
    and volumes.is_scaled(after, count)
    and if number == count.vehicles { after == count }
}

pub spec fn may_change(movement: Movement, counted: SiteHour) -> Bool {
  counted.site.allows(movement) and counted.turns.volume(movement).vehicles != 0
}

// Prohibited movements and those that were counted as zero don't change, and none becomes negative.
pub spec fn does_no_harm(turns: TurningTable, counted: SiteHour) -> Bool {
  opaque
  every movement: Movement {
    before = counted.turns.volume(movement)
    after = turns.volume(movement)
    (may_change(movement, counted) or after == before)
      and (if before.vehicles >= 0 { after.vehicles >= 0 })
      and (if before.equivalents >= 0 { after.equivalents >= 0 })
  }
}
