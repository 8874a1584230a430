import ./clock { Span }
import ./layouts { Site, Streets }
import ./studies { SiteHour }
import ./volumes { Equivalents, Volume }

fn crossroads(banned: [Movement] = []) -> Site {
  legs = Streets { north: "Oak", east: "Mill", south: "Oak", west: "Mill" }
  Site { id: "oak", name: "Oak", legs, banned }
}

// Cars are given for the left, straight and right from the north, and so on clockwise.
fn fit_west(cars: [Int], entering: Int, leaving: Int, banned: [Movement] = []) -> List<Int> {
  var turns = TurningTable()
  for at, movement in all_movements {
    turns.add(movement, Volume { vehicles: cars[at], equivalents: Equivalents(cars[at]) })
  }

  span = Span { start: 0, end: 60 }
  counted = SiteHour { site: crossroads(banned), span, turns, profile: [0] }
  fitted = fit_leg(Estimate(counted), Target { leg: :west, entering, leaving })
  all_movements.map(movement => fitted.turns.volume(movement).vehicles)
}

const left_from_west = Movement { from: :west, turn: :left }

test "only the leg's movements are scaled, in proportion to their counts" {
  expect fit_west([1, 2, 3, 4, 5, 6, 7, 8, 9, 10, 11, 12], 66, 45)
    == [1, 2, 9, 4, 15, 6, 21, 8, 9, 20, 22, 24]
}

test "a spare vehicle goes to the largest fraction, and not to the largest count" {
  expect fit_west([0, 0, 0, 0, 0, 0, 0, 0, 0, 7, 1, 2], 13, 0)[9..] == [9, 1, 3]
}

test "a tie goes to the first in the turning table, entering or leaving" {
  expect fit_west([1; 12], 5, 4) == [1, 1, 2, 1, 1, 1, 1, 1, 1, 2, 2, 1]
}

test "a movement that was counted as zero gets no spare vehicle" {
  expect fit_west([0, 0, 0, 0, 0, 0, 0, 0, 0, 0, 1, 1], 3, 0)[9..] == [0, 2, 1]
}

test "a prohibited movement keeps its count, even if that leaves nothing to share" {
  expect fit_west([6; 12], 10, 18, [left_from_west])[9..] == [6, 2, 2]
  expect fit_west([6; 12], 6, 18, [left_from_west])[9..] == [6, 0, 0]
}

test "a direction is left as counted if the rest is negative, and the other is still scaled" {
  expect fit_west([6; 12], 5, 3, [left_from_west]) == [6, 6, 1, 6, 1, 6, 1, 6, 6, 6, 6, 6]
}

test "a direction is left as counted if its allowed movements are all zero" {
  cars = [0, 0, 0, 0, 0, 0, 0, 0, 0, 4, 0, 0]
  expect fit_west(cars, 50, 50, [left_from_west]) == cars
}
