import ./clock { Span }
import ./layouts { Site, Streets }
import ./turning { TurningTable }
import ./volumes { Volume }

const eastbound = Movement { from: :west, turn: :straight }

fn going_east(volume: Volume) -> TurningTable {
  var turns = TurningTable()
  turns.add(eastbound, volume)
  turns
}

fn grow_east(count: Volume, growth: Growth, banned: [Movement] = []) -> Volume {
  counted = SiteHour {
    site: Site { id: "oak", name: "Oak", legs: Streets { east: "Mill", west: "Mill" }, banned },
    span: Span { start: 0, end: 60 },
    turns: going_east(count),
    profile: [0],
  }

  grow(counted, growth).turns.volume(eastbound)
}

test "vehicles stay whole, and a half goes up" {
  (vehicles, growth, expected) = each(
    (3, Percent(12.5), 3),
    (4, Percent(12.5), 5),
    (499, Percent(0.1), 499),
    (500, Percent(0.1), 501),
    (7, Percent(100), 14),
    (0, Percent(100), 0),
  )
  count = Volume { vehicles }
  expect grow_east(count, growth).vehicles == expected
}

test "a prohibited movement keeps its count" {
  count = Volume { vehicles: 16, heavy: 1, equivalents: 17.3 }
  expect grow_east(count, 100, banned: [eastbound]) == count
}
