import ./layouts { Site, Streets }
import ./turning { TurningTable }
import ./volumes { Volume }

// The movements have 1 to 12 vehicles, going clockwise from the left turn from the north.
fn drawing(legs: Streets) -> Text {
  site = Site { id: "a", name: "A", legs }
  var turns = TurningTable()
  for position, movement in movements.all_movements {
    if site.allows(movement) { turns.add(movement, Volume { vehicles: position + 1 }) }
  }

  draw(SiteTurns { site, turns }).join("\n")
}

test "a crossroads" {
  expect drawing(Streets { north: "Oak", east: "Église", south: "Ash", west: "Mill" }) == """
                           Oak
                      in 6  out 24
                 │   3      2      1   │
                 │   ←      ↓      →   │
    ─────────────┘                     └─────────────
    Mill      10 ↑                     ↑ 6     Église
    in 33     11 →     78 vehicles     ← 5      in 15
    out 15    12 ↓                     ↓ 4     out 21
    ─────────────┐                     ┌─────────────
                 │   ←      ↑      →   │
                 │   7      8      9   │
                      in 24  out 18
                           Ash
    """
}

test "a missing leg is closed off" {
  expect drawing(Streets { east: "Mill", south: "Ash" }) == """
                ┌──────────────────────────────────
                │                              Mill
                │     13 vehicles              in 4
                │                     ↓ 4     out 9
                │                     ┌────────────
                │                 →   │
                │                 9   │
                      in 9  out 4
                          Ash
    """
}
