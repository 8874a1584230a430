test "each leg has the traffic that entered and left by it" (counts: List<(Movement, u16)>) {
  var turns = TurningTable()
  for (movement, vehicles) in counts { turns.add(movement, Volume { vehicles }) }

  for leg in Leg.all {
    entered = counts.filter(count => count.0.from == leg).sum(count => Int(count.1))
    left = counts.filter(count => count.0.exit() == leg).sum(count => Int(count.1))
    expect turns.entering(leg).vehicles == entered
    expect turns.leaving(leg).vehicles == left
  }

  expect turns.total().vehicles == counts.sum(count => Int(count.1))
}
