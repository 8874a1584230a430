// Why fitting one direction of a leg reaches its total, and doesn't upset the other.
part of scaling

proof fn shares_add_up(before: Estimate, after: Estimate, stream: Stream, shares: [Int]) {
  require shares.size == 12
  require every at, movement in all_movements {
    if stream.has(movement) and before.counted.site.allows(movement) {
      after.turns.volume(movement).vehicles == shares[at]
    } else {
      shares[at] == 0 and after.turns.volume(movement) == before.turns.volume(movement)
    }
  }

  claim vehicles_in(after.turns, movement => stream.has(movement))
    == shares.sum() + prohibited_in(before, stream)
}

// Each pair has an estimate before the stream is fitted, and after.
proof fn ignores_other_movements(
  one: (Estimate, Estimate),
  other: (Estimate, Estimate),
  stream: Stream,
  total: Int,
) {
  require is_shared_out(one.0, one.1, stream, total), other.0.counted == one.0.counted
  require every movement in all_movements {
    if stream.has(movement) {
      other.0.turns.volume(movement) == one.0.turns.volume(movement)
        and other.1.turns.volume(movement) == one.1.turns.volume(movement)
    }
  }

  claim is_shared_out(other.0, other.1, stream, total)
}
