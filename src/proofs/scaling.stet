// Why fitting one direction of a leg doesn't upset the other.
part of scaling

// Each pair has the turns before the stream is fitted, and after.
proof fn ignores_other_movements(
  site: Site,
  counted: TurningTable,
  stream: Stream,
  total: Int,
  one: (TurningTable, TurningTable),
  other: (TurningTable, TurningTable),
) {
  require is_shared_out(one.1, site, counted, one.0, stream, total)
  require every movement in all_movements {
    if stream.has(movement) {
      other.0.volume(movement) == one.0.volume(movement)
        and other.1.volume(movement) == one.1.volume(movement)
    }
  }

  claim is_shared_out(other.1, site, counted, other.0, stream, total)
}
