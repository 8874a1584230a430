// Gathers one site's counts, in any order, and finds the intervals that were fully counted.
import ./clock { Minute, Span }
import ./hours { Interval, IntervalLength, Series }
import ./layouts { Site }
import ./movements { Movement, all_movements }
import ./turning { TurningTable }
import ./volumes { Volume }

// One movement in one interval. If a class of vehicle wasn't counted, `has_blank` is true.
pub data Observation {
  start: Minute,
  minutes: IntervalLength,
  movement: Movement,
  volume: Volume,
  has_blank: Bool,
}

pub type Conflict = repeated | overlaps(Span) | other_length(IntervalLength)

// A time that's left out.
pub data Gap { span: Span, cause: Cause }

// An incomplete interval lacks some movements. A short break between intervals has no rows at all.
pub type Cause = lacks(List<Movement>) | no_rows

// A longer time between two intervals is taken as planned.
const max_break_minutes = 60

pub data SiteCounts { site: Site, series: Series, gaps: List<Gap> }

// What's known so far of one interval. `counted` has those of `seen` that had no blank.
data Draft {
  turns: TurningTable = TurningTable(),
  seen: List<Movement> = [],
  counted: List<Movement> = [],
}

// The first observation sets `minutes`.
pub type Tally { minutes: IntervalLength, drafts: Map<Minute, Draft> }
  // No two intervals overlap.
  claim every early, _ in @drafts {
    every late, _ in @drafts {
      if early < late { early + @minutes <= late }
    }
  }
  // A movement only counts if a row gave it.
  claim every _, draft in @drafts {
    every movement in draft.counted { draft.seen.has(movement) }
  }

pub fn Tally.new() -> Tally {
  claim result.drafts.is_empty()

  Tally { minutes: clock.minutes_per_hour, drafts: Map() }
}

// Fails with a Conflict rather than count any vehicle twice.
pub fn Tally.add(edit self, observation: Observation) {
  claim if (old self).has_seen(observation) { fails }
  claim if succeeds { @has_seen(observation) }
  claim every earlier: Observation {
    if (old self).has_seen(earlier) { @has_seen(earlier) }
  }

  // A good row is always accepted, and a refused one leaves no trace.
  claim succeeds == (old self).has_room_for(observation)
  claim if fails { identical(self, old self) }
  claim if succeeds { @minutes == observation.minutes }

  // The row changes only its own interval.
  claim every other: Minute {
    if other != observation.start { @drafts.get(other) == (old @drafts).get(other) }
  }

  claim if succeeds {
    @drafts.get(observation.start) is some(now)
      and adds_row((old @drafts).get(observation.start) else Draft {}, observation, now)
  }

  if @drafts.is_empty() { @minutes = observation.minutes }
  if observation.minutes != @minutes { fail Conflict.other_length(@minutes) }
  if not @drafts.has(observation.start) { @check_is_free(observation.start) }

  edit draft = @drafts.get_or_insert(observation.start, Draft {})
  if draft.seen.has(observation.movement) { fail Conflict.repeated }
  draft.seen.push(observation.movement)
  if not observation.has_blank { draft.counted.push(observation.movement) }
  draft.turns.add(observation.movement, observation.volume)
}

spec fn Tally.has_seen(self, observation: Observation) -> Bool {
  @drafts.get(observation.start) is some(draft) and draft.seen.has(observation.movement)
}

// The row is as long as the site's other intervals, repeats no row, and overlaps no other interval.
spec fn Tally.has_room_for(self, row: Observation) -> Bool {
  not @has_seen(row) and every start, _ in @drafts {
    row.minutes == @minutes
      and (start == row.start or start + @minutes <= row.start or row.start + @minutes <= start)
  }
}

// The row's vehicles are added once to its own movement, which is counted unless the row has a
// blank. No other movement changes.
spec fn adds_row(before: Draft, row: Observation, after: Draft) -> Bool {
  every movement: Movement {
    is_own = movement == row.movement
    added = if is_own { row.volume } else { Volume {} }
    volumes.is_sum(after.turns.volume(movement), [before.turns.volume(movement), added])
      and after.seen.has(movement) == (before.seen.has(movement) or is_own)
      and after.counted.has(movement)
        == (before.counted.has(movement) or (is_own and not row.has_blank))
  }
}

fn Tally.check_is_free(self, start: Minute) {
  claim succeeds
    == every other, _ in @drafts { other + @minutes <= start or start + @minutes <= other }

  for other in start - @minutes + 1..start + @minutes {
    if @drafts.has(other) {
      fail Conflict.overlaps(Span { start: other, end: other + @minutes })
    }
  }
}

spec fn is_fully_counted(draft: Draft, site: Site) -> Bool {
  every movement: Movement {
    if site.allows(movement) { draft.counted.has(movement) }
  }
}

fn Draft.missing(self, site: Site) -> List<Movement> {
  claim result.is_empty() == is_fully_counted(self, site)
  claim every movement: Movement {
    result.has(movement) == (site.allows(movement) and not @counted.has(movement))
  }

  all_movements.filter(movement => site.allows(movement) and not @counted.has(movement))
}

pub fn Tally.finish(self, site: Site) -> SiteCounts {
  // Every interval is either used or reported.
  claim result.series.intervals.size + result.gaps.count(gap => gap.cause is :lacks(_))
    == @drafts.size
  claim result.site == site and result.series.minutes == @minutes
  claim result.series.is_in_order()

  // An interval is used, just as it was counted, exactly if no allowed movement lacks its count.
  claim every interval in result.series.intervals {
    @drafts.get(interval.start) is some(draft)
      and is_fully_counted(draft, site)
      and interval.turns == draft.turns
  }

  claim every start, draft in @drafts {
    if is_fully_counted(draft, site) {
      any interval in result.series.intervals { interval.start == start }
    }
  }

  // Each of the others is reported at its own time, with just the movements that it lacks.
  claim every gap in result.gaps { gap.cause is :no_rows or @is_incomplete(gap, site) }

  claim every start, draft in @drafts {
    if not is_fully_counted(draft, site) {
      any gap in result.gaps { gap.span.start == start and gap.cause is :lacks(_) }
    }
  }

  // The remaining gaps are just the short breaks.
  claim every span: Span {
    result.gaps.has(Gap { span, cause: :no_rows }) == @is_break(span)
  }

  var intervals = List<Interval>(), incomplete = List<Gap>()
  starts = @drafts.keys().sorted()
  for done, start in starts {
    invariant intervals.size + incomplete.size == done
    invariant every gap in incomplete { @is_incomplete(gap, site) }
    invariant every interval in intervals { done > 0 and interval.start <= starts[done - 1] }
    invariant every earlier in starts[..done] {
      if @drafts.get(earlier) is some(found) and not is_fully_counted(found, site) {
        any gap in incomplete { gap.span.start == earlier and gap.cause is :lacks(_) }
      }
    }

    invariant every earlier in starts[..done] {
      if @drafts.get(earlier) is some(found) and is_fully_counted(found, site) {
        any interval in intervals { interval.start == earlier }
      }
    }

    draft = @drafts.get(start) else panic("that's one of its keys")
    missing = draft.missing(site)
    if missing.is_empty() {
      intervals.push(Interval { start, turns: draft.turns })
    } else {
      incomplete.push(Gap { span: Span { start, end: start + @minutes }, cause: :lacks(missing) })
    }
  }

  breaks = @breaks().map(span => Gap { span, cause: :no_rows })
  spec found = incomplete
  gaps = incomplete + breaks
  prove every gap in found { gaps.has(gap) and gap.cause is :lacks(_) }
  SiteCounts { site, series: Series { minutes: @minutes, intervals }, gaps }
}

spec fn Tally.is_incomplete(self, gap: Gap, site: Site) -> Bool {
  @drafts.get(gap.span.start) is some(draft)
    and not is_fully_counted(draft, site)
    and gap.span.end == gap.span.start + @minutes
    and gap.cause is :lacks(missing)
    and missing == draft.missing(site)
}

fn Tally.breaks(self) -> List<Span> {
  claim every span: Span { result.has(span) == @is_break(span) }

  var breaks = List<Span>()
  starts = @drafts.keys().sorted()
  for at in 1..starts.size {
    invariant every span: Span {
      breaks.has(span) == (@is_break(span) and starts.size > 0 and span.end <= starts[at - 1])
    }

    between = Span { start: starts[at - 1] + @minutes, end: starts[at] }
    if 1 <= between.end - between.start <= max_break_minutes { breaks.push(between) }
  }

  breaks
}

// The span is 1 to 60 minutes from the end of one interval to the start of another, and no interval
// has any of those minutes.
spec fn Tally.is_break(self, span: Span) -> Bool {
  1 <= span.end - span.start <= 60
    and (any start, _ in @drafts { start + @minutes == span.start })
    and @drafts.has(span.end)
    and every start, _ in @drafts { start + @minutes <= span.start or span.end <= start }
}
