// Gathers one site's counts, in any order, and finds the intervals that were fully counted.
import ./clock { Minute, Span }
import ./hours { Interval, IntervalLength, Series }
import ./layouts { Site }
import ./movements { Movement, all_movements }
import ./turning { TurningTable }
import ./volumes { Volume }

// One movement in one interval. If a class of vehicle wasn't counted, `has_blank` is true.
pub data Observation {
  start: Minute,
  minutes: IntervalLength,
  movement: Movement,
  volume: Volume,
  has_blank: Bool,
}

pub type Conflict = repeated | overlaps(Span) | other_length(IntervalLength)

// An interval that's left out, and the movements that it lacks.
pub data Gap { span: Span, missing: List<Movement> }

pub data SiteCounts { site: Site, series: Series, gaps: List<Gap> }

// What's known so far of one interval. `counted` has those of `seen` that had no blank.
data Draft {
  turns: TurningTable = TurningTable(),
  seen: List<Movement> = [],
  counted: List<Movement> = [],
}

// The first observation sets `minutes`.
pub type Tally { minutes: IntervalLength, drafts: Map<Minute, Draft> }
  // No two intervals overlap.
  claim every early, _ in @drafts {
    every late, _ in @drafts {
      if early < late { early + @minutes <= late }
    }
  }

pub fn Tally.new() -> Tally { Tally { minutes: clock.minutes_per_hour, drafts: Map() } }

// Fails with a Conflict rather than count any vehicle twice.
pub fn Tally.add(edit self, observation: Observation) {
  claim if (old self).has_seen(observation) { fails }
  claim if succeeds { @has_seen(observation) }
  claim every earlier: Observation {
    if (old self).has_seen(earlier) { @has_seen(earlier) }
  }

  if @drafts.is_empty() { @minutes = observation.minutes }
  if observation.minutes != @minutes { fail Conflict.other_length(@minutes) }
  if not @drafts.has(observation.start) { @check_is_free(observation.start) }

  edit draft = @drafts.get_or_insert(observation.start, Draft {})
  if draft.seen.has(observation.movement) { fail Conflict.repeated }
  draft.seen.push(observation.movement)
  if not observation.has_blank { draft.counted.push(observation.movement) }
  draft.turns.add(observation.movement, observation.volume)
}

spec fn Tally.has_seen(self, observation: Observation) -> Bool {
  @drafts.get(observation.start) is some(draft) and draft.seen.has(observation.movement)
}

fn Tally.check_is_free(self, start: Minute) {
  claim succeeds
    == every other, _ in @drafts { other + @minutes <= start or start + @minutes <= other }

  for other in start - @minutes + 1..start + @minutes {
    if @drafts.has(other) {
      fail Conflict.overlaps(Span { start: other, end: other + @minutes })
    }
  }
}

spec fn is_fully_counted(draft: Draft, site: Site) -> Bool {
  every movement: Movement {
    if site.allows(movement) { draft.counted.has(movement) }
  }
}

fn Draft.missing(self, site: Site) -> List<Movement> {
  claim result.is_empty() == is_fully_counted(self, site)
  claim every movement: Movement {
    result.has(movement) == (site.allows(movement) and not @counted.has(movement))
  }

  all_movements.filter(movement => site.allows(movement) and not @counted.has(movement))
}

pub fn Tally.finish(self, site: Site) -> SiteCounts {
  // Every interval is either used or reported.
  claim result.series.intervals.size + result.gaps.size == @drafts.size
  claim every at in 1..result.series.intervals.size {
    result.series.intervals[at - 1].start <= result.series.intervals[at].start
  }

  // An interval is used, just as it was counted, exactly if no allowed movement lacks its count.
  claim every interval in result.series.intervals {
    @drafts.get(interval.start) is some(draft)
      and is_fully_counted(draft, site)
      and interval.turns == draft.turns
  }

  claim every start, draft in @drafts {
    if is_fully_counted(draft, site) {
      any interval in result.series.intervals { interval.start == start }
    }
  }

  var intervals = List<Interval>(), gaps = List<Gap>()
  starts = @drafts.keys().sorted()
  for done, start in starts {
    invariant if intervals.last() is some(last) { done > 0 and last.start <= starts[done - 1] }
    invariant every earlier in starts[..done] {
      if @drafts.get(earlier) is some(found) and is_fully_counted(found, site) {
        any interval in intervals { interval.start == earlier }
      }
    }

    draft = @drafts.get(start) else panic("that's one of its keys")
    missing = draft.missing(site)
    if missing.is_empty() {
      intervals.push(Interval { start, turns: draft.turns })
    } else {
      gaps.push(Gap { span: Span { start, end: start + @minutes }, missing })
    }
  }

  SiteCounts { site, series: Series { minutes: @minutes, intervals }, gaps }
}
