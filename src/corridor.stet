// The peak hour that all of a corridor's sites have in common.
import ./clock { Minute, TimeOfDay, minutes_per_day, time_of }
import ./hours { Hour }
import ./volumes { Equivalents }

// One hour for each site, all at the same time of day, though not always on the same day.
// `start` is when the first of them begins.
pub data CommonHour { hours: List<Hour>, start: Minute, equivalents: Equivalents }

// How many sites fully counted one hour of one day, and the traffic that they saw in it.
data Coverage { sites: Int = 0, equivalents: Equivalents = 0 }

fn coverage_by_start(sites: [List<Hour>]) -> Map<Minute, Coverage> {
  var by_start = Map<Minute, Coverage>()
  for counted in sites {
    for hour in counted {
      edit coverage = by_start.get_or_insert(hour.start, Coverage {})
      coverage.sites += 1
      coverage.equivalents += hour.equivalents
    }
  }

  by_start
}

// Chooses among the days on which a site was counted at `time`. Every site ranks the days alike, so
// they all choose the same day if there's one that they share.
fn preferred_hour(counted: [Hour], time: TimeOfDay, by_start: Map<Minute, Coverage>) -> Hour? {
  claim (result is not none) == is_counted_at(counted, time)
  claim if result is some(hour) { counted.has(hour) and time_of(hour.start) == time }

  counted.filter(hour => time_of(hour.start) == time).min_by(hour => {
    coverage = by_start.get(hour.start) else panic("every counted hour has its coverage")
    (-coverage.sites, -coverage.equivalents, hour.start)
  })
}

fn common_hour(
  sites: [List<Hour>],
  time: TimeOfDay,
  by_start: Map<Minute, Coverage>,
) -> CommonHour? {
  claim (result is not none) == are_all_counted_at(sites, time)
  claim if result is some(common) { is_common_to(common, sites) }

  var chosen = List<Hour>()
  for done, counted in sites {
    invariant chosen.size == done
    invariant every site in 0..done {
      sites[site].has(chosen[site]) and time_of(chosen[site].start) == time
    }

    chosen.push(try preferred_hour(counted, time, by_start))
  }

  start = (try chosen.min_by(hour => hour.start)).start
  equivalents = chosen.sum(hour => hour.equivalents)
  CommonHour { hours: chosen, start, equivalents }
}

// A common hour for each time of day that has one. `sites` has each site's fully counted hours.
pub fn common_hours(sites: [List<Hour>]) -> List<CommonHour> {
  claim every common in result { is_common_to(common, sites) }
  claim every time in 0..minutes_per_day {
    if are_all_counted_at(sites, time) {
      any common in result { time_of(common.start) == time }
    }
  }

  by_start = coverage_by_start(sites)
  var found = List<CommonHour>()
  for time in 0..minutes_per_day {
    if common_hour(sites, time, by_start) is some(common) { found.push(common) }
  }

  found
}

pub fn busiest(candidates: [CommonHour]) -> CommonHour? {
  claim (result is none) == candidates.is_empty()
  claim if result is some(peak) {
    candidates.has(peak) and every common in candidates {
      common.equivalents < peak.equivalents
        or (common.equivalents == peak.equivalents and peak.start <= common.start)
    }
  }

  candidates.min_by(common => (-common.equivalents, common.start))
}

spec fn is_counted_at(counted: [Hour], time: Int) -> Bool {
  any hour in counted { time_of(hour.start) == time }
}

spec fn are_all_counted_at(sites: [List<Hour>], time: Int) -> Bool {
  sites.size > 0 and every counted in sites { is_counted_at(counted, time) }
}

spec fn is_common_to(common: CommonHour, sites: [List<Hour>]) -> Bool {
  common.hours.size == sites.size
    and common.equivalents == common.hours.sum(hour => hour.equivalents)
    and every site, hour in common.hours {
      sites[site].has(hour)
        and time_of(hour.start) == time_of(common.start)
        and common.start <= hour.start
    }
}
