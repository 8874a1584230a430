// The peak hour that all of a corridor's sites have in common.
part proofs/corridor

import ./clock { Minute, TimeOfDay, minutes_per_day, time_of }
import ./hours { Hour }
import ./volumes { Equivalents }

// One hour for each site, all at the same time of day, though not always on the same day.
// `start` is when the first of them begins.
pub data CommonHour { hours: List<Hour>, start: Minute, equivalents: Equivalents }

// How many sites fully counted one hour of one day, and the traffic that they saw in it.
data HourTotals { sites: Int = 0, equivalents: Equivalents = 0 }

fn totals_by_start(sites: [List<Hour>]) -> Map<Minute, HourTotals> {
  proved require has_no_repeats(sites)
  claim are_totals_of(result, sites)

  var by_start = Map<Minute, HourTotals>()
  for done, counted in sites {
    invariant are_totals_of(by_start, sites[..done])

    for position, hour in counted {
      invariant every start: Minute {
        found = by_start.get(start) else HourTotals {}
        found.sites
            == sites_counting(sites[..done], start) + Int(has_start(counted[..position], start))
          and found.equivalents.units
            == traffic_in(sites[..done], start) + site_traffic(counted[..position], start)
      }

      edit totals = by_start.get_or_insert(hour.start, HourTotals {})
      totals.sites += 1
      totals.equivalents += hour.equivalents
    }
  }

  by_start
}

// Chooses among the days on which a site was counted at `time`. Every site ranks the days alike, so
// they all choose the same day if there's one that they share.
fn preferred_hour(counted: [Hour], time: TimeOfDay, by_start: Map<Minute, HourTotals>) -> Hour? {
  claim (result is not none) == is_counted_at(counted, time)
  claim if result is some(hour) { counted.has(hour) and time_of(hour.start) == time }

  counted.filter(hour => time_of(hour.start) == time).min_by(hour => {
    totals = by_start.get(hour.start) else panic("every counted hour has its totals")
    (-totals.sites, -totals.equivalents, hour.start)
  })
}

fn common_hour(
  sites: [List<Hour>],
  time: TimeOfDay,
  by_start: Map<Minute, HourTotals>,
) -> CommonHour? {
  proved require are_totals_of(by_start, sites)
  claim (result is not none) == are_all_counted_at(sites, time)
  claim if result is some(common) {
    is_common_to(common, sites) and time_of(common.start) == time
  }

  var chosen = List<Hour>()
  for done, counted in sites {
    invariant chosen.size == done
    invariant every site in 0..done {
      sites[site].has(chosen[site])
        and time_of(chosen[site].start) == time
        and is_preferred(chosen[site], sites[site], sites)
    }

    chosen.push(try preferred_hour(counted, time, by_start))
  }

  start = (try chosen.min_by(hour => hour.start)).start
  equivalents = chosen.sum(hour => hour.equivalents)
  CommonHour { hours: chosen, start, equivalents }
}

// A common hour for each time of day that has one.
fn common_hours(sites: [List<Hour>]) -> List<CommonHour> {
  proved require has_no_repeats(sites)
  claim every common in result { is_common_to(common, sites) }
  claim every time in 0..minutes_per_day {
    if are_all_counted_at(sites, time) {
      any common in result { time_of(common.start) == time }
    }
  }

  by_start = totals_by_start(sites)
  var found = List<CommonHour>()
  for time in 0..minutes_per_day {
    if common_hour(sites, time, by_start) is some(common) { found.push(common) }
  }

  found
}

fn busiest(candidates: [CommonHour]) -> CommonHour? {
  claim (result is none) == candidates.is_empty()
  claim if result is some(peak) {
    candidates.has(peak) and every common in candidates { beats(peak, common) }
  }

  candidates.min_by(common => (-common.equivalents, common.start))
}

// `sites` has each site's fully counted hours.
pub fn peak_hour(sites: [List<Hour>]) -> CommonHour? {
  proved require has_no_repeats(sites)

  claim if result is some(peak) { is_peak_of(peak, sites) }
  claim if result is none { have_no_common_time(sites) }

  // Days are never mixed if one day covers every site at that time.
  claim every start: Minute {
    if result is some(peak) and is_shared(sites, start) and time_of(start) == time_of(peak.start) {
      every hour in peak.hours { hour.start == peak.start }
    }
  }

  // No hour that every site counted on one day is busier than the peak, or as busy and earlier.
  claim every start: Minute {
    if result is some(peak) and is_shared(sites, start) { beats_day(peak, sites, start) }
  }

  candidates = common_hours(sites)
  peak = try busiest(candidates)
  proof beats_every_choice(peak, candidates, sites)
  proof respects_shared_days(peak, candidates, sites)
  peak
}

// No other choice of a preferred hour from each site is busier, or as busy and earlier.
pub spec fn is_peak_of(peak: CommonHour, sites: [List<Hour>]) -> Bool {
  is_common_to(peak, sites) and every other: CommonHour {
    if is_common_to(other, sites) { beats(peak, other) }
  }
}

pub spec fn have_no_common_time(sites: [List<Hour>]) -> Bool {
  every time in 0..minutes_per_day { not are_all_counted_at(sites, time) }
}

spec fn beats(peak: CommonHour, other: CommonHour) -> Bool {
  other.equivalents < peak.equivalents
    or (other.equivalents == peak.equivalents and peak.start <= other.start)
}

spec fn beats_day(peak: CommonHour, sites: [List<Hour>], start: Int) -> Bool {
  traffic_in(sites, start) < peak.equivalents.units
    or (traffic_in(sites, start) == peak.equivalents.units and peak.start <= start)
}

spec fn is_counted_at(counted: [Hour], time: Int) -> Bool {
  any hour in counted { time_of(hour.start) == time }
}

spec fn are_all_counted_at(sites: [List<Hour>], time: Int) -> Bool {
  sites.size > 0 and every counted in sites { is_counted_at(counted, time) }
}

spec fn is_common_to(common: CommonHour, sites: [List<Hour>]) -> Bool {
  common.hours.size == sites.size
    and common.equivalents == common.hours.sum(hour => hour.equivalents)
    and (any hour in common.hours { hour.start == common.start })
    and every site, hour in common.hours {
      sites[site].has(hour)
        and is_preferred(hour, sites[site], sites)
        and time_of(hour.start) == time_of(common.start)
        and common.start <= hour.start
    }
}

// No site has two hours that start together, which would count it twice among a day's sites.
pub spec fn has_no_repeats(sites: [List<Hour>]) -> Bool {
  every counted in sites { has_distinct_starts(counted) }
}

pub spec fn has_distinct_starts(counted: [Hour]) -> Bool {
  every late in 0..counted.size {
    every early in 0..late { counted[early].start != counted[late].start }
  }
}

spec fn has_start(counted: [Hour], start: Int) -> Bool {
  any hour in counted { hour.start == start }
}

spec fn is_shared(sites: [List<Hour>], start: Int) -> Bool {
  every counted in sites { has_start(counted, start) }
}

// How many sites fully counted the hour that begins at `start`.
spec fn sites_counting(sites: [List<Hour>], start: Int) -> Int {
  sites.count(counted => has_start(counted, start))
}

// The hundredths of a car that those sites saw in it.
spec fn traffic_in(sites: [List<Hour>], start: Int) -> Int {
  sites.sum(counted => site_traffic(counted, start))
}

spec fn site_traffic(counted: [Hour], start: Int) -> Int {
  counted.sum(hour => if hour.start == start { hour.equivalents.units } else { 0 })
}

spec fn are_totals_of(by_start: Map<Minute, HourTotals>, sites: [List<Hour>]) -> Bool {
  every start: Minute {
    found = by_start.get(start) else HourTotals {}
    found.sites == sites_counting(sites, start)
      and found.equivalents.units == traffic_in(sites, start)
  }
}

// Of the days on which a site was counted at this time, `hour` is on the one when the most sites
// were, then on the one when those sites were busiest, and then on the earliest.
spec fn is_preferred(hour: Hour, counted: [Hour], sites: [List<Hour>]) -> Bool {
  every other in counted {
    more_sites = sites_counting(sites, hour.start) - sites_counting(sites, other.start)
    more_traffic = traffic_in(sites, hour.start) - traffic_in(sites, other.start)
    if time_of(other.start) == time_of(hour.start) {
      more_sites > 0
        or (more_sites == 0 and more_traffic > 0)
        or (more_sites == 0 and more_traffic == 0 and hour.start <= other.start)
    }
  }
}
