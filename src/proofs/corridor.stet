// Why ranking each site's days by itself gives the corridor's peak hour.
part of corridor

// `candidates` has a common hour for each time of day that has one.
spec fn covers_each_time(candidates: [CommonHour], sites: [List<Hour>]) -> Bool {
  (every common in candidates { is_common_to(common, sites) })
    and every time in 0..minutes_per_day {
      if are_all_counted_at(sites, time) {
        any common in candidates { time_of(common.start) == time }
      }
    }
}

// A time of day has just one common hour, since no two of a site's days rank the same.
proof fn one_choice_per_time(first: CommonHour, second: CommonHour, sites: [List<Hour>]) {
  require has_no_repeats(sites), is_common_to(first, sites), is_common_to(second, sites)
  require time_of(first.start) == time_of(second.start)
  claim first.equivalents == second.equivalents and first.start == second.start

  prove every site in 0..sites.size { first.hours[site].start == second.hours[site].start }
}

proof fn beats_every_choice(peak: CommonHour, candidates: [CommonHour], sites: [List<Hour>]) {
  require has_no_repeats(sites), covers_each_time(candidates, sites)
  require every common in candidates { beats(peak, common) }
  claim every other: CommonHour {
    if is_common_to(other, sites) { beats(peak, other) }
  } by {
    if candidates.first_where(common => time_of(common.start) == time_of(other.start))
        is some(common) {
      one_choice_per_time(common, other, sites)
    }
  }
}

// A day that every site shares has the most sites, so each site prefers one, and the same one.
proof fn shared_day_is_chosen(common: CommonHour, sites: [List<Hour>], start: Minute) {
  require has_no_repeats(sites), is_common_to(common, sites), is_shared(sites, start)
  require time_of(start) == time_of(common.start)
  claim every hour in common.hours { hour.start == common.start }
  claim beats_day(common, sites, start)

  prove sites_counting(sites, start) == sites.size
  prove every site, hour in common.hours { sites_counting(sites, hour.start) == sites.size } by {
    prove has_start(sites[site], start)
  }

  prove every hour in common.hours { is_shared(sites, hour.start) }
  prove every site, hour in common.hours { hour.start == common.start } by {
    if common.hours.find_where(first => first.start == common.start) is some(first) {
      prove has_start(sites[site], common.start) and has_start(sites[first], hour.start)
    }
  }

  prove every site, hour in common.hours {
    site_traffic(sites[site], common.start) == hour.equivalents.units
  }

  prove has_start(sites[0], start) and is_preferred(common.hours[0], sites[0], sites)
}

proof fn respects_shared_days(peak: CommonHour, candidates: [CommonHour], sites: [List<Hour>]) {
  require has_no_repeats(sites), covers_each_time(candidates, sites)
  require sites.size > 0, is_common_to(peak, sites)
  require every common in candidates { beats(peak, common) }
  claim every start: Minute {
    if is_shared(sites, start) and time_of(start) == time_of(peak.start) {
      every hour in peak.hours { hour.start == peak.start }
    }
  } by {
    shared_day_is_chosen(peak, sites, start)
  }

  claim every start: Minute {
    if is_shared(sites, start) { beats_day(peak, sites, start) }
  } by {
    prove are_all_counted_at(sites, time_of(start))
    if candidates.first_where(common => time_of(common.start) == time_of(start)) is some(common) {
      shared_day_is_chosen(common, sites, start)
    }
  }
}

pub proof fn pair_never_coincides(sites: [List<Hour>]) {
  require sites.size == 2, have_no_common_time(sites)
  claim every first in sites[0] {
    every second in sites[1] { time_of(first.start) != time_of(second.start) }
  }

  prove every first in sites[0] { not are_all_counted_at(sites, time_of(first.start)) }
}
