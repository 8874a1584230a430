// Works out all that the report says.
part proofs/studies

import ./clock { Span }
import ./corridor { CommonHour }
import ./hours { Hour, Series }
import ./layouts { Link, LinkEnd, Site }
import ./peaking { Profile }
import ./selections { Selection }
import ./tallies { SiteCounts }
import ./turning { TurningTable }

// One site's traffic in one fully counted hour.
pub data SiteHour { site: Site, span: Span, turns: TurningTable, profile: Profile }

// `hour` is none if the site has no fully counted hour.
pub data OwnPeak { site: Site, hour: SiteHour? }

// The same hour of the day at a link's two sites.
pub data Pair { from: SiteHour, to: SiteHour }

// `hours` is none if the link's sites have no hour in common.
pub data Comparison { link: Link, hours: Pair? }

// `corridor_peak` has every site's traffic. It's none if the sites have no hour in common.
pub data Study {
  own_peaks: List<OwnPeak>,
  corridor_peak: List<SiteHour>?,
  comparisons: List<Comparison>,
}

pub fn analyze(sites: [SiteCounts], links: [Link], selection: Selection) -> Study {
  proved require every counts in sites { counts.series.is_in_order() }

  // Each site is shown with its own busiest hour, of those that the selection admits.
  claim result.own_peaks.size == sites.size and every at, peak in result.own_peaks {
    peak.site == sites[at].site and is_own_peak(peak.hour, sites[at], selection)
  }

  // The corridor's peak is chosen from just those hours, and each site is shown with its part.
  // Each link is compared in that peak, or else in the peak of just its two sites.
  claim any competing: List<List<Hour>> {
    are_competing(competing, sites, selection)
      and is_corridor_peak(result.corridor_peak, sites, competing)
      and every comparison in result.comparisons {
        is_in_peak(comparison, result.corridor_peak, sites, competing)
      }
  }

  // No other site can stop two neighbors from being compared, and they're only ever compared over
  // fully counted hours at one time of day.
  claim result.comparisons.size == links.size and every at, comparison in result.comparisons {
    comparison.link == links[at] and is_fair(comparison, sites, selection)
  }

  candidates = sites.map(counts => competing_hours(counts.series, selection))
  own_peaks = List.filled_by(sites.size, at => own_peak(sites[at], candidates[at]))
  peak = corridor_peak(sites, candidates)
  comparisons = links.map(link => compare(link, peak, sites, candidates))
  Study { own_peaks, corridor_peak: peak, comparisons }
}

fn competing_hours(series: Series, selection: Selection) -> List<Hour> {
  claim if series.is_in_order() { corridor.has_distinct_starts(result) }
  claim are_competing_at(result, series, selection)

  counted = series.full_hours()
  counted.filter(hour => selection.admits(hour.span()))
}

fn own_peak(counts: SiteCounts, competing: [Hour]) -> OwnPeak {
  claim result.site == counts.site
  claim every selection: Selection {
    if are_competing_at(competing, counts.series, selection) {
      is_own_peak(result.hour, counts, selection)
    }
  }

  OwnPeak { site: counts.site, hour: hours.busiest(competing).map(hour => site_hour(counts, hour)) }
}

fn corridor_peak(sites: [SiteCounts], competing: [List<Hour>]) -> List<SiteHour>? {
  proved require competing.size == sites.size, corridor.has_no_repeats(competing)
  proved require every at, counted in competing {
    every hour in counted { sites[at].series.has_hour(hour) }
  }

  claim is_corridor_peak(result, sites, competing)

  peak = try corridor.peak_hour(competing)
  List.filled_by(sites.size, at => site_hour(sites[at], peak.hours[at]))
}

// A link is compared in the corridor's peak hour if there is one, so that the tables agree.
fn compare(
  link: Link,
  peak: List<SiteHour>?,
  sites: [SiteCounts],
  competing: [List<Hour>],
) -> Comparison {
  proved require competing.size == sites.size, corridor.has_no_repeats(competing)
  proved require is_corridor_peak(peak, sites, competing)
  proved require every at, counted in competing {
    every hour in counted { sites[at].series.has_hour(hour) }
  }

  claim result.link == link and is_in_peak(result, peak, sites, competing)
  claim every selection: Selection {
    if are_competing(competing, sites, selection) { is_fair(result, sites, selection) }
  }

  from = sites.find_where(counts => counts.site.id == link.from.site) else panic("links join sites")
  to = sites.find_where(counts => counts.site.id == link.to.site) else panic("links join sites")
  if peak is some(parts) {
    proof parts_start_together(parts, sites, competing, from, to)
    return Comparison { link, hours: Pair { from: parts[from], to: parts[to] } }
  }

  common = corridor.peak_hour([competing[from], competing[to]]) else {
    proof no_time_means_no_hour(sites[from].series, sites[to].series, [
      competing[from],
      competing[to],
    ])
    return Comparison { link, hours: none }
  }

  pair = Pair {
    from: site_hour(sites[from], common.hours[0]),
    to: site_hour(sites[to], common.hours[1]),
  }

  Comparison { link, hours: pair }
}

fn site_hour(counts: SiteCounts, hour: Hour) -> SiteHour {
  claim if counts.series.has_hour(hour) { shows(result, counts, hour.first) }

  SiteHour {
    site: counts.site,
    span: hour.span(),
    turns: counts.series.turns_in(hour),
    profile: counts.series.intervals_in(hour).map(interval => interval.equivalents()),
  }
}

// A fully counted hour begins with the interval at `first`, and the selection admits it.
spec fn competes(series: Series, first: Int, selection: Selection) -> Bool {
  hours.begins_full_hour(series, first) and selection.covers_hour(series.intervals[first].start)
}

// `shown` has this site, and the times and traffic of just the hour that begins at `first`.
spec fn shows(shown: SiteHour, counts: SiteCounts, first: Int) -> Bool {
  opaque
  intervals = counts.series.hour_at(first)
  hours.begins_full_hour(counts.series, first)
    and shown.site == counts.site
    and shown.span.start == counts.series.intervals[first].start
    and shown.span.end == shown.span.start + 60
    and hours.is_sum_of(shown.turns, intervals)
    and shown.turns.hundredths() == counts.series.hundredths_at(first)
    and shown.profile.size == intervals.size
    and every at, interval in intervals { shown.profile[at].units == interval.turns.hundredths() }
}

// No other hour that competes is busier than the one at `first`, or as busy and earlier.
spec fn is_busiest(series: Series, first: Int, selection: Selection) -> Bool {
  competes(series, first, selection) and every other in 0..series.intervals.size {
    lead = series.hundredths_at(first) - series.hundredths_at(other)
    if competes(series, other, selection) {
      lead > 0 or (lead == 0 and series.intervals[first].start <= series.intervals[other].start)
    }
  }
}

spec fn is_own_peak(peak: SiteHour?, counts: SiteCounts, selection: Selection) -> Bool {
  series = counts.series
  match peak {
    none => every first in 0..series.intervals.size { not competes(series, first, selection) }
    some(shown) => any first in 0..series.intervals.size {
      is_busiest(series, first, selection) and shows(shown, counts, first)
    }
  }
}

// `listed` has all of the hours that compete, and no others.
spec fn are_competing_at(listed: [Hour], series: Series, selection: Selection) -> Bool {
  (every hour in listed {
    series.has_hour(hour) and competes(series, hour.first, selection)
  })
    and every first in 0..series.intervals.size {
      if competes(series, first, selection) {
        any hour in listed { hour.first == first }
      }
    }
}

spec fn are_competing(listed: [List<Hour>], sites: [SiteCounts], selection: Selection) -> Bool {
  listed.size == sites.size
    and corridor.has_no_repeats(listed)
    and every at, counts in sites { are_competing_at(listed[at], counts.series, selection) }
}

spec fn is_corridor_peak(
  shown: List<SiteHour>?,
  sites: [SiteCounts],
  competing: [List<Hour>],
) -> Bool {
  match shown {
    none => corridor.have_no_common_time(competing)
    some(parts) => any peak: CommonHour {
      corridor.is_peak_of(peak, competing)
        and parts.size == sites.size
        and peak.hours.size == sites.size
        and every at, part in parts { shows(part, sites[at], peak.hours[at].first) }
    }
  }
}

spec fn position_of(end: LinkEnd, sites: [SiteCounts]) -> Int? {
  sites.find_where(counts => counts.site.id == end.site)
}

// The link has its sites' parts of the corridor's peak. If there's none, it has what would be the
// corridor's peak if they were the only sites.
spec fn is_in_peak(
  comparison: Comparison,
  peak: List<SiteHour>?,
  sites: [SiteCounts],
  competing: [List<Hour>],
) -> Bool {
  opaque
  from = position_of(comparison.link.from, sites) else return false
  to = position_of(comparison.link.to, sites) else return false
  if peak is some(parts) {
    return comparison.hours is some(pair)
      and parts.get(from) == pair.from
      and parts.get(to) == pair.to
  }

  competing.size == sites.size and match comparison.hours {
    none => corridor.have_no_common_time([competing[from], competing[to]])
    some(pair) => any common: CommonHour {
      corridor.is_peak_of(common, [competing[from], competing[to]])
        and common.hours.size == 2
        and shows(pair.from, sites[from], common.hours[0].first)
        and shows(pair.to, sites[to], common.hours[1].first)
    }
  }
}

// The link is compared over hours that compete, at one time of day, unless its sites have no such
// hours.
spec fn is_fair(comparison: Comparison, sites: [SiteCounts], selection: Selection) -> Bool {
  opaque
  from = position_of(comparison.link.from, sites) else return false
  to = position_of(comparison.link.to, sites) else return false
  match comparison.hours {
    none => share_no_hour(sites[from].series, sites[to].series, selection)
    some(pair) => is_usable(pair.from, sites[from], selection)
      and is_usable(pair.to, sites[to], selection)
      and pair.from.span.start.floor_mod(1440) == pair.to.span.start.floor_mod(1440)
  }
}

spec fn is_usable(shown: SiteHour, counts: SiteCounts, selection: Selection) -> Bool {
  any first in 0..counts.series.intervals.size {
    competes(counts.series, first, selection) and shows(shown, counts, first)
  }
}

spec fn share_no_hour(one: Series, other: Series, selection: Selection) -> Bool {
  every first in 0..one.intervals.size {
    every second in 0..other.intervals.size {
      if competes(one, first, selection) and competes(other, second, selection) {
        one.intervals[first].start.floor_mod(1440) != other.intervals[second].start.floor_mod(1440)
      }
    }
  }
}
