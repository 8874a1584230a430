// Works out all that the report says.
import ./clock { Span }
import ./corridor
import ./hours { Hour, Series }
import ./layouts { Site }
import ./movements { Movement }
import ./peaking { Profile }
import ./selections { Selection }
import ./tallies { SiteCounts }
import ./turning { TurningTable }
import ./volumes { Volume }

// One site's traffic in one fully counted hour.
pub data SiteHour { site: Site, span: Span, turns: TurningTable, profile: Profile }

// Returns none for a movement that isn't allowed, and that nobody made.
pub fn SiteHour.volume(self, movement: Movement) -> Volume? {
  volume = @turns.volume(movement)
  if @site.allows(movement) or volume.vehicles > 0 { volume } else { none }
}

// `hour` is none if the site has no fully counted hour.
pub data OwnPeak { site: Site, hour: SiteHour? }

// `corridor_peak` has every site's traffic. It's none if the sites have no hour in common.
pub data Study { own_peaks: List<OwnPeak>, corridor_peak: List<SiteHour>? }

pub fn analyze(sites: [SiteCounts], selection: Selection) -> Study {
  proved require every counts in sites { counts.series.is_in_order() }

  candidates = sites.map(counts => competing_hours(counts.series, selection))

  own_peaks = List.filled_by(sites.size, at => OwnPeak {
    site: sites[at].site,
    hour: hours.busiest(candidates[at]).map(hour => site_hour(sites[at], hour)),
  })

  corridor_peak = corridor.peak_hour(candidates).map(peak => {
    List.filled_by(sites.size, at => site_hour(sites[at], peak.hours[at]))
  })

  Study { own_peaks, corridor_peak }
}

fn competing_hours(series: Series, selection: Selection) -> List<Hour> {
  proved require series.is_in_order()
  claim corridor.has_distinct_starts(result)

  counted = series.full_hours()
  prove corridor.has_distinct_starts(counted)
  counted.filter(hour => selection.admits(hour.span()))
}

fn site_hour(counts: SiteCounts, hour: Hour) -> SiteHour {
  SiteHour {
    site: counts.site,
    span: hour.span(),
    turns: counts.series.turns_in(hour),
    profile: counts.series.intervals_in(hour).map(interval => interval.equivalents()),
  }
}
