// Why a link is compared at one time of day, and whenever its sites share one.
part of studies

proof fn parts_start_together(
  parts: List<SiteHour>,
  sites: [SiteCounts],
  competing: [List<Hour>],
  from: Size,
  to: Size,
) {
  require competing.size == sites.size, from < sites.size, to < sites.size
  require is_corridor_peak(parts, sites, competing)
  require every at, counted in competing {
    every hour in counted { sites[at].series.has_hour(hour) }
  }

  claim parts[from].span.start.floor_mod(1440) == parts[to].span.start.floor_mod(1440)
}

proof fn no_time_means_no_hour(one: Series, other: Series, competing: [List<Hour>]) {
  require competing.size == 2, corridor.have_no_common_time(competing)
  claim every selection: Selection {
    if are_competing_at(competing[0], one, selection)
        and are_competing_at(competing[1], other, selection) {
      share_no_hour(one, other, selection)
    }
  }

  corridor.pair_never_coincides(competing)
}
