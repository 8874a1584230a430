// Lays a study out as tables.
import ./clock { Span }
import ./coverage
import ./days
import ./peaking
import ./sections { Column, Section, no_value, numbers, percent_cell, words }
import ./selections { Selection }
import ./studies { OwnPeak, SiteHour, Study }
import ./tallies { SiteCounts }
import ./turning_report
import ./volumes
import ./weights { VehicleClass }

const peak_columns: List<Column> = [
  words("Site"),
  words("Hour"),
  numbers("Vehicles"),
  numbers("Car equiv."),
  numbers("Heavy"),
  numbers("PHF"),
  words("Busiest part"),
]

pub fn introduction(corridor: Str, classes: [VehicleClass], selection: Selection) -> Section {
  weighted = classes.map(
    class => "{class.name} {class.weight}{if class.is_heavy { " (heavy)" } else { "" }}"
  )
  considered = selection.phrases().map(phrase => "Only hours {phrase} are considered.")
  Section { title: corridor, notes: ["Car equivalents: {weighted.join(", ")}."] + considered }
}

pub fn own_peaks(peaks: [OwnPeak], sites: [SiteCounts], selection: Selection) -> Section {
  claim result.rows.size == peaks.size and every at, peak in peaks {
    match peak.hour {
      some(hour) => is_row_for(result.rows[at], hour)
      none => result.rows[at] is [site, _] and site == peak.site.id
    }
  }

  claim are_notes_for(result.notes, peaks.filter_map(peak => peak.hour?.span), sites, selection)

  rows = peaks.map(peak => match peak.hour {
    some(hour) => peak_row(hour)
    none => [peak.site.id, selection.qualify("no fully counted hour")]
  })

  notes = peak_notes(peaks.filter_map(peak => peak.hour?.span), sites, selection)
  Section { title: "Peak hour of each site", notes, columns: peak_columns, rows }
}

pub fn why_no_corridor_peak(selection: Selection) -> Text {
  selection.qualify("no hour of the day is fully counted at every site")
}

pub fn corridor_peak(peak: List<SiteHour>?, sites: [SiteCounts], selection: Selection) -> Section {
  // The table has a row for each site's hour and one for their sum, and owns up to their days and
  // to any gaps.
  claim if peak is some(hours) {
    result.rows.size == hours.size + 1
      and (every at, hour in hours { is_row_for(result.rows[at], hour) })
      and are_notes_for(result.notes, hours.map(hour => hour.span), sites, selection)
  }

  title = "Peak hour of the corridor"
  hours = peak
    else return Section { title, notes: ["There's none: {why_no_corridor_peak(selection)}."] }

  spans = hours.map(hour => hour.span)
  when = if spans.all(span => span == spans[0]) {
    spans[0].describe()
  } else {
    "mixed days {spans[0].times()}"
  }

  rows = hours.map(peak_row) + [["Sum of sites", when] + traffic_cells(hours)]
  Section { title, notes: peak_notes(spans, sites, selection), columns: peak_columns, rows }
}

fn peak_notes(spans: [Span], sites: [SiteCounts], selection: Selection) -> List<Text> {
  claim are_notes_for(result, spans, sites, selection)

  days.notes(spans) + coverage.gap_notes(sites, selection)
}

// The sites' own peak hours are also used if the corridor has none.
pub fn turns(study: Study, wants_own_peaks: Bool) -> List<Section> {
  // There's a table for each hour that's asked for.
  claim if not wants_own_peaks and study.corridor_peak is some(hours) {
    are_tables_for(result, hours)
  } else {
    are_tables_for(result, hours_of(study.own_peaks))
  }

  if not wants_own_peaks and study.corridor_peak is some(hours) {
    return turning_tables(hours, "The corridor's peak hour")
  }

  turning_tables(hours_of(study.own_peaks), "The site's own peak hour")
}

fn hours_of(peaks: [OwnPeak]) -> List<SiteHour> {
  claim result.size == peaks.count(peak => peak.hour is not none)
  claim every hour: SiteHour {
    result.has(hour) == any peak in peaks { peak.hour == hour }
  }

  peaks.filter_map(peak => peak.hour)
}

fn turning_tables(hours: [SiteHour], which_hour: Str) -> List<Section> {
  claim are_tables_for(result, hours)

  hours.map(hour => turning_report.counted_section(hour, which_hour))
}

fn peak_row(hour: SiteHour) -> List<Text> {
  claim is_row_for(result, hour)

  [hour.site.id, hour.span.describe()] + traffic_cells([hour])
}

// The traffic of one or more sites in the same hour of the day.
fn traffic_cells(hours: [SiteHour]) -> List<Text> {
  claim result is [_, _, _, factor, _] and match peaking.surge(hours.map(hour => hour.profile)) {
    some(found) => peaking.is_written_as(found, factor)
    none => factor == "-"
  }

  total = volumes.add_up(hours.map(hour => hour.turns.total()))
  amounts: List<Text> = [
    "{total.vehicles}",
    "{total.equivalents}",
    percent_cell(total.heavy_share()),
  ]
  surge = peaking.surge(hours.map(hour => hour.profile)) else return amounts + [no_value, no_value]
  start = hours[0].span.start + surge.offset
  amounts + [surge.factor_text(), Span { start, end: start + surge.minutes }.times()]
}

// There's a note on the days if they differ, then any warning of gaps, and nothing else.
spec fn are_notes_for(
  notes: [Text],
  spans: [Span],
  sites: [SiteCounts],
  selection: Selection,
) -> Bool {
  opaque
  on_days = if days.are_on_one_day(spans) { 0 } else { 1 }
  days.are_disclosed(notes, spans)
    and on_days <= notes.size
    and coverage.are_gap_notes(notes[on_days..], sites, selection)
}

spec fn is_row_for(row: [Text], hour: SiteHour) -> Bool {
  row is [site, when, vehicles, equivalents, ..]
    and site == hour.site.id
    and when == hour.span.describe()
    and vehicles == "{hour.turns.total().vehicles}"
    and equivalents == "{hour.turns.total().equivalents}"
}

spec fn are_tables_for(tables: [Section], hours: [SiteHour]) -> Bool {
  opaque
  tables.size == hours.size
    and every at, hour in hours { turning_report.is_table_for(tables[at], hour) }
}
