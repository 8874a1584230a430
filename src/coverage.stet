// The table of what was counted, and the warning that points to it, so that a reader can see where
// a busier hour might be hiding.
import ./clock { Span }
import ./sections { Section, numbers, words }
import ./selections { Selection }
import ./tallies { Cause, SiteCounts }

data Stretch { span: Span, status: Text }

pub fn section(sites: [SiteCounts]) -> Section {
  Section {
    title: "What was counted",
    columns: [words("Site"), numbers("Interval"), words("Time"), words("Status")],
    rows: sites.flat_map(site_rows),
  }
}

fn site_rows(counts: SiteCounts) -> List<List<Text>> {
  found = stretches(counts)
  if found.is_empty() { return [[counts.site.id, "", "", "no counts"]] }
  found.map(stretch => [
    counts.site.id,
    "{counts.series.minutes} min",
    stretch.span.describe(),
    stretch.status,
  ])
}

// Runs of consecutive intervals that have the same status, in order of time.
fn stretches(counts: SiteCounts) -> List<Stretch> {
  full = counts.series.intervals.map(interval => Stretch {
    span: Span { start: interval.start, end: interval.start + counts.series.minutes },
    status: "fully counted",
  })

  left_out = counts.gaps.map(gap => Stretch { span: gap.span, status: status_for(gap.cause) })

  var merged = List<Stretch>()
  for next in (full + left_out).sorted_by(stretch => stretch.span.start) {
    if merged.last() is some(last)
        and last.span.end == next.span.start
        and last.status == next.status {
      merged[merged.size - 1].span.end = next.span.end
    } else {
      merged.push(next)
    }
  }

  merged
}

fn status_for(cause: Cause) -> Text {
  match cause {
    :lacks(missing) => "left out: lacks {missing.map(movement => movement.describe()).join(", ")}"
    :no_rows => "left out: no rows"
  }
}

// The last note of a table of peaks, if it needs one.
pub fn gap_notes(sites: [SiteCounts], selection: Selection) -> List<Text> {
  claim are_gap_notes(result, sites, selection)

  ids = sites.filter(counts => has_gap(counts, selection)).map(counts => Text(counts.site.id))
  if ids.is_empty() { return [] }
  ["GAPS: a busier hour may have been missed at {ids.join(", ")}. See \"What was counted\"."]
}

fn has_gap(counts: SiteCounts, selection: Selection) -> Bool {
  claim result == misses_a_minute(counts, selection)

  counts.gaps.any(gap => selection.admits_part_of(gap.span))
}

// There's no note if no site has a gap. Otherwise there's one, which names just those, in order.
pub spec fn are_gap_notes(notes: [Text], sites: [SiteCounts], selection: Selection) -> Bool {
  opaque
  ids = sites
    .filter(counts => misses_a_minute(counts, selection))
    .map(counts => Text(counts.site.id))
  if ids.is_empty() { return notes.is_empty() }
  notes is [note]
    and note
      == "GAPS: a busier hour may have been missed at {ids.join(", ")}. See \"What was counted\"."
}

spec fn misses_a_minute(counts: SiteCounts, selection: Selection) -> Bool {
  opaque
  any gap in counts.gaps {
    any minute in gap.span.start..gap.span.end { selection.covers_minute(minute) }
  }
}
