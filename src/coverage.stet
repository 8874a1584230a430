// The table of what was counted, so that a reader can see where a busier hour might be hiding.
import ./clock { Span }
import ./sections { Section, numbers, words }
import ./tallies { SiteCounts }

data Stretch { span: Span, status: Text }

pub fn section(sites: [SiteCounts]) -> Section {
  Section {
    title: "What was counted",
    columns: [words("Site"), numbers("Interval"), words("Time"), words("Status")],
    rows: sites.flat_map(site_rows),
  }
}

fn site_rows(counts: SiteCounts) -> List<List<Text>> {
  found = stretches(counts)
  if found.is_empty() { return [[counts.site.id, "", "", "no counts"]] }
  found.map(stretch => [
    counts.site.id,
    "{counts.series.minutes} min",
    stretch.span.describe(),
    stretch.status,
  ])
}

// Runs of consecutive intervals that have the same status, in order of time.
fn stretches(counts: SiteCounts) -> List<Stretch> {
  full = counts.series.intervals.map(interval => Stretch {
    span: Span { start: interval.start, end: interval.start + counts.series.minutes },
    status: "fully counted",
  })

  left_out = counts.gaps.map(gap => Stretch {
    span: gap.span,
    status: "left out: lacks {gap.missing.map(movement => movement.describe()).join(", ")}",
  })

  var merged = List<Stretch>()
  for next in (full + left_out).sorted_by(stretch => stretch.span.start) {
    if merged.last() is some(last)
        and last.span.end == next.span.start
        and last.status == next.status {
      merged[merged.size - 1].span.end = next.span.end
    } else {
      merged.push(next)
    }
  }

  merged
}
