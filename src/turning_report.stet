// Lays out one site's turning movements in one hour.
import ./days
import ./diagrams
import ./movements { Leg, Movement, Turn, all_movements }
import ./sections { Section, no_value, numbers, percent_cell, words }
import ./studies { SiteHour }
import ./volumes { Volume }

table Measure | title: Str {
  vehicles    | "Vehicles"
  equivalents | "Car equiv."
  heavy_share | "Heavy share"
}

fn Measure.cell(self, volume: Volume) -> Text {
  match self {
    :vehicles => "{volume.vehicles}"
    :equivalents => "{volume.equivalents}"
    :heavy_share => percent_cell(volume.heavy_share())
  }
}

// `which_hour` says how the hour was chosen.
pub fn section(hour: SiteHour, which_hour: Str) -> Section {
  claim is_table_for(result, hour)

  Section {
    title: "Turns at {hour.site.id}: {hour.site.name}",
    notes: ["{which_hour}, {hour.span.describe()}."] + days.notes([hour.span]) + violations(hour),
    diagram: diagrams.draw(hour),
    columns: [
      words("Measure"),
      words("Leg"),
      numbers("Left"),
      numbers("Straight"),
      numbers("Right"),
      numbers("Entering"),
      numbers("Leaving"),
    ],
    rows: all_rows(hour),
  }
}

fn all_rows(hour: SiteHour) -> List<List<Text>> {
  claim has_totals(result, hour, Measure.all)

  var rows = List<List<Text>>()
  for measure in Measure.all { rows += measure_rows(hour, measure) }
  rows
}

fn measure_rows(hour: SiteHour, measure: Measure) -> List<List<Text>> {
  claim every row in result { is_balanced(row) }
  claim result.last() is some(row) and is_total(row, hour, measure)

  var rows = List<List<Text>>()
  for leg in Leg.all {
    if not hour.site.has_leg(leg) { continue }
    var row: List<Text> = [measure.title, leg.name]
    for turn in Turn.all {
      row.push(
        hour.volume(Movement { from: leg, turn }).map(volume => measure.cell(volume)) else no_value
      )
    }

    rows.push(row + [measure.cell(hour.turns.entering(leg)), measure.cell(hour.turns.leaving(leg))])
  }

  entering = measure.cell(hour.turns.total())
  leaving = measure.cell(hour.turns.total_leaving())
  rows.push([measure.title, "all", "", "", "", entering, leaving])
  rows
}

fn violations(hour: SiteHour) -> List<Text> {
  var notes = List<Text>()
  for movement in all_movements {
    if not hour.site.allows(movement) and hour.volume(movement) is some(volume) {
      notes.push("Includes {volume.vehicles} going {movement.describe()}, which is prohibited.")
    }
  }

  notes
}

// The table names the hour's site, owns up to its days, and has its totals.
pub spec fn is_table_for(shown: Section, hour: SiteHour) -> Bool {
  opaque
  shown.title == "Turns at {hour.site.id}: {hour.site.name}"
    and days.are_disclosed(shown.notes, [hour.span])
    and has_totals(shown.rows, hour, Measure.all)
}

// Each measure has a row with the hour's total, which is the same entering as leaving.
spec fn has_totals(rows: [List<Text>], hour: SiteHour, measures: [Measure]) -> Bool {
  (every row in rows { is_balanced(row) }) and every measure in measures {
    any row in rows { is_total(row, hour, measure) }
  }
}

spec fn is_total(row: [Text], hour: SiteHour, measure: Measure) -> Bool {
  opaque
  row is [title, "all", _, _, _, entering, _]
    and title == measure.title
    and entering == measure.cell(hour.turns.total())
}

spec fn is_balanced(row: [Text]) -> Bool {
  row is [_, leg, _, _, _, entering, leaving] and (leg != "all" or entering == leaving)
}
