// Lays out one site's turning movements in one hour.
import ./days
import ./diagrams
import ./movements { Leg, Movement, Turn, all_movements }
import ./sections { Section, no_value, numbers, percent_cell, words }
import ./studies { SiteHour }
import ./volumes { Volume }

table Measure | title: Str {
  vehicles    | "Vehicles"
  equivalents | "Car equiv."
  heavy_share | "Heavy share"
}

fn Measure.cell(self, volume: Volume) -> Text {
  match self {
    :vehicles => "{volume.vehicles}"
    :equivalents => "{volume.equivalents}"
    :heavy_share => percent_cell(volume.heavy_share())
  }
}

// `which_hour` says how the hour was chosen.
pub fn section(hour: SiteHour, which_hour: Str) -> Section {
  claim days.are_disclosed(result.notes, [hour.span])

  // The totals that are printed as entering and as leaving are the same.
  claim every row in result.rows { is_balanced(row) }

  Section {
    title: "Turns at {hour.site.id}: {hour.site.name}",
    notes: ["{which_hour}, {hour.span.describe()}."] + days.notes([hour.span]) + violations(hour),
    diagram: diagrams.draw(hour),
    columns: [
      words("Measure"),
      words("Leg"),
      numbers("Left"),
      numbers("Straight"),
      numbers("Right"),
      numbers("Entering"),
      numbers("Leaving"),
    ],
    rows: Measure.all.flat_map(measure => measure_rows(hour, measure)),
  }
}

fn measure_rows(hour: SiteHour, measure: Measure) -> List<List<Text>> {
  claim every row in result { is_balanced(row) }
  claim result.last() is some([title, "all", _, _, _, entering, _])
    and title == measure.title
    and entering == measure.cell(hour.turns.total())

  var rows = List<List<Text>>()
  for leg in Leg.all {
    if not hour.site.has_leg(leg) { continue }
    var row: List<Text> = [measure.title, leg.name]
    for turn in Turn.all {
      row.push(
        hour.volume(Movement { from: leg, turn }).map(volume => measure.cell(volume)) else no_value
      )
    }

    rows.push(row + [measure.cell(hour.turns.entering(leg)), measure.cell(hour.turns.leaving(leg))])
  }

  entering = measure.cell(hour.turns.total())
  leaving = measure.cell(hour.turns.total_leaving())
  rows.push([measure.title, "all", "", "", "", entering, leaving])
  rows
}

fn violations(hour: SiteHour) -> List<Text> {
  var notes = List<Text>()
  for movement in all_movements {
    if not hour.site.allows(movement) and hour.volume(movement) is some(volume) {
      notes.push("Includes {volume.vehicles} going {movement.describe()}, which is prohibited.")
    }
  }

  notes
}

spec fn is_balanced(row: [Text]) -> Bool {
  row is [_, leg, _, _, _, entering, leaving] and (leg != "all" or entering == leaving)
}
