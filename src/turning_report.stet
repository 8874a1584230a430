// Lays out one site's turning movements in one hour.
import ./balancing { BalancedSite }
import ./days
import ./diagrams
import ./growing { Growth }
import ./layouts { Site }
import ./movements { Leg, Movement, Turn, all_movements }
import ./sections { Column, Section, no_value, numbers, percent_cell, signed_cell, words }
import ./studies { SiteHour }
import ./turning { TurningTable }
import ./volumes { Volume }

table Measure | title: Str {
  vehicles    | "Vehicles"
  change      | "Change"
  equivalents | "Car equiv."
  heavy_share | "Heavy share"
}

const counted_measures: List<Measure> = [:vehicles, :equivalents, :heavy_share]
const balanced_measures: List<Measure> = [:vehicles, :change, :equivalents]

const columns: List<Column> = [
  words("Measure"),
  words("Leg"),
  numbers("Left"),
  numbers("Straight"),
  numbers("Right"),
  numbers("Entering"),
  numbers("Leaving"),
]

// `counted` is what the volume was before any balancing or growth.
fn Measure.cell(self, volume: Volume, counted: Volume) -> Text {
  match self {
    :vehicles => "{volume.vehicles}"
    :change => signed_cell(volume.vehicles - counted.vehicles)
    :equivalents => "{volume.equivalents}"
    :heavy_share => percent_cell(volume.heavy_share())
  }
}

// `which_hour` says how the hour was chosen.
pub fn section(hour: SiteHour, which_hour: Str) -> Section {
  claim is_table_for(result, hour)

  Section {
    title: "Turns at {hour.site.id}: {hour.site.name}",
    notes: ["{which_hour}, {hour.span.describe()}."] + days.notes([hour.span]) + violations(hour),
    diagram: diagrams.draw(hour),
    columns,
    rows: all_rows(hour, hour.turns, counted_measures),
  }
}

// The site's turns have already been grown.
pub fn balanced_section(balanced: BalancedSite, growth: Growth) -> Section {
  claim is_balanced_table_for(result, balanced, growth)

  hour = SiteHour { ..balanced.estimate.counted, turns: balanced.estimate.turns }
  Section {
    title: "Balanced turns at {hour.site.id}: {hour.site.name}",
    notes: ["The corridor's peak hour, {hour.span.describe()}.", origin_note(balanced, growth)]
      + days.notes(balanced.spans)
      + violations(hour),
    diagram: diagrams.draw(hour),
    columns,
    rows: all_rows(hour, balanced.estimate.counted.turns, balanced_measures),
  }
}

fn origin_note(balanced: BalancedSite, growth: Growth) -> Text {
  is_held = balanced.held == balanced.id()
  match (is_held, growth > 0) {
    (true, false) => "Held as counted."
    (true, true) => "Held, and grown by {growth}%. These are not counts."
    (false, false) => "Balanced from {balanced.held}. These are not counts."
    (false, true) => "Balanced from {balanced.held}, and grown by {growth}%. These are not counts."
  }
}

fn all_rows(hour: SiteHour, counted: TurningTable, measures: [Measure]) -> List<List<Text>> {
  claim has_totals(result, hour.turns, counted, measures)
  claim if measures.has(:vehicles) { has_legs(result, hour.site, hour.turns) }

  var rows = List<List<Text>>()
  for measure in measures { rows += measure_rows(hour, counted, measure) }
  rows
}

fn measure_rows(hour: SiteHour, counted: TurningTable, measure: Measure) -> List<List<Text>> {
  claim every row in result { is_balanced(row) }
  claim result.last() is some(row) and is_total(row, hour.turns, counted, measure)
  claim if measure == :vehicles { has_legs(result, hour.site, hour.turns) }

  var rows = List<List<Text>>()
  for leg in Leg.all {
    if hour.site.has_leg(leg) { rows.push(leg_row(hour, counted, measure, leg)) }
  }

  entering = measure.cell(hour.turns.total(), counted.total())
  leaving = measure.cell(hour.turns.total_leaving(), counted.total_leaving())
  rows.push([measure.title, "all", "", "", "", entering, leaving])
  rows
}

fn leg_row(hour: SiteHour, counted: TurningTable, measure: Measure, leg: Leg) -> List<Text> {
  claim is_balanced(result)
  claim if measure == :vehicles { is_leg_row(result, leg, hour.turns) }

  var row: List<Text> = [measure.title, leg.name]
  for turn in Turn.all {
    movement = Movement { from: leg, turn }
    cell = hour.volume(movement).map(volume => measure.cell(volume, counted.volume(movement)))
    row.push(cell else no_value)
  }

  row.push(measure.cell(hour.turns.entering(leg), counted.entering(leg)))
  row.push(measure.cell(hour.turns.leaving(leg), counted.leaving(leg)))
  row
}

fn violations(hour: SiteHour) -> List<Text> {
  var notes = List<Text>()
  for movement in all_movements {
    if not hour.site.allows(movement) and hour.volume(movement) is some(volume) {
      notes.push("Includes {volume.vehicles} going {movement.describe()}, which is prohibited.")
    }
  }

  notes
}

// The table names the hour's site, owns up to its days, and has its totals.
pub spec fn is_table_for(shown: Section, hour: SiteHour) -> Bool {
  opaque
  shown.title == "Turns at {hour.site.id}: {hour.site.name}"
    and days.are_disclosed(shown.notes, [hour.span])
    and has_totals(shown.rows, hour.turns, hour.turns, [:vehicles, :equivalents, :heavy_share])
}

// The table names its site, says whether it's held, and owns up to any growth and to the days that
// it depends on. It has each leg's vehicles, and the totals.
pub spec fn is_balanced_table_for(shown: Section, balanced: BalancedSite, growth: Growth) -> Bool {
  opaque
  site = balanced.estimate.counted.site
  shown.title == "Balanced turns at {site.id}: {site.name}"
    and shown.notes.get(1) is some(origin)
    and (if growth == 0 and balanced.held == site.id {
      origin == "Held as counted."
    } else if growth == 0 {
      origin == "Balanced from {balanced.held}. These are not counts."
    } else if balanced.held == site.id {
      origin == "Held, and grown by {growth}%. These are not counts."
    } else {
      origin == "Balanced from {balanced.held}, and grown by {growth}%. These are not counts."
    })
    and days.are_disclosed(shown.notes, balanced.spans)
    and has_legs(shown.rows, site, balanced.estimate.turns)
    and has_totals(shown.rows, balanced.estimate.turns, balanced.estimate.counted.turns, [
      :vehicles,
      :change,
      :equivalents,
    ])
}

spec fn has_legs(rows: [List<Text>], site: Site, turns: TurningTable) -> Bool {
  every leg: Leg {
    if site.has_leg(leg) {
      any row in rows { is_leg_row(row, leg, turns) }
    }
  }
}

spec fn is_leg_row(row: [Text], leg: Leg, turns: TurningTable) -> Bool {
  opaque
  row is ["Vehicles", name, _, _, _, entering, leaving]
    and name == leg.name
    and entering == "{turns.entering(leg).vehicles}"
    and leaving == "{turns.leaving(leg).vehicles}"
}

// Each measure has a row with the hour's total, which is the same entering as leaving.
spec fn has_totals(
  rows: [List<Text>],
  turns: TurningTable,
  counted: TurningTable,
  measures: [Measure],
) -> Bool {
  (every row in rows { is_balanced(row) }) and every measure in measures {
    any row in rows { is_total(row, turns, counted, measure) }
  }
}

spec fn is_total(
  row: [Text],
  turns: TurningTable,
  counted: TurningTable,
  measure: Measure,
) -> Bool {
  opaque
  row is [title, "all", _, _, _, entering, _]
    and title == measure.title
    and entering == measure.cell(turns.total(), counted.total())
}

spec fn is_balanced(row: [Text]) -> Bool {
  row is [_, leg, _, _, _, entering, leaving] and (leg != "all" or entering == leaving)
}
