// Lays out one site's turning movements in one hour.
import ./balancing { Balance, BalancedSite }
import ./days
import ./diagrams
import ./growing { Growth }
import ./layouts { Site }
import ./movements { Leg, Movement, Turn, all_movements }
import ./sections { Column, Section, no_value, numbers, percent_cell, signed_cell, words }
import ./studies { SiteHour }
import ./turning { SiteTurns, TurningTable }
import ./volumes { Volume }

// What a block of rows gives. A change is from the turns that were counted.
type Measure = vehicles | change(counted: TurningTable) | equivalents | heavy_share

// The traffic that a cell is about.
type Scope = movement(Movement) | entering(Leg) | leaving(Leg) | all_entering | all_leaving

const columns: List<Column> = [
  words("Measure"),
  words("Leg"),
  numbers("Left"),
  numbers("Straight"),
  numbers("Right"),
  numbers("Entering"),
  numbers("Leaving"),
]

// `which_hour` says how the hour was chosen.
pub fn counted_section(hour: SiteHour, which_hour: Str) -> Section {
  claim is_table_for(result, hour)

  shown = SiteTurns { site: hour.site, turns: hour.turns }
  notes = ["{which_hour}, {hour.span.describe()}."] + days.notes([hour.span])
  section("Turns", notes, shown, [:vehicles, :equivalents, :heavy_share])
}

pub fn balanced_sections(balance: Balance) -> List<Section> {
  claim result.size == balance.sites.size
    and every at, site in balance.sites { is_balanced_table_for(result[at], site, balance.growth) }

  balance.sites.map(site => {
    counted = site.estimate.counted
    shown = SiteTurns { site: counted.site, turns: site.estimate.turns }
    when = "The corridor's peak hour, {counted.span.describe()}."
    notes = [when, origin_note(site, balance.growth)] + days.notes(site.spans)
    section("Balanced turns", notes, shown, [:vehicles, :change(counted.turns), :equivalents])
  })
}

fn origin_note(balanced: BalancedSite, growth: Growth) -> Text {
  is_held = balanced.held == balanced.id()
  match (is_held, growth > 0) {
    (true, false) => "Held as counted."
    (true, true) => "Held, and grown by {growth}%. These are not counts."
    (false, false) => "Balanced from {balanced.held}. These are not counts."
    (false, true) => "Balanced from {balanced.held}, and grown by {growth}%. These are not counts."
  }
}

fn section(subject: Str, notes: [Text], shown: SiteTurns, measures: [Measure]) -> Section {
  Section {
    title: "{subject} at {shown.site.id}: {shown.site.name}",
    notes: notes + violations(shown),
    diagram: diagrams.draw(shown),
    columns,
    rows: all_rows(shown, measures),
  }
}

fn violations(shown: SiteTurns) -> List<Text> {
  var notes = List<Text>()
  for movement in all_movements {
    if not shown.site.allows(movement) and shown.volume(movement) is some(volume) {
      notes.push("Includes {volume.vehicles} going {movement.describe()}, which is prohibited.")
    }
  }

  notes
}

fn all_rows(shown: SiteTurns, measures: [Measure]) -> List<List<Text>> {
  claim has_totals(result, shown.turns, measures)
  claim if measures.has(:vehicles) { has_legs(result, shown.site, shown.turns) }

  var rows = List<List<Text>>()
  for measure in measures { rows += measure_rows(shown, measure) }
  rows
}

fn measure_rows(shown: SiteTurns, measure: Measure) -> List<List<Text>> {
  claim every row in result { totals_match(row) }
  claim result.last() is some(row) and is_total(row, shown.turns, measure)
  claim if measure == :vehicles { has_legs(result, shown.site, shown.turns) }

  var rows = List<List<Text>>()
  for leg in Leg.all {
    if shown.site.has_leg(leg) { rows.push(leg_row(shown, measure, leg)) }
  }

  entering = measure.cell(shown.turns, :all_entering)
  leaving = measure.cell(shown.turns, :all_leaving)
  rows.push([measure.title(), "all", "", "", "", entering, leaving])
  rows
}

fn leg_row(shown: SiteTurns, measure: Measure, leg: Leg) -> List<Text> {
  claim totals_match(result)
  claim if measure == :vehicles { is_leg_row(result, leg, shown.turns) }

  var row: List<Text> = [measure.title(), leg.name]
  for turn in Turn.all {
    movement = Movement { from: leg, turn }
    is_absent = shown.volume(movement) is none
    row.push(if is_absent { no_value } else { measure.cell(shown.turns, :movement(movement)) })
  }

  row.push(measure.cell(shown.turns, :entering(leg)))
  row.push(measure.cell(shown.turns, :leaving(leg)))
  row
}

fn Measure.title(self) -> Str {
  match self {
    :vehicles => "Vehicles"
    :change(_) => "Change"
    :equivalents => "Car equiv."
    :heavy_share => "Heavy share"
  }
}

fn Measure.cell(self, turns: TurningTable, scope: Scope) -> Text {
  volume = scope.volume(turns)
  match self {
    :vehicles => "{volume.vehicles}"
    :change(counted) => signed_cell(volume.vehicles - scope.volume(counted).vehicles)
    :equivalents => "{volume.equivalents}"
    :heavy_share => percent_cell(volume.heavy_share())
  }
}

fn Scope.volume(self, turns: TurningTable) -> Volume {
  claim if self is :all_entering | :all_leaving { turns.has_total(result) }

  match self {
    :movement(movement) => turns.volume(movement)
    :entering(leg) => turns.entering(leg)
    :leaving(leg) => turns.leaving(leg)
    :all_entering => turns.total()
    :all_leaving => turns.total_leaving()
  }
}

// The table names the hour's site, owns up to its days, and has its totals.
pub spec fn is_table_for(shown: Section, hour: SiteHour) -> Bool {
  opaque
  shown.title == "Turns at {hour.site.id}: {hour.site.name}"
    and days.are_disclosed(shown.notes, [hour.span])
    and has_totals(shown.rows, hour.turns, [:vehicles, :equivalents, :heavy_share])
}

// The table names its site, says whether it's held, and owns up to any growth and to the days that
// it depends on. It has each leg's vehicles, and the totals.
pub spec fn is_balanced_table_for(shown: Section, balanced: BalancedSite, growth: Growth) -> Bool {
  opaque
  counted = balanced.estimate.counted
  turns = balanced.estimate.turns
  site = counted.site
  shown.title == "Balanced turns at {site.id}: {site.name}"
    and shown.notes.get(1) is some(origin)
    and (if growth == 0 and balanced.held == site.id {
      origin == "Held as counted."
    } else if growth == 0 {
      origin == "Balanced from {balanced.held}. These are not counts."
    } else if balanced.held == site.id {
      origin == "Held, and grown by {growth}%. These are not counts."
    } else {
      origin == "Balanced from {balanced.held}, and grown by {growth}%. These are not counts."
    })
    and days.are_disclosed(shown.notes, balanced.spans)
    and has_legs(shown.rows, site, turns)
    and has_totals(shown.rows, turns, [:vehicles, :change(counted.turns), :equivalents])
}

spec fn has_legs(rows: [List<Text>], site: Site, turns: TurningTable) -> Bool {
  every leg: Leg {
    if site.has_leg(leg) {
      any row in rows { is_leg_row(row, leg, turns) }
    }
  }
}

spec fn is_leg_row(row: [Text], leg: Leg, turns: TurningTable) -> Bool {
  opaque
  row is ["Vehicles", name, _, _, _, entering, leaving]
    and name == leg.name
    and entering == "{turns.entering(leg).vehicles}"
    and leaving == "{turns.leaving(leg).vehicles}"
}

// Each measure has a row with the hour's total, which is the same entering as leaving.
spec fn has_totals(rows: [List<Text>], turns: TurningTable, measures: [Measure]) -> Bool {
  (every row in rows { totals_match(row) }) and every measure in measures {
    any row in rows { is_total(row, turns, measure) }
  }
}

spec fn is_total(row: [Text], turns: TurningTable, measure: Measure) -> Bool {
  opaque
  row is [title, "all", _, _, _, entering, _]
    and title == measure.title()
    and entering == measure.cell(turns, :all_entering)
}

// If the row is for all of the legs, it reads the same entering as leaving.
spec fn totals_match(row: [Text]) -> Bool {
  row is [_, leg, _, _, _, entering, leaving] and (leg != "all" or entering == leaving)
}
