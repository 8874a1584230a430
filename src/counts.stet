// Reads files of counts, which have a row for each movement in each interval.
import time
import ./clock { Minute }
import ./hours { IntervalLength }
import ./layouts { Layout }
import ./movements { Leg, Movement, Turn }
import ./sheets { Sheet }
import ./tallies { Conflict, Observation, SiteCounts, Tally }
import ./volumes { Volume }
import ./weights { Count, VehicleClass }

// There's a tally for each of the layout's sites.
pub type Reader { layout: Layout, classes: List<VehicleClass>, tallies: List<Tally> }

pub fn Reader.new(layout: Layout, classes: [VehicleClass]) -> Reader {
  Reader { layout, classes, tallies: layout.sites.map(_ => Tally()) }
}

pub fn Reader.add_file(edit self, text: Str) {
  sheets.each_row(text, weights.key_columns + @classes.map(class => class.name), sheet => {
    position = @layout.find_site(sheet.cell("site"))
      else fail sheet.bad_cell("site", "an id from the layout")
    site = @layout.sites[position]
    observation = read_observation(sheet, @classes)

    // Count sheets often have rows of zeros for a leg that isn't there, which do no harm.
    movement = observation.movement
    if observation.volume.vehicles > 0 and not site.is_possible(movement) {
      leg = if site.has_leg(movement.from) { movement.exit() } else { movement.from }
      fail sheet.error(
        "vehicles can't go {movement.describe()}, as site {site.id} has no {leg.name} leg"
      )
    }

    @tallies[position].add(observation) catch conflict {
      fail sheet.error("site {site.id} already has {describe(conflict, movement)}")
    }
  })
}

pub fn Reader.finish(self) -> List<SiteCounts> {
  claim result.size == @tallies.size and every at, counts in result {
    counts.site == @layout.sites[at] and counts.series.is_in_order()
  }

  List.filled_by(@tallies.size, position => @tallies[position].finish(@layout.sites[position]))
}

fn describe(conflict: Conflict, movement: Movement) -> Text {
  match conflict {
    :repeated => "a row for {movement.describe()} in this interval"
    :overlaps(span) => "the interval {span.describe()}, which overlaps this one"
    :other_length(minutes) => "{minutes}-minute intervals, and they must all be the same length"
  }
}

fn read_observation(sheet: Sheet, classes: [VehicleClass]) -> Observation {
  // A blank is never taken for a zero, or a zero for a blank.
  claim if succeeds {
    result.has_blank == any class in classes { sheet.cell(class.name).is_empty() }
  }

  // The row has the traffic of every class, each at its own weight.
  claim if succeeds { is_traffic_of(result.volume, sheet, classes) }

  minutes = parse_length(sheet.cell("minutes"))
    else fail sheet.bad_cell("minutes", "a whole number that divides 60")
  start = read_start(sheet)
  if start + minutes > clock.end_of_calendar {
    fail sheet.error("the interval ends after the year 9999")
  }

  from = Leg.from_name(sheet.cell("from").lower_ascii())
    else fail sheet.bad_cell("from", "north, east, south or west")
  turn = Turn.from_name(sheet.cell("turn").lower_ascii())
    else fail sheet.bad_cell("turn", "left, straight or right")

  counted = classes.filter_map(class => read_volume(sheet, class))
  Observation {
    start,
    minutes,
    movement: Movement { from, turn },
    volume: volumes.add_up(counted),
    has_blank: counted.size < classes.size,
  }
}

fn read_start(sheet: Sheet) -> Minute {
  date = time.Date.parse(sheet.cell("date"))
    else fail sheet.bad_cell("date", "a date such as 2026-09-15")
  time_of_day = clock.parse_time(sheet.cell("start"))
    else fail sheet.bad_cell("start", "a time from 00:00 to 23:59")
  clock.minute_at(date, time_of_day)
}

// Returns none for a blank cell.
fn read_volume(sheet: Sheet, class: VehicleClass) -> Volume? {
  claim if succeeds { (result is none) == sheet.cell(class.name).is_empty() }
  claim if succeeds { is_traffic_of(result else Volume {}, sheet, [class]) }

  cell = sheet.cell(class.name)
  if cell.is_empty() { return none }
  count = parse_count(cell)
    else fail sheet.bad_cell(class.name, "blank or a whole number from 0 to 100000")
  class.volume(count)
}

fn parse_length(text: Str) -> IntervalLength? { IntervalLength.of(try text.to_int()) }
fn parse_count(text: Str) -> Count? { Count.of(try text.to_int()) }

spec fn is_traffic_of(volume: Volume, sheet: Sheet, classes: [VehicleClass]) -> Bool {
  volume.vehicles == classes.sum(class => number_for(class, sheet))
    and volume.heavy
      == classes.sum(class => if class.is_heavy { number_for(class, sheet) } else { 0 })
    and volume.equivalents.units
      == classes.sum(class => number_for(class, sheet) * class.weight.units)
}

spec fn number_for(class: VehicleClass, sheet: Sheet) -> Int {
  sheet.cell(class.name).to_int() else 0
}
