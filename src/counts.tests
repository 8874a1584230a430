import csv
import ./samples { at, refusal, three_classes, two_sites }

// Lacks just the right turn from the west.
const five_movements = """
  site,date,start,minutes,from,turn,car,truck,bicycle
  elm,2026-09-01,07:00,15,east,left,1,0,0
  elm,2026-09-01,07:00,15,east,straight,10,1,2
  elm,2026-09-01,07:00,15,south,left,0,0,0
  elm,2026-09-01,07:00,15,south,right,0,0,0
  elm,2026-09-01,7:00,15,West,Straight, 20 ,0,0
  """

fn read_elm(files: [Text]) -> SiteCounts {
  var reader = Reader(layouts.parse(two_sites), weights.parse(three_classes))
  for file in files { reader.add_file(file) }
  reader.finish()[1]
}

fn refusal_of(row: Str) -> Text? {
  refusal(() => { _ = read_elm(["{five_movements}\n{row}"]) })
}

test "an interval may be spread over files whose columns are in different orders" {
  rest =
    "bicycle,truck,car,site,date,start,minutes,from,turn\n0,1,0,elm,2026-09-01,07:00,15,west,right"
  intervals = read_elm([five_movements, rest]).series.intervals
  expect intervals.map(interval => interval.start) == [at(1, "07:00")]
  expect intervals[0].turns.total() == Volume { vehicles: 35, heavy: 2, equivalents: 36.1 }
}

test "a blank cell isn't a zero" {
  counts = read_elm(["{five_movements}\nelm,2026-09-01,07:00,15,west,right,4,,0"])
  expect counts.series.intervals.is_empty()
  expect counts.gaps[0].cause == :lacks([Movement { from: :west, turn: :right }])
}

test "no vehicle may use a leg that isn't there" {
  expect refusal_of("elm,2026-09-01,07:00,15,west,left,0,0,") is none
  expect refusal_of("elm,2026-09-01,07:00,15,west,left,0,0,1")
    == "line 7: vehicles can't go left from west, as site elm has no north leg"
  expect refusal_of("elm,2026-09-01,07:00,15,north,left,1,,")
    == "line 7: vehicles can't go left from north, as site elm has no north leg"
}

test "rows that conflict are refused" {
  expect refusal_of("elm,2026-09-01,07:00,15,east,left,1,0,0")
    == "line 7: site elm already has a row for left from east in this interval"
  expect refusal_of("elm,2026-09-01,07:10,15,east,left,1,0,0")
    == "line 7: site elm already has the interval 2026-09-01 07:00-07:15, which overlaps this one"
  expect refusal_of("elm,2026-09-01,08:00,5,east,left,1,0,0")
    == "line 7: site elm already has 15-minute intervals, and they must all be the same length"
}

test "a count that no class would get is refused, and not dropped" {
  expect refusal_of("elm,2026-09-01,08:00,15,east,left,1,0,0,7")
    == "line 7: a row has a different number of cells than the header"

  header = "site,date,start,minutes,from,turn,car,truck,bicycle,{each("car", "Car")}"
  expect refusal(() => { _ = read_elm([header]) }) == "line 1: two columns have the same name"
}

test "columns may be separated by semicolons or tabs" {
  whole = "{five_movements}\nelm,2026-09-01,07:00,15,west,right,4,0,0"
  intervals = read_elm([whole.replace(",", each(";", "\t"))]).series.intervals
  expect intervals.map(interval => interval.turns.total().vehicles) == [38]
}

test "spaces outside a quoted cell are dropped, and a line of spaces is skipped" {
  row = `elm,2026-09-01,07:00,15, "west",right,"500" ,0,  "20"  `
  intervals = read_elm(["{five_movements}\n   \n{row}\n"]).series.intervals
  expect intervals.map(interval => interval.turns.total().vehicles) == [554]
}

test "other text outside the quotes is refused, and a skipped line keeps its number" {
  expect refusal_of("  \nelm,2026-09-01,07:00,15,west,right,\"30\" 0,0,0")
    == "line 8: {csv.ErrorKind.text_after_quote.message()}"
}

test "case matters in a site's id" {
  expect refusal_of("Elm,2026-09-01,08:00,15,east,left,1,0,0")
    == `line 7: site must be an id from the layout, not "Elm"`
}

test "a bad cell is named, with its line" {
  (column, row) = each(
    ("site", "ash,2026-09-01,08:00,15,east,left,1,0,0"),
    ("date", "elm,2026-09-31,08:00,15,east,left,1,0,0"),
    ("start", "elm,2026-09-01,24:00,15,east,left,1,0,0"),
    ("minutes", "elm,2026-09-01,08:00,0,east,left,1,0,0"),
    ("minutes", "elm,2026-09-01,08:00,7,east,left,1,0,0"),
    ("from", "elm,2026-09-01,08:00,15,EB,left,1,0,0"),
    ("turn", "elm,2026-09-01,08:00,15,east,u-turn,1,0,0"),
    ("car", "elm,2026-09-01,08:00,15,east,left,-1,0,0"),
    ("truck", "elm,2026-09-01,08:00,15,east,left,1,0.5,0"),
    ("bicycle", "elm,2026-09-01,08:00,15,east,left,1,0,100001"),
  )
  expect refusal_of(row) is some(message) and message.starts_with("line 7: {column} must be")
}

test "an interval can't outlast the calendar" {
  expect refusal_of("elm,9999-12-31,23:45,15,east,left,1,0,0") is none
  expect refusal_of("elm,9999-12-31,23:46,15,east,left,1,0,0")
    == "line 7: the interval ends after the year 9999"
}
