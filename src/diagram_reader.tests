// Reads the numbers off a printed diagram as a person would, by where they are and where their
// arrows point. It calls none of the program's code.
import ./drawn/surveys { routes }

// Such as "north left 60", "north in 282", "north out 251" and "all 1701", in sorted order.
pub type Readings = List<Text>

const arrows: List<(Char, Text)> = [('↑', "north"), ('→', "east"), ('↓', "south"), ('←', "west")]

// The number that's written over or beside a column, or nothing if that's empty.
fn number_at(line: [Char], column: Int) -> Text {
  var start = column, number = ""
  while line.get(start) is some(c) and c.is_digit() { start -= 1 }
  for c in line[min(start + 1, line.size)..] {
    if start == column or not c.is_digit() { break }
    number.push_char(c)
  }

  number
}

pub fn read_diagram(diagram: Str) -> Readings {
  lines = diagram.lines()
  grid = lines.map(line => line.char_list())
  middle_row = lines.find_where(line => line.contains(" vehicles")) else panic("there's no total")
  before_total = lines[middle_row].cut_text(" vehicles").0
  middle_column = before_total.char_count()

  var readings: Readings = ["all {number_at(grid[middle_row], middle_column - 1)}"]
  for row, line in grid {
    for column, c in line {
      leg = leg_at(row - middle_row, column - middle_column)
      for label in ["in", "out"] {
        if line[column..].first_items(label.size + 1) == "{label} ".char_list() {
          readings.push("{leg} {label} {number_at(line, column + label.size + 1)}")
        }
      }

      (_, exit) = arrows.first_where(arrow => arrow.0 == c) else continue
      turn = routes.first_where(route => route.from == leg and route.to == exit)?.turn else "back"
      readings.push("{leg} {turn} {number_behind(grid, row, column, leg)}")
    }
  }

  readings.sorted()
}

// The place is measured from the middle of the intersection.
fn leg_at(down: Int, across: Int) -> Str {
  if down < -1 {
    "north"
  } else if down > 1 {
    "south"
  } else if across < 0 {
    "west"
  } else {
    "east"
  }
}

// An arrow's number is on the side that the vehicles come from.
fn number_behind(grid: [List<Char>], row: Int, column: Int, leg: Str) -> Text {
  match leg {
    "north" => number_at(grid[row - 1], column)
    "south" => number_at(grid[row + 1], column)
    "west" => number_at(grid[row], column - 2)
    else => number_at(grid[row], column + 2)
  }
}

// The same numbers, from the rows of a printed turning table.
pub fn read_table(rows: Str) -> Readings {
  var readings = List<Text>()
  for line in rows.lines() {
    match line.words().list() {
      ["Vehicles", "all", entering, _] => readings.push("all {entering}")
      ["Vehicles", leg, left, straight, right, entering, leaving] => {
        readings += ["{leg} left {left}", "{leg} straight {straight}", "{leg} right {right}"]
        readings += ["{leg} in {entering}", "{leg} out {leaving}"]
      }
      else => {}
    }
  }

  readings.filter(reading => not reading.ends_with("-")).sorted()
}

test "a diagram is read by its arrows" {
  expect read_diagram("""
    ──────────────────────────────────────────────
    Mill                                      Mill
    in 692   617 →   1285 vehicles   ← 394  in 443
    out 459   75 ↓                   ↓ 49  out 702
    ─────────────┐                   ┌────────────
                 │   ←           →   │
                 │  65          85   │
                    in 150  out 124
    """)
    == [
      "all 1285",
      "east in 443", "east left 49", "east out 702", "east straight 394",
      "south in 150", "south left 65", "south out 124", "south right 85",
      "west in 692", "west out 459", "west right 75", "west straight 617",
    ]
}
