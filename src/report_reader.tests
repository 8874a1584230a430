// Picks lines, notes and numbers out of a printed report. It calls none of the program's code.
import server/scenarios { CommandResult }
import ./drawn/surveys { Route }

// The report's lines, with just one space between words.
pub fn unpadded(outcome: CommandResult) -> List<Text> {
  outcome.stdout.lines().map(line => line.words().list().join(" "))
}

// Whether these lines follow one another, with any padding. The last may be just the start of one.
pub fn shows(outcome: CommandResult, lines: Str) -> Bool {
  unpadded(outcome).join("\n").contains("\n{lines}")
}

// A diagram has an empty line on each side, and comes just before its table's headings.
pub fn without_diagrams(report: Str) -> Text {
  var kept = List<Text>()
  for block in report.split_text("\n\n") {
    if block.starts_with("Measure ") {
      _ = kept.pop()
      kept[kept.size - 1].add("\n{block}")
    } else {
      kept.push(block)
    }
  }

  kept.join("\n\n")
}

pub fn gap_warnings(outcome: CommandResult) -> List<Text> {
  unpadded(outcome).filter(line => line.starts_with("GAPS"))
}

// Whether a line says that some hour is lacking.
pub fn is_denial(line: Str) -> Bool { line.words().has("no") and line.words().has("hour") }

pub fn denials(outcome: CommandResult) -> List<Text> {
  lines = unpadded(CommandResult { stdout: outcome.stdout + outcome.stderr })
  lines.filter(line => is_denial(line))
}

pub fn without_balancing(outcome: CommandResult) -> CommandResult {
  (before, _) = outcome.stdout.cut_text("Balance between neighbors")
  (_, some(after)) = outcome.stdout.cut_text("\nWhat was counted") else panic("it's always there")
  CommandResult { ..outcome, stdout: "{before}What was counted{after}" }
}

pub fn balanced_notes(outcome: CommandResult, site: Str) -> List<Text> {
  blocks = outcome.stdout.split_text("\n\n")
  heading = blocks.first_where(block => block.starts_with("Balanced turns at {site}: "))
    else panic("the site has no balanced turns")
  heading.lines()[2..].map(line => Text(line))
}

pub fn is_origin(note: Str) -> Bool {
  note.starts_with("Held") or note.starts_with("Balanced from")
}

// Each site's `Held` or `Balanced from oak`.
pub fn origins(outcome: CommandResult) -> List<Text> {
  notes = unpadded(outcome).filter(line => is_origin(line))
  notes.map(note => Text(note.replace(" as counted", "").replace(",", ".").cut('.').0))
}

// A row of "Balance between neighbors".
pub data Direction { sent: Int, received: Int, verdict: Text }

// `report` has the cells of a report that was printed as CSV.
pub fn balanced_directions(report: [List<Text>]) -> List<Direction> {
  report.filter_map(row => {
    [from, _, sent, received, _, verdict] = row else return none
    if from == "From" { return none }
    Direction { sent: number(sent), received: number(received), verdict }
  })
}

// The vehicles that a site's balanced turns show on these routes.
pub fn balanced_vehicles(report: [List<Text>], site: Str, routes: [Route]) -> Int {
  title = report.find_where(row => row[0].starts_with("Balanced turns at {site}:"))
    else panic("the site has no balanced turns")
  routes.sum(route => {
    row = report[title..].first_where(
      row => row is ["Vehicles", leg, ..] and (leg == route.from or leg == "all")
    ) else panic("the table has a total")
    cell = row[
      match route.turn {
        "left" => 2
        "straight" => 3
        else => 4
      }
    ]
    if cell.is_empty() { 0 } else { number(cell) }
  })
}

fn number(cell: Str) -> Int { cell.to_int() else panic("that isn't a number") }
