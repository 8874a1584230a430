// Compares every cell and note of the report with the model's, as text and as CSV.
import csv
import server/scenarios { CommandResult }
import ./model { Table }
import ./surveys { Survey }
import /src/diagram_reader { read_diagram, read_table }
import /src/main { run_survey }
import /src/report_reader { unpadded, without_diagrams }

// A spreadsheet gets an empty cell in place of a dash, and an empty row between tables.
fn spreadsheet_rows(tables: [Table]) -> List<List<Text>> {
  var lines = List<Text>()
  for part in tables { lines += ["", part.title] + part.notes + part.rows }
  lines[1..].map(line => line.split('|').map(cell => Text(if cell == "-" { "" } else { cell })))
}

// The lines of a printed report, with just one space between words.
fn printed_lines(tables: [Table]) -> List<Text> {
  var lines = List<Text>()
  for part in tables {
    lines += ["", part.title, "=".repeat(part.title.size)] + part.notes
    lines += part.rows.map(row => row.replace("|", " ").words().list().join(" "))
  }

  lines[1..]
}

fn check_against_model(survey: Survey) {
  expected = model.expected(survey)
  as_csv = run_survey(survey, "--csv")
  expect as_csv.exit_code == expected.exit_code
  if expected.tables.is_empty() {
    expect as_csv.stdout == ""
    return
  }

  expect csv.rows(as_csv.stdout, ',') == spreadsheet_rows(expected.tables)

  as_text = run_survey(survey)
  expect as_text.exit_code == expected.exit_code
  expect unpadded(CommandResult { stdout: without_diagrams(as_text.stdout) })
    == printed_lines(expected.tables)

  // Each diagram has just the numbers of the table below it, each in its place.
  blocks = as_text.stdout.split_text("\n\n")
  for at, block in blocks {
    if block.starts_with("Measure ") { expect read_diagram(blocks[at - 1]) == read_table(block) }
  }
}

test "the whole report agrees with a brute-force model" (seed: u64) with scenarios {
  check_against_model(surveys.draw(seed))
}

// A slow test gets few generated inputs, so these are always tried.
test "the model agrees on the standard surveys" with scenarios {
  check_against_model(surveys.draw(u64(each(0..surveys.standard_count))))
}

test "gaps agree with the model" (seed: u64) with scenarios {
  check_against_model(surveys.draw_patchy(seed))
}

test "the model agrees on the standard surveys when they're patchy" with scenarios {
  check_against_model(surveys.draw_patchy(u64(each(0..surveys.standard_count))))
}

test "balancing agrees with the model" (seed: u64) with scenarios {
  check_against_model(surveys.draw_network(seed))
}

test "the model agrees on the standard networks" with scenarios {
  check_against_model(surveys.draw_network(u64(each(0..surveys.network_count))))
}

test "growth agrees with the model" (seed: u64) with scenarios {
  check_against_model(surveys.draw_growing_network(seed))
}

test "the model agrees on the standard networks when they grow" with scenarios {
  check_against_model(surveys.draw_growing_network(u64(each(0..surveys.network_count))))
}
