// Sheets as other programs write and read them.
import csv
import server/scenarios
import ./count_rows { mixed, rows }
import /src/main { run_on }

test "CSV has the same tables, with their notes about days" with scenarios {
  outcome = run_on(
    rows("oak", mixed([2, 2, 2, 2])) + rows("elm", mixed([1, 1, 1, 1]), date: "2028-03-07"),
    "--csv",
  )
  cells = csv.rows(outcome.stdout, ',').map(row => row.join("|")).join("\n")
  expect cells.contains("""
    DIFFERENT DAYS: this table combines counts from 2028-02-29, 2028-03-07.
    From|To|Sent|Received|Difference|Share|Verdict|Counted
    oak (east)|elm (west)|20|16|-4|20.0%|MISMATCH|2028-02-29 vs 2028-03-07
    """)
  expect cells.contains("\nVehicles|west||16|0|16|0\n")
  expect not cells.contains("│")
}
