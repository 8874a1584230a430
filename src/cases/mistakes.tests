// Mistakes in the files and the options.
import server/scenarios { CommandResult }
import ./count_rows { mixed, one_hour, rows }
import /src/main { run_on }
import /src/report_reader { shows }
import /src/samples { straight_road }

test "a mistake is reported with its file, and no report is printed" with scenarios {
  (extra_file, message) = each(
    ("lost.csv", "lost.csv: no such file or folder"),
    (
      "counts.csv",
      "counts.csv: line 2: site oak already has a row for left from north in this interval",
    ),
  )
  expect run_on(rows("oak", mixed([1])), extra_file)
    == CommandResult { exit_code: 2, stderr: "peak-hour: {message}\n" }
}

test "a repeated row is refused, even if it's identical" with scenarios {
  traffic = one_hour("west,straight,500,0 east,straight,300,0 west,straight,500,0")
  message = "line 4: site oak already has a row for straight from west in this interval"
  expect run_on(rows("oak", traffic), layout: straight_road(["oak"]))
    == CommandResult { exit_code: 2, stderr: "peak-hour: counts.csv: {message}\n" }
}

test "vehicles on a missing leg are refused, though a row of zeros isn't" with scenarios {
  traffic = one_hour("west,straight,500,0 east,straight,300,0 west,right,0,0 west,left,1,0")
  message = "line 5: vehicles can't go left from west, as site oak has no north leg"
  expect run_on(rows("oak", traffic), layout: straight_road(["oak"]))
    == CommandResult { exit_code: 2, stderr: "peak-hour: counts.csv: {message}\n" }
}

test "a cell that's quoted in an error can't control the terminal" with scenarios {
  outcome = run_on(rows("\"\u{1b}[8mash\ndone\"", mixed([1])))
  message = `site must be an id from the layout, not "\x1b[8mash\x0adone"`
  expect outcome
    == CommandResult { exit_code: 2, stderr: "peak-hour: counts.csv: line 2: {message}\n" }
}

test "a bad option is a mistake in the input, and no report is printed" with scenarios {
  (option, value) =
    each(("--period", "07:00-07:30"), ("--date", "2026-09-31"), ("--tolerance", "101"))
  outcome = run_on(rows("oak", mixed([1, 1, 1, 1])), "{option} {value}")
  expect outcome.exit_code == 2 and outcome.stdout == "" and outcome.stderr.contains(option)
}

test "a second period is refused, even if it's the same" with scenarios {
  second = each("--period 16:00-18:00", "--period 07:00-09:00", "--csv --period=16:00-18:00")
  counted = rows("oak", mixed([1, 1, 1, 1])) + rows("elm", mixed([1, 1, 1, 1]))
  expect run_on(counted, "--period 07:00-09:00 {second}")
    == CommandResult { exit_code: 2, stderr: "peak-hour: --period can only be given once\n" }
}

test "a file that's named like the option isn't a second period" with scenarios {
  outcome = run_on(rows("oak", mixed([1])), "--period 07:00-09:00 -- --period")
  expect outcome.stderr == "peak-hour: --period: no such file or folder\n"
}

test "a second tolerance replaces the first" with scenarios {
  counted = rows("oak", mixed([1, 1, 1, 1])) + rows("elm", mixed([1, 1, 1, 1]))
  expect run_on(counted, "--tolerance 1 --tolerance 2") == run_on(counted, "--tolerance 2")
}

test "a damaged row is refused with its line, or still gives a report" (
  position: u16,
  replacement: u8,
) with scenarios {
  alphabet = "0159,-:.\" \nx"
  var damaged = (rows("oak", mixed([1, 2, 3, 4])) + rows("elm", mixed([1, 2, 3, 4]))).into_bytes()
  damaged[position % damaged.size] = alphabet[replacement % alphabet.size]

  outcome = run_on(damaged.utf8_lossy())
  if outcome.exit_code == 2 {
    expect outcome.stdout == "" and outcome.stderr.starts_with("peak-hour: counts.csv: line ")
  } else {
    expect outcome.exit_code == if shows(outcome, "Sum of sites") { 0 } else { 1 }
    expect shows(outcome, "What was counted")
  }
}
