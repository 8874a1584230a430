// These tests run the real main on a simulated machine.
import server/scenarios { CommandResult, run_command }
import ./samples { three_classes, two_sites }

const header = "site,date,start,minutes,from,turn,car,truck,bicycle\n"

// Rows for quarters of an hour from 07:00. In each, these cars, a truck and two bicycles go east.
fn rows(site: Str, day: Int, cars: [Int]) -> Text {
  var text = ""
  for quarter, count in cars {
    interval =
      "{site},2026-09-{day.zero_pad(2)},{7 + quarter / 4}:{(quarter % 4 * 15).zero_pad(2)},15"
    for from in ["north", "east", "south", "west"] {
      for turn in ["left", "straight", "right"] {
        cells = if from == "west" and turn == "straight" { "{count},1,2" } else { "0,0,0" }
        text.add("{interval},{from},{turn},{cells}\n")
      }
    }
  }

  text
}

fn run_on(counted: Str, options: Str = "") -> CommandResult {
  var outcome = CommandResult {}
  scenarios.run(
    main,
    autostart: false,
    files: [
      ("layout.json", two_sites),
      ("weights.csv", three_classes),
      ("counts.csv", header + counted),
    ],
    () => {
      outcome = run_command("--layout layout.json --weights weights.csv counts.csv {options}")
    },
  )
  outcome
}

// Whether the report has these lines in a row, apart from the padding between their words.
fn shows(outcome: CommandResult, lines: Str) -> Bool {
  outcome.stdout.lines()
    .map(line => "\n{line.words().list().join(" ")}")
    .join("")
    .contains("\n{lines}")
}

test "each site has its own peak hour" with scenarios {
  outcome = run_on(rows("oak", 1, [40, 10, 10, 10, 10]) + rows("elm", 1, [10, 10, 10, 10, 20]))
  expect outcome.exit_code == 0 and outcome.stderr == ""
  expect shows(outcome, "Car equivalents: car 1.00, truck 2.30 (heavy), bicycle 0.25.")
  expect shows(outcome, "oak 2026-09-01 07:00-08:00 82 81.20 4.9% 0.47 07:00-07:15")
  expect shows(outcome, "elm 2026-09-01 07:15-08:15 62 61.20 6.5% 0.67 08:00-08:15")
}

test "a mistake is reported with its file, and no report is printed" with scenarios {
  (extra_file, message) = each(
    ("lost.csv", "lost.csv: no such file or folder"),
    (
      "counts.csv",
      "counts.csv: line 2: site oak already has a row for left from north in this interval",
    ),
  )
  expect run_on(rows("oak", 1, [1]), extra_file)
    == CommandResult { exit_code: 2, stderr: "peak-hour: {message}\n" }
}

test "the corridor has one peak hour" with scenarios {
  outcome = run_on(rows("oak", 1, [40, 10, 10, 10, 10]) + rows("elm", 1, [10, 10, 10, 10, 20]))
  expect shows(outcome, """
    oak 2026-09-01 07:00-08:00 82 81.20 4.9% 0.47 07:00-07:15
    elm 2026-09-01 07:00-08:00 52 51.20 7.7% 1.00 07:00-07:15
    Sum of sites 2026-09-01 07:00-08:00 134 132.40 6.0% 0.60 07:00-07:15
    """)
  expect not shows(outcome, "DIFFERENT DAYS")
}

test "the corridor's table says when it combines days" with scenarios {
  outcome = run_on(rows("oak", 1, [1, 1, 1, 1]) + rows("elm", 8, [1, 1, 1, 1]))
  expect shows(outcome, """
    Peak hour of the corridor
    =========================
    DIFFERENT DAYS: this table combines counts from 2026-09-01, 2026-09-08.
    """)
  expect shows(outcome, "Sum of sites mixed days 07:00-08:00 32")
}

test "a site without a full hour leaves the corridor without a peak" with scenarios {
  outcome = run_on(rows("oak", 1, [1, 1, 1, 1]) + rows("elm", 1, [1, 1, 1]))
  expect outcome.exit_code == 1
  expect outcome.stderr == "peak-hour: no hour of the day is fully counted at every site\n"
  expect shows(outcome, "oak 2026-09-01 07:00-08:00 16")
  expect shows(outcome, "elm no fully counted hour")
  expect not shows(outcome, "Sum of sites")
}

test "intervals that are left out are listed, and are in no peak hour" with scenarios {
  outcome = run_on(
    rows("oak", 1, [50, 99, 99, 1, 1, 1, 1]).replace("99,1,2", "99,,2") + rows("oak", 2, [1])
  )
  expect shows(outcome, "oak 2026-09-01 07:45-08:45 16")
  expect shows(outcome, """
    oak 15 min 2026-09-01 07:00-07:15 fully counted
    oak 15 min 2026-09-01 07:15-07:45 left out: lacks straight from west
    oak 15 min 2026-09-01 07:45-08:45 fully counted
    oak 15 min 2026-09-02 07:00-07:15 fully counted
    elm no counts
    """)
}
