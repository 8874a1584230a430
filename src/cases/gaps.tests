// The list of what was counted, and the warning of gaps.
import server/scenarios
import ./count_rows { mixed, one_hour, rows, through }
import /src/main { run_on }
import /src/report_reader { gap_warnings, shows }
import /src/samples { straight_road, three_in_a_row }

fn gap_warning(sites: Str) -> Text {
  "GAPS: a busier hour may have been missed at {sites}. See \"What was counted\"."
}

test "intervals that are left out are listed, and are in no peak hour" with scenarios {
  outcome = run_on(
    rows("oak", mixed([50, 99, 99, 1, 1, 1, 1])).replace("99,1,2", "99,,2")
      + rows("oak", mixed([1]), date: "2028-03-01")
  )
  expect shows(outcome, "oak 2028-02-29 07:45-08:45 16")
  expect shows(outcome, """
    oak 15 min 2028-02-29 07:00-07:15 fully counted
    oak 15 min 2028-02-29 07:15-07:45 left out: lacks straight from west
    oak 15 min 2028-02-29 07:45-08:45 fully counted
    oak 15 min 2028-03-01 07:00-07:15 fully counted
    elm no counts
    """)
}

test "both peak tables warn of a blank cell and of a lost interval" with scenarios {
  oak = rows("oak", through([300; 5], 200, minutes: 15))
  counted = oak.replace("07:45,15,west,straight,300,0,", "07:45,15,west,straight,300,,")
    + rows("elm", through([300; 2], 200, minutes: 15))
    + rows("elm", through([300; 2], 200, minutes: 15), "07:45")
    + rows("quay", through([300; 5], 200, minutes: 15))
    + rows("oak", through([30; 4], 20, minutes: 15), date: "2028-03-05")
    + rows("elm", through([30; 4], 20, minutes: 15), date: "2028-03-05")
  outcome = run_on(counted, layout: three_in_a_row)
  expect outcome.exit_code == 0

  title = each("Peak hour of each site", "Peak hour of the corridor")
  expect shows(outcome, """
    {title}
    {"=".repeat(title.size)}
    DIFFERENT DAYS: this table combines counts from 2028-02-29, 2028-03-05.
    GAPS: a busier hour may have been missed at oak, elm. See "What was counted".
    Site Hour Vehicles Car equiv. Heavy PHF Busiest part
    oak 2028-03-05 07:00-08:00 200 200.00 0.0% 1.00 07:00-07:15
    """)
  expect shows(outcome, """
    elm 15 min 2028-02-29 07:00-07:30 fully counted
    elm 15 min 2028-02-29 07:30-07:45 left out: no rows
    elm 15 min 2028-02-29 07:45-08:15 fully counted
    elm 15 min 2028-03-05 07:00-08:00 fully counted
    """)
}

test "a break of over an hour is planned, and a corridor with no peak keeps one note"
    with scenarios {
  counted = rows("oak", through([500], 300))
    + rows("oak", through([400], 300), "09:00")
    + rows("elm", through([490], 310))
    + rows("elm", through([0], 0), "09:01")
    + rows("quay", one_hour("west,straight,400,0"))
  outcome = run_on(counted, layout: three_in_a_row)
  expect outcome.exit_code == 1
  expect gap_warnings(outcome) == [gap_warning("oak, quay")]
  expect shows(outcome, "There's none: no hour of the day is fully counted at every site.\n\n")
  expect shows(outcome, """
    oak 60 min 2028-02-29 07:00-08:00 fully counted
    oak 60 min 2028-02-29 08:00-09:00 left out: no rows
    oak 60 min 2028-02-29 09:00-10:00 fully counted
    elm 60 min 2028-02-29 07:00-08:00 fully counted
    elm 60 min 2028-02-29 09:01-10:01 fully counted
    quay 60 min 2028-02-29 07:00-08:00 left out: lacks straight from east
    """)
}

test "a site only has a gap if the options allow one of the minutes that it left out"
    with scenarios {
  counted = rows("oak", through([500], 300))
    + rows("oak", one_hour("west,straight,600,0"), "08:00")
    + rows("elm", through([50], 30), "05:00")
    + rows("elm", through([490], 310))
    + rows("quay", through([400], 320))
    + rows("quay", one_hour("east,straight,320,0"), date: "2028-03-01")
  (options, sites) = each(
    ("--period 07:00-08:30 --date 2028-02-29", "oak"),
    ("--period 06:59-08:01 --date 2028-02-29", "oak, elm"),
    ("--period 07:00-08:00", "quay"),
  )
  outcome = run_on(counted, options, three_in_a_row)
  expect gap_warnings(outcome) == [gap_warning(sites), gap_warning(sites)]
  expect shows(outcome, "elm 60 min 2028-02-29 06:00-07:00 left out: no rows")
}

test "the period and the date must allow the same minute of a break" with scenarios {
  counted =
    rows("oak", through([1], 1), "22:30") + rows("oak", through([1], 1), "00:30", "2028-03-01")
  (date, warnings) = each(("2028-02-29", 0), ("2028-03-01", 1))
  outcome = run_on(counted, "--period 00:00-02:00 --date {date}", three_in_a_row)
  expect gap_warnings(outcome).size == warnings
  expect shows(outcome, "oak 60 min 2028-02-29 23:30 to 2028-03-01 00:30 left out: no rows")
}

test "a lost first interval moves the peak, but isn't a gap" with scenarios {
  counted = rows("oak", through([200, 100, 100, 100, 90], 40, minutes: 15, trucks: 2))
    + rows("elm", through([100, 100, 100, 90], 40, minutes: 15, trucks: 2), "07:15")
  outcome = run_on(counted, layout: straight_road(["oak", "elm"]))
  expect outcome.exit_code == 0 and gap_warnings(outcome) == []
  expect shows(outcome, "oak 2028-02-29 07:00-08:00 668 678.40 1.2% 0.69 07:00-07:15")
  expect shows(outcome, "Sum of sites 2028-02-29 07:15-08:15 1116 1136.80 1.4% 0.98 07:15-07:30")
  expect shows(outcome, """
    oak 15 min 2028-02-29 07:00-08:15 fully counted
    elm 15 min 2028-02-29 07:15-08:15 fully counted
    """)
}
