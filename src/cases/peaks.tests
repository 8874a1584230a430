// The peak hours of each site and of the corridor, and the options that narrow them.
import server/scenarios
import ./count_rows { mixed, rows, through }
import /src/main { run_on }
import /src/report_reader { shows }
import /src/samples { straight_road }

test "each site has its own peak hour" with scenarios {
  outcome =
    run_on(rows("oak", mixed([40, 10, 10, 10, 10])) + rows("elm", mixed([10, 10, 10, 10, 20])))
  expect outcome.exit_code == 0 and outcome.stderr == ""
  expect shows(outcome, "Car equivalents: car 1.00, truck 2.30 (heavy), bicycle 0.25.")
  expect shows(outcome, "oak 2028-02-29 07:00-08:00 82 81.20 4.9% 0.47 07:00-07:15")
  expect shows(outcome, "elm 2028-02-29 07:15-08:15 62 61.20 6.5% 0.67 08:00-08:15")
}

test "the corridor has one peak hour" with scenarios {
  outcome =
    run_on(rows("oak", mixed([40, 10, 10, 10, 10])) + rows("elm", mixed([10, 10, 10, 10, 20])))
  expect shows(outcome, """
    oak 2028-02-29 07:00-08:00 82 81.20 4.9% 0.47 07:00-07:15
    elm 2028-02-29 07:00-08:00 52 51.20 7.7% 1.00 07:00-07:15
    Sum of sites 2028-02-29 07:00-08:00 134 132.40 6.0% 0.60 07:00-07:15
    """)
  expect not shows(outcome, "DIFFERENT DAYS")
}

test "a factor that isn't over 15 minutes gives its length, in both peak tables" with scenarios {
  oak = rows("oak", through([60, 60, 90, 90], 30, minutes: 15))
  elm = rows("elm", through([40, 40, 40, 50, 80, 50], 20, minutes: 10))
  expect shows(run_on(oak + elm, layout: straight_road(["oak", "elm"])), """
    oak 2028-02-29 07:00-08:00 420 420.00 0.0% 0.88 07:30-07:45
    elm 2028-02-29 07:00-08:00 420 420.00 0.0% 0.70 (10 min) 07:40-07:50

    Peak hour of the corridor
    =========================
    Site Hour Vehicles Car equiv. Heavy PHF Busiest part
    oak 2028-02-29 07:00-08:00 420 420.00 0.0% 0.88 07:30-07:45
    elm 2028-02-29 07:00-08:00 420 420.00 0.0% 0.70 (10 min) 07:40-07:50
    Sum of sites 2028-02-29 07:00-08:00 840 840.00 0.0% 0.88 (30 min) 07:30-08:00
    """)
}

test "the table of each site's peak says when it combines days" with scenarios {
  overnight = rows("oak", mixed([1, 1, 1, 1]), "23:30")
  a_day_apart =
    rows("oak", mixed([1, 1, 1, 1])) + rows("elm", mixed([1, 1, 1, 1]), date: "2028-03-01")
  expect shows(run_on(each(overnight, a_day_apart)), """
    Peak hour of each site
    ======================
    DIFFERENT DAYS: this table combines counts from 2028-02-29, 2028-03-01.
    """)
}

test "the corridor's table says when it combines days" with scenarios {
  outcome =
    run_on(rows("oak", mixed([1, 1, 1, 1])) + rows("elm", mixed([1, 1, 1, 1]), date: "2028-03-07"))
  expect shows(outcome, """
    Peak hour of the corridor
    =========================
    DIFFERENT DAYS: this table combines counts from 2028-02-29, 2028-03-07.
    """)
  expect shows(outcome, "Sum of sites mixed days 07:00-08:00 32")
}

test "a site without a full hour leaves the corridor without a peak" with scenarios {
  outcome = run_on(rows("oak", mixed([1, 1, 1, 1])) + rows("elm", mixed([1, 1, 1])))
  expect outcome.exit_code == 1
  expect outcome.stderr == "peak-hour: no hour of the day is fully counted at every site\n"
  expect shows(outcome, "oak 2028-02-29 07:00-08:00 16")
  expect shows(outcome, "elm no fully counted hour")
  expect not shows(outcome, "Sum of sites")
}

test "a period or a date narrows the search, and the report says so" with scenarios {
  (options, note, peak) = each(
    ("--period 07:15-09:00", "Only hours within 07:15-09:00", "2028-02-29 07:15-08:15"),
    ("--date 2028-03-01", "Only hours on 2028-03-01", "2028-03-01 07:00-08:00"),
  )
  oak = rows("oak", mixed([9, 5, 5, 5, 5])) + rows("oak", mixed([1, 1, 1, 1]), date: "2028-03-01")
  outcome = run_on(oak + oak.replace("oak", "elm"), options)
  expect shows(outcome, note) and shows(outcome, "Sum of sites {peak}")
}

test "hours that the options leave out aren't said to be uncounted" with scenarios {
  (options, limits) = each(
    ("--period 16:00-18:00", "within 16:00-18:00"),
    ("--date 2028-03-01", "on 2028-03-01"),
    ("--date 2028-03-01 --period 07:00-09:00", "within 07:00-09:00 on 2028-03-01"),
  )
  outcome = run_on(rows("oak", mixed([1, 1, 1, 1])) + rows("elm", mixed([1, 1, 1, 1])), options)
  reason = "no hour of the day is fully counted at every site {limits}"
  expect outcome.exit_code == 1 and outcome.stderr == "peak-hour: {reason}\n"
  expect shows(outcome, "There's none: {reason}.")
  expect shows(outcome, "oak no fully counted hour {limits}")
}

test "a tie across midnight goes to the earlier hour within the period" with scenarios {
  traffic = through([900, 10, 10, 80, 100, 90, 70, 80, 10], 40, minutes: 15, trucks: 2)
  outcome = run_on(rows("oak", traffic, "22:45"), "--period 23:00-02:00", straight_road(["oak"]))
  expect outcome.exit_code == 0
  expect shows(outcome, """
    DIFFERENT DAYS: this table combines counts from 2028-02-29, 2028-03-01.
    Site Hour Vehicles Car equiv. Heavy PHF Busiest part
    oak 2028-02-29 23:30 to 2028-03-01 00:30 508 518.40 1.6% 0.90 23:45-24:00
    Sum of sites 2028-02-29 23:30 to 2028-03-01 00:30 508 518.40 1.6% 0.90 23:45-24:00
    """)
}

test "the corridor uses a day that its sites share, and not one site's busier day" with scenarios {
  counted = rows("oak", through([900], 600))
    + rows("oak", through([500], 300), date: "2028-03-01")
    + rows("elm", through([490], 310), date: "2028-03-01")
  outcome = run_on(counted, layout: straight_road(["oak", "elm"]))
  expect outcome.exit_code == 0
  expect shows(outcome, """
    oak 2028-02-29 07:00-08:00 1500 1500.00 0.0% - -
    elm 2028-03-01 07:00-08:00 800 800.00 0.0% - -

    Peak hour of the corridor
    =========================
    Site Hour Vehicles Car equiv. Heavy PHF Busiest part
    oak 2028-03-01 07:00-08:00 800 800.00 0.0% - -
    elm 2028-03-01 07:00-08:00 800 800.00 0.0% - -
    Sum of sites 2028-03-01 07:00-08:00 1600 1600.00 0.0% - -
    """)
}
