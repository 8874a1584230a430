// The comparison of neighbors.
import csv
import server/scenarios
import ./count_rows { mixed, rows, through }
import /src/main { run_on }
import /src/report_reader { shows }
import /src/samples { layout_json, site_json, straight_road, three_in_a_row }

fn without_quay() -> Text {
  rows("oak", through([130, 100, 100, 100, 100, 10], 50, minutes: 15))
    + rows("elm", through([10, 90, 90, 90, 90, 120], 50, minutes: 15))
}

test "neighbors are compared in both directions, turns included" with scenarios {
  oak = rows("oak", mixed([10, 10, 10, 10])).replace("north,left,0", "north,left,12")
  elm = rows("elm", mixed([21, 21, 21, 21])).replace("south,left,0", "south,left,3")
  expect shows(run_on(oak + elm), """
    Vehicles in the corridor's peak hour: 1 of 2 differ by more than 5.0% of the larger count.
    From To Sent Received Difference Share Verdict Counted
    oak (east) elm (west) 100 96 -4 4.0% ok 2028-02-29
    elm (west) oak (east) 12 0 -12 100.0% MISMATCH 2028-02-29
    """)
}

test "a comparison across days says so" with scenarios {
  outcome = run_on(
    rows("oak", mixed([21, 21, 21, 21])) + rows("elm", mixed([22, 22, 22, 22]), date: "2028-03-07"),
    "--tolerance 3.9",
  )
  expect shows(outcome, """
    DIFFERENT DAYS: this table combines counts from 2028-02-29, 2028-03-07.
    From To Sent Received Difference Share Verdict Counted
    oak (east) elm (west) 96 100 +4 4.0% MISMATCH 2028-02-29 vs 2028-03-07
    """)
}

test "one failed count doesn't hide a mismatch between the other sites" with scenarios {
  outcome = run_on(without_quay(), layout: three_in_a_row)
  expect outcome.exit_code == 1
  expect outcome.stderr == "peak-hour: no hour of the day is fully counted at every site\n"
  expect shows(outcome, """
    There's none: no hour of the day is fully counted at every site.

    Mismatches between neighbors
    ============================
    Vehicles in each pair's own peak hour: 1 of 2 differ by more than 5.0% of the larger count.
    2 of 4 could not be compared.
    From To Sent Received Difference Share Verdict Counted
    oak (east) elm (west) 400 360 -40 10.0% MISMATCH 2028-02-29 07:15-08:15
    elm (west) oak (east) 200 200 0 0.0% ok 2028-02-29 07:15-08:15
    elm (east) quay (west) - - - - not compared no common hour
    quay (west) elm (east) - - - - not compared no common hour

    Turns at oak: The oak
    =====================
    The site's own peak hour, 2028-02-29 07:00-08:00.
    """)
}

test "in CSV, a link that isn't compared has empty cells" with scenarios {
  outcome = run_on(without_quay(), "--csv", three_in_a_row)
  lines = csv.rows(outcome.stdout, ',').map(row => row.join(","))
  expect lines.has("oak (east),elm (west),400,360,-40,10.0%,MISMATCH,2028-02-29 07:15-08:15")
  expect lines.has("elm (east),quay (west),,,,,not compared,no common hour")
}

test "a site may be compared in a different hour with each neighbor" with scenarios {
  quay = rows("quay", through([60, 60, 60, 60, 40], 100, minutes: 15), "16:00", "2028-03-01")
  counted = rows("oak", through([100; 5], 50, minutes: 15))
    + rows("elm", through([95; 5], 50, minutes: 15))
    + rows("elm", through([60; 5], 120, minutes: 15), "16:00")
    + quay.replace(",40,0,", ",40,15,")
  expect shows(run_on(counted, layout: three_in_a_row), """
    Vehicles in each pair's own peak hour: 1 of 4 differ by more than 5.0% of the larger count.
    DIFFERENT DAYS: this table combines counts from 2028-02-29, 2028-03-01.
    From To Sent Received Difference Share Verdict Counted
    oak (east) elm (west) 400 380 -20 5.0% ok 2028-02-29 07:00-08:00
    elm (west) oak (east) 200 200 0 0.0% ok 2028-02-29 07:00-08:00
    elm (east) quay (west) 240 235 -5 2.1% ok 2028-02-29 16:15-17:15 vs 2028-03-01 16:15-17:15
    quay (west) elm (east) 400 480 +80 16.7% MISMATCH 2028-03-01 16:15-17:15 vs 2028-02-29 16:15-17:15
    """)
}

test "neighbors whose intervals never start together aren't compared" with scenarios {
  counted = rows("oak", through([100; 4], 50, minutes: 15))
    + rows("elm", through([100; 4], 50, minutes: 15), "07:05")
  expect shows(run_on(counted, "--period 07:00-09:00", straight_road(["oak", "elm"])), """
    ============================
    2 of 2 could not be compared.
    From To Sent Received Difference Share Verdict Counted
    oak (east) elm (west) - - - - not compared no common hour within 07:00-09:00
    elm (west) oak (east) - - - - not compared no common hour within 07:00-09:00
    """)
}

test "with no links and no corridor peak, the neighbors' table has just one note" with scenarios {
  oak = rows("oak", through([100, 150], 50, minutes: 30))
  outcome = run_on(oak, layout: layout_json([site_json("oak"), site_json("elm")], []))
  expect outcome.exit_code == 1
  expect shows(outcome, "oak 2028-02-29 07:00-08:00 350 350.00 0.0% 0.88 (30 min) 07:30-08:00")
  expect shows(outcome, "============================\nNo two sites are linked.\n\nTurns at oak")
}
