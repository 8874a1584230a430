// The tables of counted turns.
import server/scenarios
import ./count_rows { mixed, rows }
import /src/main { run_on }
import /src/report_reader { shows }

test "a turning table balances in vehicles and in car equivalents" with scenarios {
  outcome = run_on(
    rows("oak", mixed([1, 1, 1, 1]))
      + rows("elm", mixed([7, 7, 7, 7])).replace("south,left,0,0,0", "south,left,0,1,1")
  )
  expect shows(outcome, """
    Measure Leg Left Straight Right Entering Leaving
    Vehicles east 0 0 - 0 40
    Vehicles south 8 - 0 8 0
    Vehicles west - 40 0 40 8
    Vehicles all 48 48
    Car equiv. east 0.00 0.00 - 0.00 39.20
    Car equiv. south 10.20 - 0.00 10.20 0.00
    Car equiv. west - 39.20 0.00 39.20 10.20
    Car equiv. all 49.40 49.40
    Heavy share east - - - - 10.0%
    Heavy share south 50.0% - - 50.0% -
    Heavy share west - 10.0% - 10.0% 50.0%
    Heavy share all 16.7% 16.7%
    """)
}

test "vehicles that break a ban are counted, and pointed out" with scenarios {
  outcome = run_on(rows("oak", mixed([1, 1, 1, 1])).replace("east,left,0", "east,left,2"))
  expect shows(outcome, "Includes 8 going left from east, which is prohibited.")
  expect shows(outcome, "Vehicles east 8 0 - 8 16")
}

test "a prohibited movement's blank is a zero, even beside a count" with scenarios {
  oak = rows("oak", mixed([1, 1, 1, 1]))
  outcome = run_on(oak.replace("east,left,0,0,0", "east,left,40,,1"))
  expect shows(outcome, "Includes 164 going left from east, which is prohibited.")
  expect outcome == run_on(oak.replace("east,left,0,0,0", "east,left,40,0,1"))
}

test "turns are shown in the corridor's hour, or else in each site's own" with scenarios {
  (options, expected) = each(
    ("", "The corridor's peak hour, 2028-02-29 07:00-08:00."),
    ("--own-peaks", "The site's own peak hour, 2028-02-29 07:15-08:15."),
  )
  outcome =
    run_on(rows("oak", mixed([9, 1, 1, 1, 1])) + rows("elm", mixed([1, 1, 1, 1, 2])), options)
  expect shows(outcome, "Turns at elm: Mill & Elm\n========================\n{expected}")
}

test "a turning table says when its hour crosses midnight" with scenarios {
  overnight = rows("oak", mixed([1, 1, 1, 1]), "23:30")
  expect shows(run_on(overnight), """
    The site's own peak hour, 2028-02-29 23:30 to 2028-03-01 00:30.
    DIFFERENT DAYS: this table combines counts from 2028-02-29, 2028-03-01.
    """)
}
