// The options --balance and --hold.
import server/scenarios { CommandResult }
import ./count_rows { one_hour, rows, through }
import /src/main { run_on }
import /src/report_reader { balanced_notes, shows }
import /src/samples {
  layout_json, link_json, links_along, site_json, straight_road, three_in_a_row,
}

const oak_to_quay = links_along(["oak", "elm", "quay"])

fn balance_side_streets(options: Str = "") -> CommandResult {
  sites = [
    site_json("oak", "north east south west"),
    site_json("elm", "east south west"),
    site_json("quay", "north east west"),
  ]
  oak = one_hour("""
    north,left,60,0 north,straight,170,5 north,right,47,0
    east,left,20,0 east,straight,380,14 east,right,52,0
    south,left,42,0 south,straight,143,0 south,right,66,0
    west,left,56,0 west,straight,560,22 west,right,64,0
    """)
  elm = one_hour("""
    east,left,49,0 east,straight,370,24 south,left,65,0 south,right,80,5
    west,straight,585,32 west,right,72,3
    """)
  quay = one_hour("""
    north,left,75,0 north,right,60,0 east,straight,365,13 east,right,38,0
    west,left,59,0 west,straight,525,11
    """)
  counted = rows("oak", oak) + rows("elm", elm) + rows("quay", quay, date: "2028-03-01")
  run_on(counted, "--balance {options}", layout_json(sites, oak_to_quay))
}

fn balance_from_quiet_oak() -> CommandResult {
  sites = [
    site_json("oak"),
    site_json("elm", "north east south west"),
    site_json("quay", "north east west", `, "banned": [{"from": "west", "turn": "left"}]`),
  ]
  links = [link_json("quay", "west", "elm", "east"), link_json("oak", "east", "elm", "west")]
  elm = one_hour("""
    north,left,0,0 north,straight,30,0 north,right,50,0
    east,left,10,0 east,straight,300,0 east,right,10,0
    south,left,50,0 south,straight,30,0 south,right,20,0
    west,left,100,0 west,straight,95,5 west,right,100,0
    """)
  quay = one_hour("""
    north,left,10,0 north,right,0,0 east,straight,330,0 east,right,10,0
    west,left,6,0 west,straight,110,0
    """)
  counted =
    rows("oak", through([302], 404)) + rows("elm", elm, date: "2028-03-01") + rows("quay", quay)
  run_on(counted, "--balance --hold oak", layout_json(sites, links))
}

// Two of its four links have driveways, and elm's own peak isn't the corridor's.
fn balance_ring_road() -> CommandResult {
  sites = ["oak", "elm", "quay", "yew"].map(id => site_json(id))
  links = [
    link_json("oak", "east", "elm", "west"),
    link_json("elm", "east", "quay", "west", `, "driveways": true`),
    link_json("quay", "east", "yew", "west", `, "driveways": false`),
    link_json("yew", "east", "oak", "west", `, "driveways": true`),
  ]
  counted = rows("oak", through([500], 300))
    + rows("elm", through([490], 310))
    + rows("elm", through([700], 400), "08:00")
    + rows("quay", through([400], 320))
    + rows("yew", one_hour("west,straight,370,20 east,straight,315,0"))
  run_on(counted, "--own-peaks --balance", layout_json(sites, links))
}

test "balancing makes each link's ends agree, and points out a large change" with scenarios {
  outcome = balance_side_streets()
  expect outcome.exit_code == 0 and outcome.stderr == ""
  expect shows(outcome, """
    Balance between neighbors
    =========================
    DIFFERENT DAYS: this table combines counts from 2028-02-29, 2028-03-01.
    From To Sent Received Difference Verdict
    oak (east) elm (west) 708 708 0 balanced
    elm (west) oak (east) 466 466 0 balanced
    elm (east) quay (west) 716 716 0 LARGE CHANGE
    quay (west) elm (east) 449 449 0 balanced
    """)
  expect shows(balance_side_streets("--tolerance 17"), "elm (east) quay (west) 716 716 0 balanced")
}

test "balanced turns have the vehicles, their change and the scaled car equivalents"
    with scenarios {
  outcome = balance_side_streets()
  expect shows(outcome, """
    Measure Leg Left Straight Right Entering Leaving
    Vehicles east 49 400 - 449 716
    Vehicles south 66 - 85 151 126
    Vehicles west - 631 77 708 466
    Vehicles all 1308 1308
    Change east 0 +6 - +6 +14
    Change south +1 - 0 +1 +2
    Change west - +14 +2 +16 +7
    Change all +23 +23
    Car equiv. east 49.00 431.68 - 480.68 765.04
    Car equiv. south 66.00 - 91.50 157.50 130.00
    Car equiv. west - 673.54 81.00 754.54 497.68
    Car equiv. all 1392.72 1392.72
    """)
  expect shows(outcome, """
    Measure Leg Left Straight Right Entering Leaving
    Vehicles north 75 - 62 137 109
    Vehicles east - 387 38 425 720
    Vehicles west 71 645 - 716 449
    Vehicles all 1278 1278
    Change north 0 - +2 +2 +12
    Change east - +9 0 +9 +109
    Change west +12 +109 - +121 +11
    Change all +132 +132
    Car equiv. north 75.00 - 62.00 137.00 109.00
    Car equiv. east - 404.30 38.00 442.30 737.21
    Car equiv. west 71.00 662.21 - 733.21 466.30
    Car equiv. all 1312.51 1312.51

    What was counted
    """)
}

test "balanced turns only name the days that they depend on" with scenarios {
  outcome = balance_side_streets()
  hour = "The corridor's peak hour, 2028-02-29 07:00-08:00."
  expect balanced_notes(outcome, "oak") == [hour, "Held as counted."]
  expect balanced_notes(outcome, "elm") == [hour, "Balanced from oak. These are not counts."]
  expect balanced_notes(outcome, "quay") == [
    "The corridor's peak hour, 2028-03-01 07:00-08:00.",
    "Balanced from oak. These are not counts.",
    "DIFFERENT DAYS: this table combines counts from 2028-02-29, 2028-03-01.",
  ]
}

test "a site that's named is held, even if it isn't the busiest" with scenarios {
  expect shows(balance_from_quiet_oak(), """
    quay (west) elm (east) 323 323 0 balanced
    elm (east) quay (west) 121 121 0 balanced
    oak (east) elm (west) 302 302 0 balanced
    elm (west) oak (east) 404 404 0 balanced
    """)
}

test "balanced turns break ties in order, and keep a prohibited movement" with scenarios {
  outcome = balance_from_quiet_oak()
  expect shows(outcome, """
    Vehicles north 0 30 51 81 141
    Vehicles east 10 303 10 323 121
    Vehicles south 50 30 20 100 140
    Vehicles west 101 101 100 302 404
    """)
  expect shows(outcome, "Car equiv. west 101.00 107.57 100.00 308.57 404.00")
  expect shows(outcome, "Vehicles west 6 115 - 121 323")
  expect shows(outcome, "Change west 0 +5 - +5 -7")
}

test "balanced turns name the day of a site on the way to the held one" with scenarios {
  expect balanced_notes(balance_from_quiet_oak(), "quay") == [
    "The corridor's peak hour, 2028-02-29 07:00-08:00.",
    "Balanced from oak. These are not counts.",
    "DIFFERENT DAYS: this table combines counts from 2028-02-29, 2028-03-01.",
    "Includes 6 going left from west, which is prohibited.",
  ]
}

test "a link with driveways isn't balanced, and doesn't close a loop" with scenarios {
  expect shows(balance_ring_road(), """
    =========================
    From To Sent Received Difference Verdict
    oak (east) elm (west) 500 500 0 balanced
    elm (west) oak (east) 300 300 0 balanced
    elm (east) quay (west) 500 390 -110 driveways
    quay (west) elm (east) 315 300 -15 driveways
    quay (east) yew (west) 390 390 0 balanced
    yew (west) quay (east) 315 315 0 balanced
    yew (east) oak (west) 390 500 +110 driveways
    oak (west) yew (east) 300 315 +15 driveways
    """)
}

test "each group holds a site, in the corridor's peak hour even with --own-peaks" with scenarios {
  outcome = balance_ring_road()
  hour = "The corridor's peak hour, 2028-02-29 07:00-08:00."
  expect shows(outcome, "The site's own peak hour, 2028-02-29 08:00-09:00.")
  expect balanced_notes(outcome, "oak") == [hour, "Held as counted."]
  expect balanced_notes(outcome, "elm") == [hour, "Balanced from oak. These are not counts."]
  expect balanced_notes(outcome, "quay") == [hour, "Balanced from yew. These are not counts."]
  expect balanced_notes(outcome, "yew") == [hour, "Held as counted."]
}

test "a direction that can't be balanced says so, and the exit code is still 0" with scenarios {
  one_way = site_json("oak", more: `, "entry_only": ["west"], "exit_only": ["east"]`)
  layout = layout_json([one_way, site_json("elm"), site_json("quay")], oak_to_quay)
  counted =
    rows("oak", through([490], 3)) + rows("elm", through([500], 2)) + rows("quay", through([0], 2))
  outcome = run_on(counted, "--balance", layout)
  expect outcome.exit_code == 0
  expect shows(outcome, """
    oak (east) elm (west) 500 500 0 balanced
    elm (west) oak (east) 2 3 +1 NOT BALANCED
    elm (east) quay (west) 500 0 -500 NOT BALANCED
    quay (west) elm (east) 2 2 0 balanced
    """)
}

test "with no corridor peak, balancing adds just one note" with scenarios {
  counted = rows("oak", through([500], 300)) + rows("elm", through([490], 310))
  plain = run_on(counted, layout: three_in_a_row)
  stdout = plain.stdout.replace(
    "What was counted",
    """
      Balance between neighbors
      =========================
      There's no corridor peak hour to balance.

      What was counted
      """,
  )
  expect run_on(counted, "--balance", three_in_a_row)
    == CommandResult { exit_code: 1, stdout, stderr: plain.stderr }
}

test "a loop is only refused when balancing, with a corridor peak or without" with scenarios {
  sites = ["oak", "elm", "quay"].map(id => site_json(id))
  ring = layout_json(sites, oak_to_quay + [link_json("quay", "east", "oak", "west")])
  (quay, exit_code) = each((rows("quay", through([400], 320)), 0), (Text(""), 1))
  counted = rows("oak", through([500], 300)) + rows("elm", through([490], 310)) + quay
  message = "can't balance: links without driveways form a loop through quay and oak"
  expect run_on(counted, "--balance", ring)
    == CommandResult { exit_code: 2, stderr: "peak-hour: {message}\n" }
  expect run_on(counted, layout: ring).exit_code == exit_code
}

test "a bad hold is refused, with a corridor peak or without" with scenarios {
  (options, message) = each(
    ("--hold oak", "can only be given with --balance"),
    ("--balance --hold ash", "names ash, which isn't a site"),
    ("--balance --hold oak --hold quay", "names oak and quay, which are in the same group"),
  )
  quay = each(rows("quay", through([400], 320)), Text(""))
  counted = rows("oak", through([500], 300)) + rows("elm", through([490], 310)) + quay
  expect run_on(counted, options, three_in_a_row)
    == CommandResult { exit_code: 2, stderr: "peak-hour: --hold {message}\n" }
}

test "a difference of exactly the tolerance is neither a mismatch nor a large change"
    with scenarios {
  counted = rows("oak", through([1000], 2000)) + rows("elm", through([925], 1849))
  outcome = run_on(counted, "--balance --tolerance 7.5", straight_road(["oak", "elm"]))
  expect outcome.exit_code == 0
  expect shows(outcome, """
    Vehicles in the corridor's peak hour: 1 of 2 differ by more than 7.5% of the larger count.
    From To Sent Received Difference Share Verdict Counted
    oak (east) elm (west) 1000 925 -75 7.5% ok 2028-02-29
    elm (west) oak (east) 1849 2000 +151 7.6% MISMATCH 2028-02-29
    """)
  expect shows(outcome, """
    oak (east) elm (west) 1000 1000 0 balanced
    elm (west) oak (east) 2000 2000 0 LARGE CHANGE
    """)
}
