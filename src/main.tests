// These tests run the real main on a simulated machine.
import server/scenarios { CommandResult, run_command }
import ./cases/count_rows { header, mixed, one_hour, rows, through }
import ./drawn/surveys { Survey }
import ./report_reader { balanced_notes, gap_warnings, shows }
import ./samples {
  layout_json, link_json, links_along, site_json, straight_road, three_classes, three_in_a_row,
  two_sites,
}

// Each file is given as its name and its text.
pub fn run_with(files: [(Text, Text)], arguments: Str) -> CommandResult {
  var outcome = CommandResult {}
  contents = files.map(file => (file.0[..], file.1.bytes))
  scenarios.run(main, autostart: false, files: contents, () => { outcome = run_command(arguments) })
  outcome
}

// `counted` has the rows of the one file of counts, without its header.
pub fn run_on(counted: Str, options: Str = "", layout: Str = two_sites) -> CommandResult {
  run_with(
    [("layout.json", layout), ("weights.csv", three_classes), ("counts.csv", header + counted)],
    "--layout layout.json --weights weights.csv counts.csv {options}",
  )
}

pub fn run_survey(survey: Survey, options: Str = "") -> CommandResult {
  run_with(survey.files(), "{survey.arguments()} {options}")
}

test "intervals that are left out are listed, and are in no peak hour" with scenarios {
  outcome = run_on(
    rows("oak", mixed([50, 99, 99, 1, 1, 1, 1])).replace("99,1,2", "99,,2")
      + rows("oak", mixed([1]), date: "2028-03-01")
  )
  expect shows(outcome, "oak 2028-02-29 07:45-08:45 16")
  expect shows(outcome, """
    oak 15 min 2028-02-29 07:00-07:15 fully counted
    oak 15 min 2028-02-29 07:15-07:45 left out: lacks straight from west
    oak 15 min 2028-02-29 07:45-08:45 fully counted
    oak 15 min 2028-03-01 07:00-07:15 fully counted
    elm no counts
    """)
}

const oak_to_quay = links_along(["oak", "elm", "quay"])

fn balance_side_streets(options: Str = "") -> CommandResult {
  sites = [
    site_json("oak", "north east south west"),
    site_json("elm", "east south west"),
    site_json("quay", "north east west"),
  ]
  oak = one_hour("""
    north,left,60,0 north,straight,170,5 north,right,47,0
    east,left,20,0 east,straight,380,14 east,right,52,0
    south,left,42,0 south,straight,143,0 south,right,66,0
    west,left,56,0 west,straight,560,22 west,right,64,0
    """)
  elm = one_hour("""
    east,left,49,0 east,straight,370,24 south,left,65,0 south,right,80,5
    west,straight,585,32 west,right,72,3
    """)
  quay = one_hour("""
    north,left,75,0 north,right,60,0 east,straight,365,13 east,right,38,0
    west,left,59,0 west,straight,525,11
    """)
  counted = rows("oak", oak) + rows("elm", elm) + rows("quay", quay, date: "2028-03-01")
  run_on(counted, "--balance {options}", layout_json(sites, oak_to_quay))
}

test "balancing makes each link's ends agree, and points out a large change" with scenarios {
  outcome = balance_side_streets()
  expect outcome.exit_code == 0 and outcome.stderr == ""
  expect shows(outcome, """
    Balance between neighbors
    =========================
    DIFFERENT DAYS: this table combines counts from 2028-02-29, 2028-03-01.
    From To Sent Received Difference Verdict
    oak (east) elm (west) 708 708 0 balanced
    elm (west) oak (east) 466 466 0 balanced
    elm (east) quay (west) 716 716 0 LARGE CHANGE
    quay (west) elm (east) 449 449 0 balanced
    """)
  expect shows(balance_side_streets("--tolerance 17"), "elm (east) quay (west) 716 716 0 balanced")
}

test "balanced turns have the vehicles, their change and the scaled car equivalents"
    with scenarios {
  outcome = balance_side_streets()
  expect shows(outcome, """
    Measure Leg Left Straight Right Entering Leaving
    Vehicles east 49 400 - 449 716
    Vehicles south 66 - 85 151 126
    Vehicles west - 631 77 708 466
    Vehicles all 1308 1308
    Change east 0 +6 - +6 +14
    Change south +1 - 0 +1 +2
    Change west - +14 +2 +16 +7
    Change all +23 +23
    Car equiv. east 49.00 431.68 - 480.68 765.04
    Car equiv. south 66.00 - 91.50 157.50 130.00
    Car equiv. west - 673.54 81.00 754.54 497.68
    Car equiv. all 1392.72 1392.72
    """)
  expect shows(outcome, """
    Measure Leg Left Straight Right Entering Leaving
    Vehicles north 75 - 62 137 109
    Vehicles east - 387 38 425 720
    Vehicles west 71 645 - 716 449
    Vehicles all 1278 1278
    Change north 0 - +2 +2 +12
    Change east - +9 0 +9 +109
    Change west +12 +109 - +121 +11
    Change all +132 +132
    Car equiv. north 75.00 - 62.00 137.00 109.00
    Car equiv. east - 404.30 38.00 442.30 737.21
    Car equiv. west 71.00 662.21 - 733.21 466.30
    Car equiv. all 1312.51 1312.51

    What was counted
    """)
}

test "balanced turns only name the days that they depend on" with scenarios {
  outcome = balance_side_streets()
  hour = "The corridor's peak hour, 2028-02-29 07:00-08:00."
  expect balanced_notes(outcome, "oak") == [hour, "Held as counted."]
  expect balanced_notes(outcome, "elm") == [hour, "Balanced from oak. These are not counts."]
  expect balanced_notes(outcome, "quay") == [
    "The corridor's peak hour, 2028-03-01 07:00-08:00.",
    "Balanced from oak. These are not counts.",
    "DIFFERENT DAYS: this table combines counts from 2028-02-29, 2028-03-01.",
  ]
}

fn balance_from_quiet_oak() -> CommandResult {
  sites = [
    site_json("oak"),
    site_json("elm", "north east south west"),
    site_json("quay", "north east west", `, "banned": [{"from": "west", "turn": "left"}]`),
  ]
  links = [link_json("quay", "west", "elm", "east"), link_json("oak", "east", "elm", "west")]
  elm = one_hour("""
    north,left,0,0 north,straight,30,0 north,right,50,0
    east,left,10,0 east,straight,300,0 east,right,10,0
    south,left,50,0 south,straight,30,0 south,right,20,0
    west,left,100,0 west,straight,95,5 west,right,100,0
    """)
  quay = one_hour("""
    north,left,10,0 north,right,0,0 east,straight,330,0 east,right,10,0
    west,left,6,0 west,straight,110,0
    """)
  counted =
    rows("oak", through([302], 404)) + rows("elm", elm, date: "2028-03-01") + rows("quay", quay)
  run_on(counted, "--balance --hold oak", layout_json(sites, links))
}

test "a site that's named is held, even if it isn't the busiest" with scenarios {
  expect shows(balance_from_quiet_oak(), """
    quay (west) elm (east) 323 323 0 balanced
    elm (east) quay (west) 121 121 0 balanced
    oak (east) elm (west) 302 302 0 balanced
    elm (west) oak (east) 404 404 0 balanced
    """)
}

test "balanced turns break ties in order, and keep a prohibited movement" with scenarios {
  outcome = balance_from_quiet_oak()
  expect shows(outcome, """
    Vehicles north 0 30 51 81 141
    Vehicles east 10 303 10 323 121
    Vehicles south 50 30 20 100 140
    Vehicles west 101 101 100 302 404
    """)
  expect shows(outcome, "Car equiv. west 101.00 107.57 100.00 308.57 404.00")
  expect shows(outcome, "Vehicles west 6 115 - 121 323")
  expect shows(outcome, "Change west 0 +5 - +5 -7")
}

test "balanced turns name the day of a site on the way to the held one" with scenarios {
  expect balanced_notes(balance_from_quiet_oak(), "quay") == [
    "The corridor's peak hour, 2028-02-29 07:00-08:00.",
    "Balanced from oak. These are not counts.",
    "DIFFERENT DAYS: this table combines counts from 2028-02-29, 2028-03-01.",
    "Includes 6 going left from west, which is prohibited.",
  ]
}

// Two of its four links have driveways, and elm's own peak isn't the corridor's.
fn balance_ring_road() -> CommandResult {
  sites = ["oak", "elm", "quay", "yew"].map(id => site_json(id))
  links = [
    link_json("oak", "east", "elm", "west"),
    link_json("elm", "east", "quay", "west", `, "driveways": true`),
    link_json("quay", "east", "yew", "west", `, "driveways": false`),
    link_json("yew", "east", "oak", "west", `, "driveways": true`),
  ]
  counted = rows("oak", through([500], 300))
    + rows("elm", through([490], 310))
    + rows("elm", through([700], 400), "08:00")
    + rows("quay", through([400], 320))
    + rows("yew", one_hour("west,straight,370,20 east,straight,315,0"))
  run_on(counted, "--own-peaks --balance", layout_json(sites, links))
}

test "a link with driveways isn't balanced, and doesn't close a loop" with scenarios {
  expect shows(balance_ring_road(), """
    =========================
    From To Sent Received Difference Verdict
    oak (east) elm (west) 500 500 0 balanced
    elm (west) oak (east) 300 300 0 balanced
    elm (east) quay (west) 500 390 -110 driveways
    quay (west) elm (east) 315 300 -15 driveways
    quay (east) yew (west) 390 390 0 balanced
    yew (west) quay (east) 315 315 0 balanced
    yew (east) oak (west) 390 500 +110 driveways
    oak (west) yew (east) 300 315 +15 driveways
    """)
}

test "each group holds a site, in the corridor's peak hour even with --own-peaks" with scenarios {
  outcome = balance_ring_road()
  hour = "The corridor's peak hour, 2028-02-29 07:00-08:00."
  expect shows(outcome, "The site's own peak hour, 2028-02-29 08:00-09:00.")
  expect balanced_notes(outcome, "oak") == [hour, "Held as counted."]
  expect balanced_notes(outcome, "elm") == [hour, "Balanced from oak. These are not counts."]
  expect balanced_notes(outcome, "quay") == [hour, "Balanced from yew. These are not counts."]
  expect balanced_notes(outcome, "yew") == [hour, "Held as counted."]
}

test "a direction that can't be balanced says so, and the exit code is still 0" with scenarios {
  one_way = site_json("oak", more: `, "entry_only": ["west"], "exit_only": ["east"]`)
  layout = layout_json([one_way, site_json("elm"), site_json("quay")], oak_to_quay)
  counted =
    rows("oak", through([490], 3)) + rows("elm", through([500], 2)) + rows("quay", through([0], 2))
  outcome = run_on(counted, "--balance", layout)
  expect outcome.exit_code == 0
  expect shows(outcome, """
    oak (east) elm (west) 500 500 0 balanced
    elm (west) oak (east) 2 3 +1 NOT BALANCED
    elm (east) quay (west) 500 0 -500 NOT BALANCED
    quay (west) elm (east) 2 2 0 balanced
    """)
}

test "with no corridor peak, balancing adds just one note" with scenarios {
  counted = rows("oak", through([500], 300)) + rows("elm", through([490], 310))
  plain = run_on(counted, layout: three_in_a_row)
  stdout = plain.stdout.replace(
    "What was counted",
    """
      Balance between neighbors
      =========================
      There's no corridor peak hour to balance.

      What was counted
      """,
  )
  expect run_on(counted, "--balance", three_in_a_row)
    == CommandResult { exit_code: 1, stdout, stderr: plain.stderr }
}

test "a loop is only refused when balancing, with a corridor peak or without" with scenarios {
  sites = ["oak", "elm", "quay"].map(id => site_json(id))
  ring = layout_json(sites, oak_to_quay + [link_json("quay", "east", "oak", "west")])
  (quay, exit_code) = each((rows("quay", through([400], 320)), 0), (Text(""), 1))
  counted = rows("oak", through([500], 300)) + rows("elm", through([490], 310)) + quay
  message = "can't balance: links without driveways form a loop through quay and oak"
  expect run_on(counted, "--balance", ring)
    == CommandResult { exit_code: 2, stderr: "peak-hour: {message}\n" }
  expect run_on(counted, layout: ring).exit_code == exit_code
}

test "a bad hold is refused, with a corridor peak or without" with scenarios {
  (options, message) = each(
    ("--hold oak", "can only be given with --balance"),
    ("--balance --hold ash", "names ash, which isn't a site"),
    ("--balance --hold oak --hold quay", "names oak and quay, which are in the same group"),
  )
  quay = each(rows("quay", through([400], 320)), Text(""))
  counted = rows("oak", through([500], 300)) + rows("elm", through([490], 310)) + quay
  expect run_on(counted, options, three_in_a_row)
    == CommandResult { exit_code: 2, stderr: "peak-hour: --hold {message}\n" }
}

const oak_to_elm = links_along(["oak", "elm"])

fn grow_oak_and_elm() -> CommandResult {
  sites = [site_json("oak", "north east south west"), site_json("elm", "east south west")]
  oak = one_hour("""
    north,left,60,0 north,straight,170,5 north,right,47,0
    east,left,20,0 east,straight,356,14 east,right,50,0
    south,left,42,0 south,straight,143,0 south,right,70,0
    west,left,56,0 west,straight,548,22 west,right,64,0
    """)
  elm = one_hour("""
    east,left,49,0 east,straight,342,24 south,left,61,0 south,right,80,5
    west,straight,580,32 west,right,65,3
    """)
  run_on(
    rows("oak", oak) + rows("elm", elm),
    "--balance --growth 10",
    layout_json(sites, oak_to_elm),
  )
}

test "each table with grown numbers says so, and gives the percentage" with scenarios {
  outcome = grow_oak_and_elm()
  expect outcome.exit_code == 0 and outcome.stderr == ""
  expect shows(outcome, """
    Balance between neighbors
    =========================
    Grown by 10.0%.
    From To Sent Received Difference Verdict
    oak (east) elm (west) 770 770 0 balanced
    elm (west) oak (east) 484 484 0 balanced
    """)
  hour = "The corridor's peak hour, 2028-02-29 07:00-08:00."
  grown = "and grown by 10.0%. These are not counts."
  expect balanced_notes(outcome, "oak") == [hour, "Held, {grown}"]
  expect balanced_notes(outcome, "elm") == [hour, "Balanced from oak, {grown}"]
}

test "every site grows, held or not, and its change includes the growth" with scenarios {
  outcome = grow_oak_and_elm()
  expect shows(outcome, """
    Vehicles north 66 193 52 311 274
    Vehicles east 22 407 55 484 770
    Vehicles south 46 157 77 280 285
    Vehicles west 62 627 70 759 505
    Vehicles all 1834 1834
    Change north +6 +18 +5 +29 +25
    """)
  expect shows(outcome, "in 770 693 → 1402 vehicles ← 415 in 469")
  expect shows(outcome, """
    Vehicles east 54 415 - 469 787
    Vehicles south 69 - 94 163 131
    Vehicles west - 693 77 770 484
    Vehicles all 1402 1402
    Change east +5 +49 - +54 +90
    Change south +8 - +9 +17 +14
    Change west - +81 +9 +90 +57
    Change all +161 +161
    Car equiv. east 54.00 450.38 - 504.38 841.30
    Car equiv. south 69.00 - 101.19 170.19 135.42
    Car equiv. west - 740.11 81.42 821.53 519.38
    Car equiv. all 1496.10 1496.10
    """)
}

test "a lone site grows, but not its prohibited movement" with scenarios {
  site = site_json("oak", "north east south west", `, "banned": [{"from": "west", "turn": "left"}]`)
  oak = one_hour("""
    north,left,0,0 north,straight,3,0 north,right,4,0
    east,left,20,0 east,straight,380,14 east,right,12,0
    south,left,1,0 south,straight,143,0 south,right,0,36
    west,left,16,0 west,straight,560,22 west,right,64,0
    """)
  outcome = run_on(rows("oak", oak), "--balance --growth 12.5", layout_json([site], []))
  expect shows(outcome, "=========================\nNo two sites are linked.\n\nBalanced turns")
  expect balanced_notes(outcome, "oak")[1..] == [
    "Held, and grown by 12.5%. These are not counts.",
    "Includes 16 going left from west, which is prohibited.",
  ]
  expect shows(outcome, """
    Vehicles north 0 3 5 8 191
    Vehicles east 23 443 14 480 696
    Vehicles south 1 161 41 203 98
    Vehicles west 16 655 72 743 449
    """)
  expect shows(outcome, "Change west 0 +73 +8 +81 +50")
  expect shows(outcome, "Car equiv. all 1539.95 1539.95")
}

test "growth itself isn't a large change" with scenarios {
  sites = ["oak", "elm", "quay"].map(id => site_json(id))
  links = oak_to_elm + [link_json("elm", "east", "quay", "west", `, "driveways": true`)]
  counted = rows("oak", through([500], 300))
    + rows("elm", one_hour("west,straight,475,0 east,straight,284,0"), date: "2028-03-01")
    + rows("quay", through([400], 320))
  expect shows(run_on(counted, "--balance --hold elm --growth 100", layout_json(sites, links)), """
    =========================
    Grown by 100.0%.
    DIFFERENT DAYS: this table combines counts from 2028-02-29, 2028-03-01.
    From To Sent Received Difference Verdict
    oak (east) elm (west) 950 950 0 balanced
    elm (west) oak (east) 568 568 0 LARGE CHANGE
    elm (east) quay (west) 950 800 -150 driveways
    quay (west) elm (east) 640 568 -72 driveways
    """)
}

// Going east, two halves are rounded up. Going west, half of what oak receives is prohibited.
test "a link is balanced even if its ends grow by different amounts" with scenarios {
  sites = [
    site_json("oak", "east south west", `, "banned": [{"from": "east", "turn": "left"}]`),
    site_json("elm"),
  ]
  layout = layout_json(sites, oak_to_elm)
  counted = rows("elm", through([10], 200))
    + rows("oak", one_hour("east,left,100,0 east,straight,100,0 south,left,0,0 south,right,5,0"))
    + rows("oak", one_hour("west,straight,5,0 west,right,0,0"))
  expect shows(run_on(counted, "--balance", layout), """
    oak (east) elm (west) 10 10 0 balanced
    elm (west) oak (east) 200 200 0 balanced
    """)
  outcome = run_on(counted, "--balance --growth 10", layout)
  expect outcome.exit_code == 0
  expect shows(outcome, """
    oak (east) elm (west) 12 12 0 balanced
    elm (west) oak (east) 210 210 0 balanced
    """)
  expect shows(outcome, "Vehicles east 100 110 - 210 12")
  expect shows(outcome, "Vehicles west - 12 - 12 210")
}

test "the counts are grown first, and then balanced" with scenarios {
  sites = [
    site_json("oak", "north east south west", `, "banned": [{"from": "east", "turn": "left"}]`),
    site_json("elm", "east south west"),
  ]
  oak = one_hour("""
    north,left,65,0 north,straight,170,5 north,right,47,0
    east,left,20,0 east,straight,356,14 east,right,50,0
    south,left,42,0 south,straight,143,0 south,right,75,0
    west,left,56,0 west,straight,553,22 west,right,64,0
    """)
  elm = one_hour("""
    east,left,49,0 east,straight,342,24 south,left,61,0 south,right,80,5
    west,straight,500,32 west,right,60,3
    """)
  outcome = run_on(
    rows("oak", oak) + rows("elm", elm),
    "--balance --growth 10",
    layout_json(sites, oak_to_elm),
  )
  expect shows(outcome, """
    oak (east) elm (west) 788 788 0 LARGE CHANGE
    elm (west) oak (east) 482 482 0 balanced
    """)
  expect shows(outcome, """
    Vehicles east 54 413 - 467 799
    Vehicles south 69 - 94 163 137
    Vehicles west - 705 83 788 482
    Vehicles all 1418 1418
    Change east +5 +47 - +52 +182
    Change south +8 - +9 +17 +25
    Change west - +173 +20 +193 +55
    Change all +262 +262
    Car equiv. east 54.00 448.21 - 502.21 861.32
    Car equiv. south 69.00 - 101.19 170.19 142.14
    Car equiv. west - 760.13 88.14 848.27 517.21
    Car equiv. all 1520.67 1520.67
    """)
}

test "rounding the growth neither makes a large change nor hides one" with scenarios {
  counted = rows("oak", through([25], 94))
    + rows("elm", through([24], 89))
    + rows("quay", through([25], 94))
  expect shows(run_on(counted, "--balance --hold oak --growth 10", three_in_a_row), """
    oak (east) elm (west) 28 28 0 balanced
    elm (west) oak (east) 103 103 0 LARGE CHANGE
    elm (east) quay (west) 28 28 0 balanced
    quay (west) elm (east) 103 103 0 LARGE CHANGE
    """)
}

test "ends that only agree after growth are a large change, at any tolerance" with scenarios {
  banned = `[{"from": "west", "turn": "straight"}, {"from": "east", "turn": "straight"}]`
  sites = [site_json("oak"), site_json("elm", "east south west", ", \"banned\": {banned}")]
  counted = rows("oak", through([100], 200))
    + rows("elm", one_hour("west,straight,110,0 west,right,0,0 east,straight,200,0 east,left,30,0"))
    + rows("elm", one_hour("south,left,0,0 south,right,45,0"))
  options = "--balance --hold oak --growth 10 --tolerance {each(5, 100)}"
  expect shows(run_on(counted, options, layout_json(sites, oak_to_elm)), """
    oak (east) elm (west) 110 110 0 LARGE CHANGE
    elm (west) oak (east) 200 220 +20 NOT BALANCED
    """)
}

test "a growth of 0 changes nothing, and a second growth replaces the first" with scenarios {
  (options, same_as) = each(
    ("--growth 0", ""),
    ("--growth 10 --growth 0.0", ""),
    ("--growth 5 --growth 10", "--growth 10"),
  )
  counted = rows("oak", through([500], 300)) + rows("elm", through([490], 310))
  layout = straight_road(["oak", "elm"])
  outcome = run_on(counted, "--balance {options}", layout)
  expect outcome.exit_code == 0 and outcome == run_on(counted, "--balance {same_as}", layout)
}

test "with no corridor peak, there's nothing to grow" with scenarios {
  counted = rows("oak", through([500], 300)) + rows("elm", through([490], 310))
  expect run_on(counted, "--balance --growth 10", three_in_a_row)
    == run_on(counted, "--balance", three_in_a_row)
}

test "any growth is refused without --balance" with scenarios {
  expect run_on(rows("oak", through([500], 300)), "--growth {each(0, 10)}", three_in_a_row)
    == CommandResult {
      exit_code: 2,
      stderr: "peak-hour: --growth can only be given with --balance\n",
    }
}

test "growth is from 0 to 100, with at most one decimal place" with scenarios {
  value = each("100.1", "-0.1", "2.55", "10%", "ten", "")
  outcome = run_on(rows("oak", through([500], 300)), "--balance --growth {value}", three_in_a_row)
  expect outcome.exit_code == 2 and outcome.stdout == "" and outcome.stderr.contains("--growth")
}

fn gap_warning(sites: Str) -> Text {
  "GAPS: a busier hour may have been missed at {sites}. See \"What was counted\"."
}

test "both peak tables warn of a blank cell and of a lost interval" with scenarios {
  oak = rows("oak", through([300; 5], 200, minutes: 15))
  counted = oak.replace("07:45,15,west,straight,300,0,", "07:45,15,west,straight,300,,")
    + rows("elm", through([300; 2], 200, minutes: 15))
    + rows("elm", through([300; 2], 200, minutes: 15), "07:45")
    + rows("quay", through([300; 5], 200, minutes: 15))
    + rows("oak", through([30; 4], 20, minutes: 15), date: "2028-03-05")
    + rows("elm", through([30; 4], 20, minutes: 15), date: "2028-03-05")
  outcome = run_on(counted, layout: three_in_a_row)
  expect outcome.exit_code == 0

  title = each("Peak hour of each site", "Peak hour of the corridor")
  expect shows(outcome, """
    {title}
    {"=".repeat(title.size)}
    DIFFERENT DAYS: this table combines counts from 2028-02-29, 2028-03-05.
    GAPS: a busier hour may have been missed at oak, elm. See "What was counted".
    Site Hour Vehicles Car equiv. Heavy PHF Busiest part
    oak 2028-03-05 07:00-08:00 200 200.00 0.0% 1.00 07:00-07:15
    """)
  expect shows(outcome, """
    elm 15 min 2028-02-29 07:00-07:30 fully counted
    elm 15 min 2028-02-29 07:30-07:45 left out: no rows
    elm 15 min 2028-02-29 07:45-08:15 fully counted
    elm 15 min 2028-03-05 07:00-08:00 fully counted
    """)
}

test "a break of over an hour is planned, and a corridor with no peak keeps one note"
    with scenarios {
  counted = rows("oak", through([500], 300))
    + rows("oak", through([400], 300), "09:00")
    + rows("elm", through([490], 310))
    + rows("elm", through([0], 0), "09:01")
    + rows("quay", one_hour("west,straight,400,0"))
  outcome = run_on(counted, layout: three_in_a_row)
  expect outcome.exit_code == 1
  expect gap_warnings(outcome) == [gap_warning("oak, quay")]
  expect shows(outcome, "There's none: no hour of the day is fully counted at every site.\n\n")
  expect shows(outcome, """
    oak 60 min 2028-02-29 07:00-08:00 fully counted
    oak 60 min 2028-02-29 08:00-09:00 left out: no rows
    oak 60 min 2028-02-29 09:00-10:00 fully counted
    elm 60 min 2028-02-29 07:00-08:00 fully counted
    elm 60 min 2028-02-29 09:01-10:01 fully counted
    quay 60 min 2028-02-29 07:00-08:00 left out: lacks straight from east
    """)
}

test "a site only has a gap if the options allow one of the minutes that it left out"
    with scenarios {
  counted = rows("oak", through([500], 300))
    + rows("oak", one_hour("west,straight,600,0"), "08:00")
    + rows("elm", through([50], 30), "05:00")
    + rows("elm", through([490], 310))
    + rows("quay", through([400], 320))
    + rows("quay", one_hour("east,straight,320,0"), date: "2028-03-01")
  (options, sites) = each(
    ("--period 07:00-08:30 --date 2028-02-29", "oak"),
    ("--period 06:59-08:01 --date 2028-02-29", "oak, elm"),
    ("--period 07:00-08:00", "quay"),
  )
  outcome = run_on(counted, options, three_in_a_row)
  expect gap_warnings(outcome) == [gap_warning(sites), gap_warning(sites)]
  expect shows(outcome, "elm 60 min 2028-02-29 06:00-07:00 left out: no rows")
}

test "the period and the date must allow the same minute of a break" with scenarios {
  counted =
    rows("oak", through([1], 1), "22:30") + rows("oak", through([1], 1), "00:30", "2028-03-01")
  (date, warnings) = each(("2028-02-29", 0), ("2028-03-01", 1))
  outcome = run_on(counted, "--period 00:00-02:00 --date {date}", three_in_a_row)
  expect gap_warnings(outcome).size == warnings
  expect shows(outcome, "oak 60 min 2028-02-29 23:30 to 2028-03-01 00:30 left out: no rows")
}
