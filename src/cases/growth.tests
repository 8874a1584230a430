// The option --growth.
import server/scenarios { CommandResult }
import ./count_rows { one_hour, rows, through }
import /src/main { run_on }
import /src/report_reader { balanced_notes, shows }
import /src/samples {
  layout_json, link_json, links_along, site_json, straight_road, three_in_a_row,
}

const oak_to_elm = links_along(["oak", "elm"])

// `sent` has the movements that leave oak toward elm, and `received` those that enter elm from oak.
fn grow_oak_and_elm(
  sent: Str = "north,left,60,0 south,right,70,0 west,straight,548,22",
  received: Str = "west,straight,580,32 west,right,65,3",
  banned_at_oak: Str = "[]",
) -> CommandResult {
  sites = [
    site_json("oak", "north east south west", ", \"banned\": {banned_at_oak}"),
    site_json("elm", "east south west"),
  ]
  oak = one_hour("""
    {sent} north,straight,170,5 north,right,47,0
    east,left,20,0 east,straight,356,14 east,right,50,0
    south,left,42,0 south,straight,143,0 west,left,56,0 west,right,64,0
    """)
  elm = one_hour("{received} east,left,49,0 east,straight,342,24 south,left,61,0 south,right,80,5")
  counted = rows("oak", oak) + rows("elm", elm)
  run_on(counted, "--balance --growth 10", layout_json(sites, oak_to_elm))
}

test "each table with grown numbers says so, and gives the percentage" with scenarios {
  outcome = grow_oak_and_elm()
  expect outcome.exit_code == 0 and outcome.stderr == ""
  expect shows(outcome, """
    Balance between neighbors
    =========================
    Grown by 10.0%.
    From To Sent Received Difference Verdict
    oak (east) elm (west) 770 770 0 balanced
    elm (west) oak (east) 484 484 0 balanced
    """)
  hour = "The corridor's peak hour, 2028-02-29 07:00-08:00."
  grown = "and grown by 10.0%. These are not counts."
  expect balanced_notes(outcome, "oak") == [hour, "Held, {grown}"]
  expect balanced_notes(outcome, "elm") == [hour, "Balanced from oak, {grown}"]
}

test "every site grows, held or not, and its change includes the growth" with scenarios {
  outcome = grow_oak_and_elm()
  expect shows(outcome, """
    Vehicles north 66 193 52 311 274
    Vehicles east 22 407 55 484 770
    Vehicles south 46 157 77 280 285
    Vehicles west 62 627 70 759 505
    Vehicles all 1834 1834
    Change north +6 +18 +5 +29 +25
    """)
  expect shows(outcome, "in 770 693 → 1402 vehicles ← 415 in 469")
  expect shows(outcome, """
    Vehicles east 54 415 - 469 787
    Vehicles south 69 - 94 163 131
    Vehicles west - 693 77 770 484
    Vehicles all 1402 1402
    Change east +5 +49 - +54 +90
    Change south +8 - +9 +17 +14
    Change west - +81 +9 +90 +57
    Change all +161 +161
    Car equiv. east 54.00 450.38 - 504.38 841.30
    Car equiv. south 69.00 - 101.19 170.19 135.42
    Car equiv. west - 740.11 81.42 821.53 519.38
    Car equiv. all 1496.10 1496.10
    """)
}

test "a lone site grows, but not its prohibited movement" with scenarios {
  site = site_json("oak", "north east south west", `, "banned": [{"from": "west", "turn": "left"}]`)
  oak = one_hour("""
    north,left,0,0 north,straight,3,0 north,right,4,0
    east,left,20,0 east,straight,380,14 east,right,12,0
    south,left,1,0 south,straight,143,0 south,right,0,36
    west,left,16,0 west,straight,560,22 west,right,64,0
    """)
  outcome = run_on(rows("oak", oak), "--balance --growth 12.5", layout_json([site], []))
  expect shows(outcome, "=========================\nNo two sites are linked.\n\nBalanced turns")
  expect balanced_notes(outcome, "oak")[1..] == [
    "Held, and grown by 12.5%. These are not counts.",
    "Includes 16 going left from west, which is prohibited.",
  ]
  expect shows(outcome, """
    Vehicles north 0 3 5 8 191
    Vehicles east 23 443 14 480 696
    Vehicles south 1 161 41 203 98
    Vehicles west 16 655 72 743 449
    """)
  expect shows(outcome, "Change west 0 +73 +8 +81 +50")
  expect shows(outcome, "Car equiv. all 1539.95 1539.95")
}

test "growth itself isn't a large change" with scenarios {
  sites = ["oak", "elm", "quay"].map(id => site_json(id))
  links = oak_to_elm + [link_json("elm", "east", "quay", "west", `, "driveways": true`)]
  counted = rows("oak", through([500], 300))
    + rows("elm", one_hour("west,straight,475,0 east,straight,284,0"), date: "2028-03-01")
    + rows("quay", through([400], 320))
  expect shows(run_on(counted, "--balance --hold elm --growth 100", layout_json(sites, links)), """
    =========================
    Grown by 100.0%.
    DIFFERENT DAYS: this table combines counts from 2028-02-29, 2028-03-01.
    From To Sent Received Difference Verdict
    oak (east) elm (west) 950 950 0 balanced
    elm (west) oak (east) 568 568 0 LARGE CHANGE
    elm (east) quay (west) 950 800 -150 driveways
    quay (west) elm (east) 640 568 -72 driveways
    """)
}

// Going east, two halves are rounded up. Going west, half of what oak receives is prohibited.
test "a link is balanced even if its ends grow by different amounts" with scenarios {
  sites = [
    site_json("oak", "east south west", `, "banned": [{"from": "east", "turn": "left"}]`),
    site_json("elm"),
  ]
  layout = layout_json(sites, oak_to_elm)
  counted = rows("elm", through([10], 200))
    + rows("oak", one_hour("east,left,100,0 east,straight,100,0 south,left,0,0 south,right,5,0"))
    + rows("oak", one_hour("west,straight,5,0 west,right,0,0"))
  expect shows(run_on(counted, "--balance", layout), """
    oak (east) elm (west) 10 10 0 balanced
    elm (west) oak (east) 200 200 0 balanced
    """)
  outcome = run_on(counted, "--balance --growth 10", layout)
  expect outcome.exit_code == 0
  expect shows(outcome, """
    oak (east) elm (west) 12 12 0 balanced
    elm (west) oak (east) 210 210 0 balanced
    """)
  expect shows(outcome, "Vehicles east 100 110 - 210 12")
  expect shows(outcome, "Vehicles west - 12 - 12 210")
}

test "the counts are grown first, and then balanced" with scenarios {
  outcome = grow_oak_and_elm(
    sent: "north,left,65,0 south,right,75,0 west,straight,553,22",
    received: "west,straight,500,32 west,right,60,3",
    banned_at_oak: `[{"from": "east", "turn": "left"}]`,
  )
  expect shows(outcome, """
    oak (east) elm (west) 788 788 0 LARGE CHANGE
    elm (west) oak (east) 482 482 0 balanced
    """)
  expect shows(outcome, """
    Vehicles east 54 413 - 467 799
    Vehicles south 69 - 94 163 137
    Vehicles west - 705 83 788 482
    Vehicles all 1418 1418
    Change east +5 +47 - +52 +182
    Change south +8 - +9 +17 +25
    Change west - +173 +20 +193 +55
    Change all +262 +262
    Car equiv. east 54.00 448.21 - 502.21 861.32
    Car equiv. south 69.00 - 101.19 170.19 142.14
    Car equiv. west - 760.13 88.14 848.27 517.21
    Car equiv. all 1520.67 1520.67
    """)
}

test "rounding the growth neither makes a large change nor hides one" with scenarios {
  counted = rows("oak", through([25], 94))
    + rows("elm", through([24], 89))
    + rows("quay", through([25], 94))
  expect shows(run_on(counted, "--balance --hold oak --growth 10", three_in_a_row), """
    oak (east) elm (west) 28 28 0 balanced
    elm (west) oak (east) 103 103 0 LARGE CHANGE
    elm (east) quay (west) 28 28 0 balanced
    quay (west) elm (east) 103 103 0 LARGE CHANGE
    """)
}

test "ends that only agree after growth are a large change, at any tolerance" with scenarios {
  banned = `[{"from": "west", "turn": "straight"}, {"from": "east", "turn": "straight"}]`
  sites = [site_json("oak"), site_json("elm", "east south west", ", \"banned\": {banned}")]
  counted = rows("oak", through([100], 200))
    + rows("elm", one_hour("west,straight,110,0 west,right,0,0 east,straight,200,0 east,left,30,0"))
    + rows("elm", one_hour("south,left,0,0 south,right,45,0"))
  options = "--balance --hold oak --growth 10 --tolerance {each(5, 100)}"
  expect shows(run_on(counted, options, layout_json(sites, oak_to_elm)), """
    oak (east) elm (west) 110 110 0 LARGE CHANGE
    elm (west) oak (east) 200 220 +20 NOT BALANCED
    """)
}

test "a growth of 0 changes nothing, and a second growth replaces the first" with scenarios {
  (options, same_as) = each(
    ("--growth 0", ""),
    ("--growth 10 --growth 0.0", ""),
    ("--growth 5 --growth 10", "--growth 10"),
  )
  counted = rows("oak", through([500], 300)) + rows("elm", through([490], 310))
  layout = straight_road(["oak", "elm"])
  outcome = run_on(counted, "--balance {options}", layout)
  expect outcome.exit_code == 0 and outcome == run_on(counted, "--balance {same_as}", layout)
}

test "with no corridor peak, there's nothing to grow" with scenarios {
  counted = rows("oak", through([500], 300)) + rows("elm", through([490], 310))
  expect run_on(counted, "--balance --growth 10", three_in_a_row)
    == run_on(counted, "--balance", three_in_a_row)
}

test "any growth is refused without --balance" with scenarios {
  expect run_on(rows("oak", through([500], 300)), "--growth {each(0, 10)}", three_in_a_row)
    == CommandResult {
      exit_code: 2,
      stderr: "peak-hour: --growth can only be given with --balance\n",
    }
}

test "growth is from 0 to 100, with at most one decimal place" with scenarios {
  value = each("100.1", "-0.1", "2.55", "10%", "ten", "")
  outcome = run_on(rows("oak", through([500], 300)), "--balance --growth {value}", three_in_a_row)
  expect outcome.exit_code == 2 and outcome.stdout == "" and outcome.stderr.contains("--growth")
}
