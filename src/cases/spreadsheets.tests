// Sheets as other programs write and read them.
import csv
import server/scenarios { CommandResult }
import ./count_rows { mixed, rows }
import /src/drawn/surveys
import /src/main { run_on, run_with }
import /src/report_reader { shows }
import /src/samples { straight_road }

test "CSV has the same tables, with their notes about days" with scenarios {
  outcome = run_on(
    rows("oak", mixed([2, 2, 2, 2])) + rows("elm", mixed([1, 1, 1, 1]), date: "2028-03-07"),
    "--csv",
  )
  cells = csv.rows(outcome.stdout, ',').map(row => row.join("|")).join("\n")
  expect cells.contains("""
    DIFFERENT DAYS: this table combines counts from 2028-02-29, 2028-03-07.
    From|To|Sent|Received|Difference|Share|Verdict|Counted
    oak (east)|elm (west)|20|16|-4|20.0%|MISMATCH|2028-02-29 vs 2028-03-07
    """)
  expect cells.contains("\nVehicles|west||16|0|16|0\n")
  expect not cells.contains("│")
}

test "CSV has every table and note, and stops an id from being read as a number" with scenarios {
  layout = straight_road(["oak", "007"]).replace("The oak", "Oak").replace("The 007", "007")
  weights = "class,weight,heavy\ncar,1,no\ntruck,2.3,yes\n"
  counted = """
    site,date,start,minutes,from,turn,car,truck
    oak,2028-02-29,07:00,60,west,straight,500,20
    oak,2028-02-29,07:00,60,east,straight,300,0
    007,2028-03-01,07:00,60,west,straight,450,10
    007,2028-03-01,07:00,60,east,straight,310,0
    """
  outcome = run_with(
    [("layout.json", layout), ("weights.csv", weights), ("counts.csv", counted)],
    "--layout layout.json --weights weights.csv --balance --growth 10 counts.csv --csv",
  )
  report = """
    Mill Road
    "Car equivalents: car 1.00, truck 2.30 (heavy)."
    ""
    Peak hour of each site
    "DIFFERENT DAYS: this table combines counts from 2028-02-29, 2028-03-01."
    Site,Hour,Vehicles,Car equiv.,Heavy,PHF,Busiest part
    oak,2028-02-29 07:00-08:00,820,846.00,2.4%,,
    "'007","2028-03-01 07:00-08:00","770","783.00","1.3%","",""
    ""
    Peak hour of the corridor
    "DIFFERENT DAYS: this table combines counts from 2028-02-29, 2028-03-01."
    Site,Hour,Vehicles,Car equiv.,Heavy,PHF,Busiest part
    oak,2028-02-29 07:00-08:00,820,846.00,2.4%,,
    "'007","2028-03-01 07:00-08:00","770","783.00","1.3%","",""
    Sum of sites,mixed days 07:00-08:00,1590,1629.00,1.9%,,
    ""
    Mismatches between neighbors
    Vehicles in the corridor's peak hour: 1 of 2 differ by more than 5.0% of the larger count.
    "DIFFERENT DAYS: this table combines counts from 2028-02-29, 2028-03-01."
    From,To,Sent,Received,Difference,Share,Verdict,Counted
    "oak (east)","007 (west)","520","460","-60","11.5%","MISMATCH","2028-02-29 vs 2028-03-01"
    "007 (west)","oak (east)","310","300","-10","3.2%","ok","2028-03-01 vs 2028-02-29"
    ""
    Turns at oak: Oak
    "The corridor's peak hour, 2028-02-29 07:00-08:00."
    Measure,Leg,Left,Straight,Right,Entering,Leaving
    Vehicles,east,,300,,300,520
    Vehicles,west,,520,,520,300
    Vehicles,all,,,,820,820
    Car equiv.,east,,300.00,,300.00,546.00
    Car equiv.,west,,546.00,,546.00,300.00
    Car equiv.,all,,,,846.00,846.00
    Heavy share,east,,0.0%,,0.0%,3.8%
    Heavy share,west,,3.8%,,3.8%,0.0%
    Heavy share,all,,,,2.4%,2.4%
    ""
    Turns at 007: 007
    "The corridor's peak hour, 2028-03-01 07:00-08:00."
    Measure,Leg,Left,Straight,Right,Entering,Leaving
    Vehicles,east,,310,,310,460
    Vehicles,west,,460,,460,310
    Vehicles,all,,,,770,770
    Car equiv.,east,,310.00,,310.00,473.00
    Car equiv.,west,,473.00,,473.00,310.00
    Car equiv.,all,,,,783.00,783.00
    Heavy share,east,,0.0%,,0.0%,2.2%
    Heavy share,west,,2.2%,,2.2%,0.0%
    Heavy share,all,,,,1.3%,1.3%
    ""
    Balance between neighbors
    Grown by 10.0%.
    "DIFFERENT DAYS: this table combines counts from 2028-02-29, 2028-03-01."
    From,To,Sent,Received,Difference,Verdict
    oak (east),007 (west),572,572,0,LARGE CHANGE
    007 (west),oak (east),330,330,0,balanced
    ""
    Balanced turns at oak: Oak
    "The corridor's peak hour, 2028-02-29 07:00-08:00."
    "Held, and grown by 10.0%. These are not counts."
    Measure,Leg,Left,Straight,Right,Entering,Leaving
    Vehicles,east,,330,,330,572
    Vehicles,west,,572,,572,330
    Vehicles,all,,,,902,902
    "Change","east","","+30","","+30","+52"
    "Change","west","","+52","","+52","+30"
    "Change","all","","","","+82","+82"
    Car equiv.,east,,330.00,,330.00,600.60
    Car equiv.,west,,600.60,,600.60,330.00
    Car equiv.,all,,,,930.60,930.60
    ""
    Balanced turns at 007: 007
    "The corridor's peak hour, 2028-03-01 07:00-08:00."
    "Balanced from oak, and grown by 10.0%. These are not counts."
    "DIFFERENT DAYS: this table combines counts from 2028-02-29, 2028-03-01."
    Measure,Leg,Left,Straight,Right,Entering,Leaving
    Vehicles,east,,330,,330,572
    Vehicles,west,,572,,572,330
    Vehicles,all,,,,902,902
    "Change","east","","+20","","+20","+112"
    "Change","west","","+112","","+112","+20"
    "Change","all","","","","+132","+132"
    Car equiv.,east,,330.00,,330.00,588.17
    Car equiv.,west,,588.17,,588.17,330.00
    Car equiv.,all,,,,918.17,918.17
    ""
    What was counted
    Site,Interval,Time,Status
    oak,60 min,2028-02-29 07:00-08:00,fully counted
    "'007","60 min","2028-03-01 07:00-08:00","fully counted"
    """
  expect outcome == CommandResult { stdout: "\u{feff}{report}\n".replace("\n", "\r\n") }
}

test "each file has its own separator, and its own order of columns and rows" with scenarios {
  var eastbound = "Site;Date;Start;Minutes;From;Turn;Car;Truck\n"
  for position, cars in [20, 30, 60, 70, 65, 30, 30, 30, 30, 30, 30, 30] {
    eastbound.add("oak;2028-02-29;7:{(5 * position).zero_pad(2)};5;West;straight;{cars};2\n")
  }

  eastbound.add("oak;2028-02-29;08:00;5;West;straight;25;2\n")

  var westbound = "truck|car|turn|from|minutes|start|date|site\n"
  for position in reverse 0..13 {
    westbound.add("0|40|straight|east|5|{surveys.time(7 * 60 + 5 * position)}|2028-02-29|oak\n")
  }

  outcome = run_with(
    [
      ("layout.json", straight_road(["oak"])),
      ("weights.csv", "class\tweight\theavy\ncar\t1\tno\ntruck\t2.3\tyes\n"),
      ("eastbound.csv", eastbound),
      ("westbound.csv", westbound),
    ],
    "--layout layout.json --weights weights.csv eastbound.csv westbound.csv",
  )
  expect outcome.exit_code == 0
  expect shows(outcome, "oak 2028-02-29 07:05-08:05 964 995.20 2.5% 0.76 07:10-07:25")
  expect shows(outcome, "oak 5 min 2028-02-29 07:00-08:05 fully counted")
}
