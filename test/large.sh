#!/bin/sh
# A dozen sites, counted every minute for a week, with the largest counts and weights allowed.
# Every hour ties but for one missing car, which moves the peak on by a minute.
set -eu

printf 'class,weight,heavy\ncar,100,no\ntruck,100,yes\n' > weights.csv

awk 'BEGIN {
  legs = "{\"north\": \"A\", \"east\": \"B\", \"south\": \"A\", \"west\": \"B\"}"
  printf "{\"corridor\": \"Long Road\", \"sites\": ["
  for (site = 1; site <= 12; site++)
    printf "%s{\"id\": \"s%d\", \"name\": \"Site\", \"legs\": %s}", (site > 1 ? "," : ""), site, legs
  printf "], \"links\": ["
  for (site = 1; site < 12; site++) {
    printf "%s{\"from\": {\"site\": \"s%d\", \"leg\": \"east\"},", (site > 1 ? "," : ""), site
    printf " \"to\": {\"site\": \"s%d\", \"leg\": \"west\"}}", site + 1
  }
  print "]}"
}' > layout.json

awk 'BEGIN {
  split("north east south west", legs, " ")
  split("left straight right", turns, " ")
  print "site,date,start,minutes,from,turn,car,truck"
  cars = 99999
  for (site = 1; site <= 12; site++)
    for (minute = 0; minute < 7 * 1440; minute++)
      for (leg = 1; leg <= 4; leg++)
        for (turn = 1; turn <= 3; turn++) {
          printf "s%d,2026-09-%02d,%02d:%02d,1,", site, 1 + minute / 1440, minute / 60 % 24, minute % 60
          printf "%s,%s,%d,100000\n", legs[leg], turns[turn], cars
          cars = 100000
        }
}' > counts.csv

"$PROGRAM" --layout layout.json --weights weights.csv --csv counts.csv > report.csv
grep -F 's2,2026-09-01 00:00-01:00,144000000,14400000000.00,50.0%,1.00,00:00-00:15' report.csv
grep -F 'Sum of sites,2026-09-01 00:01-01:01,1728000000,172800000000.00,50.0%,1.00' report.csv
grep -F '0 of 22 differ' report.csv

# If the last site's count fails, each other pair is compared in its own peak hour.
grep -v '^s12,' counts.csv > failed.csv
code=0
"$PROGRAM" --layout layout.json --weights weights.csv --csv failed.csv > report.csv || code=$?
[ "$code" = 1 ]
grep -F 's1 (east),s2 (west),36000000,36000000,0,0.0%,ok,2026-09-01 00:01-01:01' report.csv
grep -F 's2 (east),s3 (west),36000000,36000000,0,0.0%,ok,2026-09-01 00:00-01:00' report.csv
grep -F '0 of 20 differ' report.csv
grep -F '2 of 22 could not be compared.' report.csv

# If it counts just one truck for each movement in each minute, balancing scales them 200,000 times.
sed '/^s12,/s/100000,100000$/0,1/' counts.csv > quiet.csv
"$PROGRAM" --layout layout.json --weights weights.csv --csv --balance quiet.csv > report.csv
grep -F 's11 (east),s12 (west),36000000,36000000,0,LARGE CHANGE' report.csv
grep -F '"Change","west","+11999940","+11999940","+11999940","+35999820","+35999820"' report.csv
grep -F 'Car equiv.,all,,,,7200036000.00,7200036000.00' report.csv
[ "$(grep -c ',0,balanced' report.csv)" = 20 ]

# The most growth doubles all of that, and isn't a large change itself.
"$PROGRAM" --layout layout.json --weights weights.csv --csv --balance --growth 100 quiet.csv > report.csv
grep -F 's11 (east),s12 (west),72000000,72000000,0,LARGE CHANGE' report.csv
grep -F 'Car equiv.,all,,,,14400072000.00,14400072000.00' report.csv
[ "$(grep -c ',0,balanced' report.csv)" = 20 ]
[ "$(grep -ciF 'grown by 100.0%' report.csv)" = 13 ]

# If every site loses a minute at noon each day, all are named. Spaces around quotes change nothing.
grep -v ',12:00,' counts.csv > patchy.csv
"$PROGRAM" --layout layout.json --weights weights.csv --csv patchy.csv > report.csv
[ "$(grep -cF '12:00-12:01,left out: no rows' report.csv)" = 84 ]
[ "$(grep -cF 'missed at s1, s2, s3, s4, s5, s6, s7, s8, s9, s10, s11, s12.' report.csv)" = 2 ]
sed 's/,west,/, "west" ,/' patchy.csv > spaced.csv
"$PROGRAM" --layout layout.json --weights weights.csv --csv spaced.csv > spaced-report.csv
cmp report.csv spaced-report.csv
