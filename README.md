# peak-hour

This command is for traffic engineers who have turning counts from the intersections along a street. It finds the busiest hour at each site and for the whole corridor, prints turning diagrams and tables, and shows where neighboring sites disagree. It can also balance the turns for a traffic model, and grow them to a design year.

## Try it

Build the program, and run it on the example's three sites:

    stet release -o out/peak-hour
    out/peak-hour --layout example/layout.json --weights example/weights.csv example/counts.csv

That prints [example/report.txt](example/report.txt). This part of it shows that elm sent 107 more vehicles east than quay received, though they were counted on different days:

    From         To           Sent  Received  Difference  Share  Verdict   Counted
    oak (east)   elm (west)    708       692         -16   2.3%  ok        2026-09-15
    elm (west)   oak (east)    459       466          +7   1.5%  ok        2026-09-15
    elm (east)   quay (west)   702       595        -107  15.2%  MISMATCH  2026-09-15 vs 2026-09-17
    quay (west)  elm (east)    438       443          +5   1.1%  ok        2026-09-17 vs 2026-09-15

Each site also gets a diagram of its turns:

    ───────────────────────────────────────────────────────
    Mill Road                                     Mill Road
    in 692      617 →    1285 vehicles    ← 394      in 443
    out 459      75 ↓                     ↓ 49      out 702
    ────────────────┐                     ┌────────────────
                    │   ←             →   │
                    │  65            85   │
                        in 150  out 124
                          Elm Street

| Option | Effect |
|-|-|
| `--period 07:00-09:00` | Only considers hours within this part of the day. It can only be given once. |
| `--date 2026-09-15` | Only considers hours on this date. It can be repeated. |
| `--tolerance 10` | Flags neighbors that differ by more than this percentage of the larger count. The default is 5. |
| `--own-peaks` | Shows the turns in each site's own peak hour, and not in the corridor's. |
| `--csv` | Prints the tables for a spreadsheet, without the diagrams. |
| `--balance` | Adds [balanced](#balancing-and-growth) turns. |
| `--hold oak` | Balances the other sites to this one. It needs `--balance`. |
| `--growth 12.5` | Grows the turns by this percentage, from 0 to 100. It needs `--balance`. |

The exit code is 0 for a full report, even one with warnings. It's 1 if the sites have no hour in common, in which case the rest of the report is still printed. It's 2 for a mistake in the input, and 3 if the report couldn't be written.

## Your own files

The command reads three kinds of file, all in UTF-8.

**Counts** are one or more CSV files, with a row for each movement in each interval, in any order.

    site,date,start,minutes,from,turn,car,truck,bicycle
    oak,2026-09-15,07:00,15,north,left,7,1,0

`from` is the leg that the vehicles arrive on (`north`, `east`, `south` or `west`), so southbound traffic is from `north`. `turn` is `left`, `straight` or `right`. A U-turn or a fifth leg is refused. `minutes` must divide 60, and be the same throughout a site. Each class of vehicle has a column, in which a blank means "not counted".

**Weights** are a CSV file that gives each class's car equivalent, to at most two decimal places, and says whether it's heavy.

    class,weight,heavy
    car,1,no
    truck,2.3,yes
    bicycle,0.2,no

**The layout** is JSON, as in [example/layout.json](example/layout.json). It has the `corridor`'s name, its `sites` and its `links`. A site has an `id`, a `name`, and the street on each of its `legs`. It may prohibit movements by listing one-way legs under `entry_only` and `exit_only`, or turns under `banned`. A link joins a leg of one site to a leg of its neighbor. Give it `"driveways": true` if vehicles can join or leave along the way.

## Reading the report

- The peak hour is the one with the most car equivalents entering. For the corridor, that's the sum over its sites.
- PHF, the peak hour factor, is the hour's car equivalents divided by four times those of its busiest 15 minutes. A lower number means a sharper peak. If the intervals can't make up 15 minutes, the cell gives the length that was used, as in `0.88 (30 min)`, and can't be compared with the usual factor.
- Neighbors are compared in the corridor's peak hour. If there's none, each pair is compared in its own peak hour, or is `not compared` if it shares no hour.
- Sites that were counted on different days are matched by the time of day, and the table says `DIFFERENT DAYS`.
- A peak hour has to be fully counted, with a number for every class of every allowed movement. So one missing count can move it. "What was counted" lists the gaps, which are incomplete intervals and breaks of 1 to 60 minutes, and the peak tables warn of them with `GAPS`.

There's no warning if a site's first or last interval is wholly lost, or for a break of over 60 minutes, which is taken as planned. Nor is there one if a failed counter writes zeros, or if a file is cut inside its last number.

## Balancing and growth

`--balance` adds tables in which each site receives just what its neighbor sends, in the corridor's peak hour. Sites that are joined by links without driveways form a group, and those links mustn't make a loop. Each group holds one site fixed, which is the busiest unless you name one with `--hold`. Working outward from it, the allowed movements of the others are scaled in proportion.

With `--growth`, the allowed movements of every site, held or not, are first grown and rounded to whole vehicles.

Each direction of a link gets the first verdict that applies:

| Verdict | Meaning |
|-|-|
| `driveways` | The link isn't balanced, since vehicles can join or leave it. |
| `NOT BALANCED` | Its ends still differ. |
| `LARGE CHANGE` | Leaving growth aside, balancing moves either end's count by more than `--tolerance`, or can't make the ends agree. |
| `balanced` | Its ends agree, with no large change. |

## What's proved, and what's only tested

The compiler proves these rules for every input to the calculation that's responsible for each:

- **Counts.** A row's vehicles are added just once, at their own weights. A blank in an allowed movement is never taken for zero.
- **A site's peak.** It's the busiest sixty consecutive, fully counted minutes that `--period` and `--date` allow. A tie goes to the earliest.
- **The corridor's peak.** It uses such an hour from every site, at one time of day, and is found whenever there is one. No hour that all of the sites share on one day is busier. Days aren't mixed if one day covers every site at that time.
- **Turns.** An hour's turns are the sum of its intervals, and the traffic entering a site equals the traffic leaving it.
- **Neighbors.** A link is compared in both directions whenever its sites share an hour. It says `MISMATCH` exactly if its ends differ by more than the tolerance.
- **Balancing.** Each direction without driveways is made to agree, unless the end being adjusted has too many prohibited vehicles or no allowed ones. Each scaled movement is within one vehicle of its exact share, and the verdicts follow the table above.
- **Growth.** Allowed movements grow by the percentage, rounded half up. Only growth changes a held site, and nothing changes a prohibited movement or one that was counted as zero.
- **Warnings.** A table of peaks, neighbors or turns says when it combines days, and a grown one gives the percentage. The peak tables name just the sites with a gap in the chosen times. A factor gives its length unless that's 15 minutes.

Everything else is only tested. That includes:

- reading the files and options, working out which movements a layout allows, and passing all of that from one calculation to the next
- most of the numbers as they're printed in the turning tables, and all of those in the diagrams
- finding the busiest 15 minutes, the row for the sum of sites, a link's difference and share, and the list of what was counted
- breaking ties in balancing, and choosing which movements get the vehicles that rounding leaves over
- lining up the text, CSV output, the exit codes, and that the program doesn't crash

The tests compare every cell and note of the report with a separate, brute-force calculation, on over a thousand made-up surveys. They also have hand-worked cases, and a week of one-minute counts at twelve sites. To run the proofs and the tests:

    stet prove --thorough
    stet test --thorough --scripts

[NOTES.md](NOTES.md) has the finer rules, and [AGENTS.md](AGENTS.md) shows a programmer where things are.
