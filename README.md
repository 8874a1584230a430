# peak-hour

Rolls short-interval vehicle counts into turning tables and a common peak hour for a street corridor, and shows where neighboring intersections disagree.

Build it, and try it on the example:

    stet release -o out/peak-hour
    out/peak-hour --layout example/layout.json --weights example/weights.csv example/counts.csv

That prints [example/report.txt](example/report.txt): the peak hour of each site and of the corridor, the mismatches between neighbors, a turning diagram and table for each site, and a list of what was counted.

    ───────────────────────────────────────────────────────
    Mill Road                                     Mill Road
    in 692      617 →    1285 vehicles    ← 394      in 443
    out 459      75 ↓                     ↓ 49      out 702
    ────────────────┐                     ┌────────────────
                    │   ←             →   │
                    │  65            85   │
                        in 150  out 124
                          Elm Street

| Option | Effect |
|-|-|
| `--period 07:00-09:00` | Only considers hours within this part of the day, as for a morning peak. |
| `--date 2026-09-15` | Only considers hours on this date. It can be repeated. |
| `--tolerance 10` | Flags neighbors that differ by more than this percentage of the larger count. The default is 5. |
| `--own-peaks` | Shows the turns in each site's own peak hour, and not in the corridor's. |
| `--csv` | Prints the tables for a spreadsheet, without the diagrams. |

The exit code is 0 for a full report, even one with mismatches. It's 1 if the sites have no hour in common, in which case the rest of the report is still printed, 2 for a mistake in the input, and 3 if the report couldn't be written.

## Input

All files are UTF-8.

**Counts** are one or more CSV files, with a row for each movement in each interval, in any order.

    site,date,start,minutes,from,turn,car,truck,bicycle
    oak,2026-09-15,07:00,15,north,left,7,1,0

`from` is the leg that the vehicles arrive on (`north`, `east`, `south` or `west`), so southbound traffic is from `north`. `turn` is `left`, `straight` or `right`. `minutes` must divide 60, and be the same throughout a site. There's a column for each class in the weights, in which a blank means "not counted". An interval is fully counted if every movement that the layout allows has a number for every class.

**Weights** are a CSV file that gives each class's car equivalent, to at most two decimal places, and says whether it's heavy.

    class,weight,heavy
    car,1,no
    truck,2.3,yes
    bicycle,0.2,no

**The layout** is JSON, as in [example/layout.json](example/layout.json). It has the `corridor`'s name, its `sites` and its `links`. A site has an `id`, a `name`, and the street on each of its `legs`. It may list one-way legs under `entry_only` and `exit_only`, and movements under `banned`. A link joins a leg of one site to a leg of its neighbor, and is compared in both directions.

## Reading the report

- The busiest hour is the one with the most car equivalents entering. For the corridor that's the sum over its sites, so a vehicle counts at each site that it passes.
- PHF, the peak hour factor, is the hour's car equivalents divided by four times those of its busiest 15 minutes. Even traffic gives 1.00, and a lower number means a sharper peak.
- Sites that were counted on different days are matched by the time of day. A table that combines days says `DIFFERENT DAYS`, and names them.

## What's proved, and what's tested

These are proved of the functions that make each decision:
- An interval is used exactly if every allowed movement has been marked as counted. A site never accepts a movement twice in one interval, or two intervals that overlap.
- The hours that compete at a site are exactly its runs of sixty consecutive minutes of such intervals. The busiest wins, and a tie goes to the earliest.
- The corridor has a candidate for each time of day that every site has counted, made of one such hour from each site. The busiest candidate wins, and a tie goes to the earliest.
- Each turn leaves by the correct leg, and the vehicles, heavy vehicles and car equivalents entering a site equal those leaving it.
- The note about different days is only left out if all the hours that it's asked about lie within one day.
- Two counts are a mismatch exactly if they differ by more than the tolerance.

The rest is only tested: reading the files, which includes spotting blanks, and which movements a layout allows; applying the weights and adding up an hour's turns; `--period` and `--date`; working out dates and times of day; choosing among a site's days; peak hour factors and heavy shares; pairing neighbors' legs; and passing the right values between the proved steps and into the tables and diagrams. The tests compare the whole command with a brute-force model on generated surveys. Arithmetic is checked for overflow at run time.
