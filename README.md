# peak-hour

Rolls short-interval vehicle counts into turning tables and a common peak hour for a street corridor, and shows where neighboring intersections disagree. It can also balance them for a traffic model, and grow them to a design year.

Build it, and try it on the example:

    stet release -o out/peak-hour
    out/peak-hour --layout example/layout.json --weights example/weights.csv example/counts.csv

That prints [example/report.txt](example/report.txt): the peak hour of each site and of the corridor, the mismatches between neighbors, a turning diagram and table for each site, and a list of what was counted.

    ───────────────────────────────────────────────────────
    Mill Road                                     Mill Road
    in 692      617 →    1285 vehicles    ← 394      in 443
    out 459      75 ↓                     ↓ 49      out 702
    ────────────────┐                     ┌────────────────
                    │   ←             →   │
                    │  65            85   │
                        in 150  out 124
                          Elm Street

| Option | Effect |
|-|-|
| `--period 07:00-09:00` | Only considers hours within this part of the day, as for a morning peak. It can only be given once, so run the command again for the evening. |
| `--date 2026-09-15` | Only considers hours on this date. It can be repeated. |
| `--tolerance 10` | Flags neighbors that differ by more than this percentage of the larger count. The default is 5. |
| `--own-peaks` | Shows the turns in each site's own peak hour, and not in the corridor's. |
| `--balance` | Adds turns that are [balanced](#balancing), so that each site receives what its neighbor sends. |
| `--hold oak` | Keeps this site as counted when balancing. It can be repeated, for one site in each group. |
| `--growth 12.5` | [Grows](#growth) the turns by this percentage before balancing them. It can be from 0 to 100 with at most one decimal place. It needs `--balance`. |
| `--csv` | Prints the tables for a spreadsheet, without the diagrams. |

The exit code is 0 for a full report, even one with gaps, mismatches or links that couldn't be balanced. It's 1 if the sites have no hour in common, in which case the rest of the report is still printed, 2 for a mistake in the input, and 3 if the report couldn't be written.

## Input

All files are UTF-8. In counts and weights, spaces around a cell are dropped, even outside its quotes, and a line of just spaces is skipped.

**Counts** are one or more CSV files, with a row for each movement in each interval, in any order.

    site,date,start,minutes,from,turn,car,truck,bicycle
    oak,2026-09-15,07:00,15,north,left,7,1,0

`from` is the leg that the vehicles arrive on (`north`, `east`, `south` or `west`), so southbound traffic is from `north`. `turn` is `left`, `straight` or `right`. `minutes` must divide 60, and be the same throughout a site. There's a column for each class in the weights, in which a blank means "not counted". An interval is fully counted if every movement that the layout allows has a number for every class.

**Weights** are a CSV file that gives each class's car equivalent, to at most two decimal places, and says whether it's heavy.

    class,weight,heavy
    car,1,no
    truck,2.3,yes
    bicycle,0.2,no

**The layout** is JSON, as in [example/layout.json](example/layout.json). It has the `corridor`'s name, its `sites` and its `links`. A site has an `id`, a `name`, and the street on each of its `legs`. It may list one-way legs under `entry_only` and `exit_only`, and movements under `banned`. A link joins a leg of one site to a leg of its neighbor, and is compared in both directions. If it says `"driveways": true`, it's still compared, but isn't balanced.

A site has at most four legs, and there are no U-turns. A fifth leg in the layout or a U-turn in the counts is refused.

## Reading the report

- The busiest hour is the one with the most car equivalents entering. For the corridor that's the sum over its sites, so a vehicle counts at each site that it passes.
- PHF, the peak hour factor, is the hour's car equivalents divided by four times those of its busiest 15 minutes. Even traffic gives 1.00, and a lower number means a sharper peak. If the intervals can't make up 15 minutes, as with 10 or 30, its cell gives the length that it's taken over, as in `0.88 (30 min)`, and it can't be compared with a 15-minute factor.
- Neighbors are compared in the corridor's peak hour. If there's none, each pair is compared in its own: the hour that would be the corridor's if those two sites were the only ones, which is given under `Counted`. A pair with no hour in common is `not compared`.
- Sites that were counted on different days are matched by the time of day. A table that combines days says `DIFFERENT DAYS`, and names them.

## Gaps

A peak hour has to be fully counted, so one missing count can move it to a quieter hour or day. "What was counted" says `left out` of each interval that lacks a movement, and `left out: no rows` of each break of 1 to 60 minutes between two of a site's lines. A site has a gap if `--period` and `--date` both allow some minute of those lines. The sites' peak table, and the corridor's if it has a peak, then end their notes by naming those sites:

    GAPS: a busier hour may have been missed at oak, elm. See "What was counted".

There's no warning for:
- a break of over 60 minutes, which is taken as planned, or intervals lost before a site's first line or after its last
- a failed counter that writes zeros
- a file that's cut inside its last number

## Balancing

`--balance` adds "Balance between neighbors" and each site's "Balanced turns" to the report, and changes nothing else in it. It uses the corridor's peak hour, even with `--own-peaks`. If there's none, it just says so.

Sites that are connected by links without driveways form a group, as does a lone site. Each group holds one site as counted: the one named by `--hold`, or else the one with the most car equivalents in that hour. A tie goes to the layout's first. If those links form a loop, as two between the same sites do, `--balance` is refused. So is `--hold` without `--balance`, with an unknown site, or with two sites of one group.

The other sites are balanced outward from the held one. On a site's leg toward it, the vehicles entering are made equal to what the neighbor now sends, and those leaving to what it now receives. Prohibited movements keep their counts, and the allowed ones share the rest in proportion to theirs. If the rest is negative, or those counts are all zero, that direction is left as counted. A movement's car equivalents scale with its vehicles, and `Change` is its balanced vehicles minus those counted.

Each direction of a link gets the first verdict that applies:

| Verdict | Meaning |
|-|-|
| `driveways` | The link isn't balanced, since vehicles can join or leave it. |
| `NOT BALANCED` | Its ends still differ. |
| `LARGE CHANGE` | The result differs from either end's count by more than `--tolerance`, judged like a mismatch. |
| `balanced` | Its ends agree, and are within the tolerance of both counts. |

## Growth

`--balance --growth 10` grows every site's allowed movements by 10%, whether it's held or not. Each is rounded to whole vehicles, and a half goes up. Prohibited movements keep their counts. The grown numbers are then balanced as if they were the counts, but held sites are still chosen from the real ones. `Change` includes the growth, and car equivalents scale from the count to the vehicles shown. Each table with grown numbers says so and gives the percentage, and nothing else in the report changes. `--growth 0` is the same as no growth.

"Balance between neighbors" has the grown vehicles, and says `driveways` or `NOT BALANCED` of those as above. Any other direction says `balanced` if it does without `--growth`, and otherwise `LARGE CHANGE`.

## What's proved, and what's tested

Each rule below is proved of the function that does the job. Reading the input, passing it from one job to the next and printing the report are mostly just tested, as the second list says.
- **Counts.** A blank is never taken for a zero in an allowed movement, or a zero for a blank. A row's vehicles and heavy vehicles are the sums of those classes' cells, and its car equivalents are exactly the sum of each cell times its class's weight. A valid row is accepted unless it repeats one, overlaps another of its site's intervals or differs from them in length. Its vehicles are then added once, to its own movement and interval.
- **Intervals.** An interval is used exactly if every allowed movement was counted. Any other that has a row is kept as incomplete, with the movements that it lacks.
- **A site's peak.** An hour is *usable* exactly if it's sixty consecutive minutes of fully counted intervals, and `--period` and `--date` admit it. A site's peak is its busiest usable hour, and a tie goes to the earliest.
- **The corridor's peak.** It has a usable hour from each site, all at one time of day, and there's a peak whenever that's possible. If a site has that hour on several days, it uses the day on which the most sites have it, then the busiest day, then the earliest. The busiest time wins, and a tie goes to the earliest. So days are never mixed if one day covers every site at that time, and no usable hour that all sites share on one day is busier than the peak.
- **Turns.** A chosen hour's turns are the sum of just that hour's intervals, and add up to the traffic for which it was chosen. Each turn leaves by the correct leg, and each leg's totals are those of its own movements. The vehicles, heavy vehicles and car equivalents entering a site equal those leaving it. A heavy share is rounded half up.
- **Turning tables.** Each site that has a peak has a table of its turns, and one of balanced turns if the corridor is balanced. Each table names its site, and its totals read the same entering as leaving. Most of the numbers in these tables are only tested.
- **Peak tables.** Each site's row has its id, and its hour's time, vehicles and car equivalents.
- **Gaps.** A site's breaks are exactly the times of 1 to 60 minutes between one interval that has a row and the next. The sites' peak table, and the corridor's if it has a peak, say `GAPS` exactly if `--period` and `--date` allow a minute of some site's breaks or incomplete intervals. That note comes last, and names just those sites, in order.
- **Factors.** A peak hour factor is written as a bare number only if it's taken over 15 minutes. Any other gives the length that it's taken over.
- **A link's hour.** A link is compared exactly if its two sites have usable hours at the same time of day, and only over such hours. They're the corridor's peak if there is one, and otherwise the peak of just those two sites, by the same rules.
- **Neighbors.** Each link has a row for each direction, which names both sites and legs. If the link is compared, the row has the vehicles that left by one leg and entered by the other, and says `MISMATCH` exactly if they differ by more than the tolerance. If not, it has no numbers, and says `not compared`.
- **Held sites.** A site named by `--hold` is held. Any other is held itself, or balanced from a site that's named or at least as busy in the real counts. The two ends of a link without driveways have the same held site.
- **Balancing, with growth or without.** It starts from the counts after any growth. It doesn't change held sites, prohibited movements or movements counted as zero, and no movement becomes negative. One end of each link without driveways is fitted to the other, on that leg alone. Each direction then agrees exactly, but is left alone if that end's prohibited movements alone exceed the neighbor's number, or its allowed ones were all zero. A fitted movement is less than one vehicle from its exact share, and its car equivalents scale from its real count, rounded once, half up.
- **Growth.** Each allowed movement of each site, held or not, grows by the percentage, rounded half up. Its car equivalents scale from its count, and are rounded once. Prohibited movements and those counted as zero don't change, and nothing does if the percentage is 0. Growth takes no vehicles from a movement, though balancing then may.
- **Balance between neighbors.** Each link has a row for each direction, with the first verdict that applies, where the choice between `balanced` and `LARGE CHANGE` is made on the counts as they're balanced without growth. The row has the balanced and grown vehicles, and both sites' balanced turns show the same numbers leaving and entering by those legs.
- **Notes.** Balanced turns say whether their site is held. With any growth, each balanced table that has numbers gives the percentage. A table of peaks, neighbors or turns whose hours aren't all on one day says `DIFFERENT DAYS`, with just their dates. For "Balance between neighbors" that covers every linked site, and for balanced turns it covers the site, its held site and all between them. The text report prints every note.

The proofs don't rule out a crash. Arithmetic is checked for overflow at run time, and the limits on counts and weights keep real sums far below that.

The rest is only tested:
- Reading the files and options: splitting rows into cells, dropping spaces, reading numbers, dates and times, which rows are valid, handing each row to its site, which movements a layout allows, and refusing a second `--period` or a bad `--growth`.
- Passing the counts, links and options from one job to the next, and so the rule that growth changes no other section, nor the exit code.
- That a turning table shows the right numbers, whether they're counted, balanced or grown. This includes each movement's vehicles, `Change`, car equivalents, heavy shares and the totals. Only a balanced leg's vehicles under `Entering` and `Leaving` are proved.
- The diagrams, the notes on prohibited movements, and the list of what was counted.
- Whether an hour has a factor and over what length, the traffic that it's taken from, its place in the row, the busiest part, a peak row's heavy share, and the row for the sum of sites.
- A link's difference, share and `Counted`, and the notes on how many rows are mismatched or not compared.
- In balancing, refusing a loop or a bad `--hold` and nothing else, which site is held in a tie, which movements get the spare vehicles, and the notes for no links or no peak.
- How times are written, that the text report prints every row, lining up the text, CSV output with its notes, and the exit codes.

The tests compare every cell and note of the report, as text and as CSV, with a brute-force model. Its surveys have up to four sites and three days, with drawn layouts, weights, intervals, breaks and options. Those for balancing have up to seven sites, whose links may branch or form loops, and are run with growth and without. Their printed verdicts are also checked directly: `NOT BALANCED` always has its cause, and growth never turns `balanced` into `LARGE CHANGE`, or another verdict into `balanced`. On the same surveys, each number in a diagram is read back by its place and its arrow, and compared with the table below it. A script runs a week of one-minute counts at twelve sites, with and without a corridor peak, gaps and stray spaces, and balances and grows it.
